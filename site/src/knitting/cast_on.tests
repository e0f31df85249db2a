// Correcting the cast-on of a piece that has rows.
import json
import ./basket { Basket }
import ./examples { Few, Step, follow, front, knit_rows, piece_named, repeating, rows_with, until }
import ./piece { Piece }
import ./count_check/recount { accept_count }
import ./register { TooFewStitches }
import ./work { Stitches, shape }

fn correct(edit piece: Piece, cast_on: Stitches) -> Bool {
  piece.change_particulars(copy piece.name, piece.method, cast_on)
}

fn counts(piece: Piece) -> List<Int> { piece.register.rows.map(row => row.stitches) }

// It binds off 5 at the start of rows 1 and 2, which finishes it.
fn tab_of_ten() -> Piece {
  var piece = Piece("Tab", :flat_from_right_side, 10)
  piece.add_rule(repeating("Top", shape(:bind_off, 5, :start), 1, 1, 2))
  knit_rows(edit piece, 2)
  piece
}

test "the piece is as if she had entered that number in the first place" (
  steps: List<Step>,
  extra: u8,
) {
  var piece = front(), entered_right = front()
  entered_right.cast_on_again(30 + Int(extra))
  for step in steps {
    follow(edit piece, [step])
    follow(edit entered_right, [step])

    // From here on, the wrong count would have stopped her.
    if piece.rows_done() != entered_right.rows_done() { return }
  }

  earlier = copy piece
  expect correct(edit piece, 30 + Int(extra)) and piece == entered_right
  expect correct(edit piece, 30) and piece == earlier
}

test "a number is refused just if she couldn't have knitted those rows on it" (
  steps: List<Step>,
  ends_bound_off: Bool,
) {
  var piece = front()
  follow(edit piece, steps)
  if ends_bound_off { piece.add_by_hand("Top", :bind_off_all) }
  piece.knit(none)

  for cast_on in 1..=32 {
    var again = Piece("Again", :round, cast_on), corrected = copy piece
    for row in piece.register.rows {
      for entry in row.worked_entries() { again.add_by_hand(entry.name, entry.work) }
      if not again.knit(none) { break }
    }

    if again.rows_done() == piece.rows_done() {
      expect correct(edit corrected, cast_on) and counts(corrected) == counts(again)
    } else {
      expect piece.register.with_cast_on(cast_on) fails TooFewStitches { row: again.current_row() }
      expect not corrected.change_particulars("Renamed", :round, cast_on) and corrected == piece
    }
  }
}

test "measurements, recounts, times and the current row's changes all stay" (now: Moment) {
  var piece = front()
  piece.reach("5 cm")
  piece.knit(now)
  accept_count(edit piece, 33)
  piece.reach("6 cm")
  piece.set_skipped(:rule(1), true)
  piece.add_by_hand("Dart", shape(:increase, 3, :middle))
  saved = json.encode(piece)
  expect piece.change_particulars("Front", :round, 35) and piece.stitches() == 38
  expect json.encode(piece) == saved.replace(`"cast_on":30`, `"cast_on":35`)
}

test "a rule that goes until a count follows the new one, unless it ended on a counted row" {
  (row, stitches, turns) =
    each((4, 28, [1, 3, 5, 7][..]), (6, 26, [1, 3, 5, 7]), (8, 26, [1, 3, 5]))
  var piece = Piece("Crown", :round, 30)
  piece.add_rule(until("A", shape(:decrease, 2, :across), :row(1), 2, 24))
  knit_rows(edit piece, row - 1)
  expect correct(edit piece, 32) and piece.stitches() == stitches
  knit_rows(edit piece, 10)
  expect rows_with(piece, "A") == turns
}

test "a piece is bound off just while it has no stitches left" {
  var piece = tab_of_ten()
  expect correct(edit piece, 12) and counts(piece) == [7, 2] and not piece.is_finished()
  expect correct(edit piece, 10) and piece == tab_of_ten() and piece.is_finished()
}

test "a partner whose script has ended has its new stitches on hold" {
  var partner = tab_of_ten().partner("Second tab", each(false, true))
  knit_rows(edit partner, 2)
  expect correct(edit partner, 12) and partner.stitches() == 2 and partner.is_finished()
  partner.take_up()
  expect partner.knit(none)
}

const emptied_needle: [u8] = embed "golden/emptied_needle.json"

test "a piece that was saved with its needle emptied can be renamed, and mended" {
  var piece = piece_named(json.decode<Basket>(emptied_needle), "Leaf")
  cast_on = piece.register.cast_on
  expect piece.change_particulars("Renamed", piece.method, cast_on) and counts(piece) == [2, 0, 2]
  expect not correct(edit piece, cast_on - 1)
  expect correct(edit piece, cast_on + 1) and counts(piece) == [3, 1, 3]
}
