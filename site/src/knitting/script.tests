import json
import ./examples { Few, Step, follow, front, knit_rows, repeating, rows_with, sample_piece }
import ./method { Method }
import ./piece { Piece }
import ./work { Stitches, shape }

fn knitted_partner(original: Piece, is_mirrored: Bool) -> Piece {
  var partner = original.partner("Partner", is_mirrored)
  while not partner.is_finished() { expect partner.knit(none) }
  partner
}

fn works(piece: Piece) -> List<List<Work>> {
  piece.register.rows.map(row => row.entries.filter(it => not it.is_skipped).map(it => it.work))
}

test "a partner repeats what was really done, and not what the rules said" {
  var piece = front()
  knit_rows(edit piece, 4)
  piece.set_skipped(:rule(1), true)
  knit_rows(edit piece, 1)
  piece.add_by_hand("Dart", shape(:increase, 3, :middle))
  knit_rows(edit piece, 5)
  partner = knitted_partner(piece, false)
  expect rows_with(partner, "Armhole") == [3, 7]
  expect rows_with(partner, "Dart") == [6]
  expect partner.rows_done() == 10
}

test "a partner matches row for row, and a mirrored one ends on the same count" (
  steps: List<Step>,
) {
  var piece = front()
  knit_rows(edit piece, 1)
  follow(edit piece, steps)
  twin = knitted_partner(piece, false)
  expect works(twin) == works(piece)
  expect twin.register.rows.map(row => row.stitches) == piece.register.rows.map(row => row.stitches)
  expect knitted_partner(piece, true).stitches() == piece.stitches()
}

test "mirroring swaps the edges and the cable's lean" {
  var piece = front()
  knit_rows(edit piece, 5)
  expect works(knitted_partner(piece, true))[4]
    == [shape(:decrease, 2, :end), shape(:decrease, 1, :start), :cable(:right)]
}

fn stepped_shoulder(method: Method) -> Piece {
  var piece = Piece("Shoulder", method, 10)
  piece.add_rule(repeating("Step", shape(:bind_off, 5, :start), 1, 2, 2))
  knit_rows(edit piece, 3)
  piece
}

test "a mirrored bind-off waits a row when the knitting is flat" {
  step = shape(:bind_off, 5, :start)
  expect works(knitted_partner(stepped_shoulder(:flat_from_right_side), true))
    == [[], [step], [], [step]]
}

test "a mirrored bind-off moves to the end of a round" {
  step = shape(:bind_off, 5, :end)
  expect works(knitted_partner(stepped_shoulder(:round), true)) == [[step], [], [step]]
}

test "a bind-off doesn't wait past the row that binds off all" {
  var piece = Piece("Cuff", :flat_from_right_side, 10)
  piece.add_by_hand("Step", shape(:bind_off, 5, :start))
  piece.add_by_hand("Top", :bind_off_all)
  knit_rows(edit piece, 1)
  expect works(knitted_partner(piece, true)) == works(piece)
}

fn bind_off(stitches: Stitches) -> Work { shape(:bind_off, stitches, :start) }
fn counts(piece: Piece) -> List<Int> { piece.register.rows.map(row => row.stitches) }

test "the sleeve's pair of bind-offs stays clear of its cap when it's mirrored" {
  sleeve = knitted_partner(sample_piece("Left sleeve"), true)
  expect works(sleeve)[96..99] == [[bind_off(5)], [bind_off(5)], [shape(:decrease, 1, :each_end)]]
  expect counts(sleeve)[95..99] == [60, 55, 50, 48]
}

test "the back's two pairs at the shoulders keep their rows when they're mirrored" {
  back = knitted_partner(sample_piece("Back"), true)
  step = bind_off(10)
  expect works(back)[116..] == [[step], [step], [step], [step], [:bind_off_all]]
  expect counts(back)[115..] == [68, 58, 48, 38, 28, 0]
}

test "of three bind-offs running, the first two swap and the third waits" {
  var piece = Piece("Steps", :flat_from_right_side, 30)
  piece.add_rule(repeating("A", bind_off(2), 3, 1, 1))
  piece.add_rule(repeating("B", bind_off(5), 4, 1, 1))
  piece.add_rule(repeating("C", bind_off(3), 5, 1, 1))
  knit_rows(edit piece, 6)
  piece.put_away()
  partner = knitted_partner(piece, true)
  expect works(partner) == [[], [], [bind_off(5)], [bind_off(2)], [], [bind_off(3)]]
  expect ["B", "A", "C"].map(name => rows_with(partner, name)) == [[3], [4], [6]]
  expect counts(partner)[2..] == [25, 23, 23, 20]
}

test "a pair waits a row if a swap would empty the needle, or run short" {
  second = each(10, 11)
  var piece = Piece("Steps", :flat_from_right_side, 10)
  piece.add_rule(repeating("A", bind_off(2), 1, 1, 1))
  piece.add_rule(repeating("Gather", shape(:increase, 5, :middle), 2, 1, 1))
  piece.add_rule(repeating("B", bind_off(second), 2, 1, 1))
  knit_rows(edit piece, 3)
  piece.put_away()
  partner = knitted_partner(piece, true)
  expect ["A", "B"].map(name => rows_with(partner, name)) == [[2], [3]]
  expect counts(partner) == [10, 13, 13 - second]
}

data DrawnRow { bound_off: (Few?, Few?), increased: Few? }

// Each instruction has a name of its own. The piece stops at a row that can't be knitted.
fn drawn_piece(cast_on: Stitches, rows: [DrawnRow], ends_bound_off: Bool) -> Piece {
  var piece = Piece("Drawn", :flat_from_right_side, cast_on)
  for at, row in rows {
    if row.bound_off.0 is some(stitches) { piece.add_by_hand("Step {at}", bind_off(stitches)) }
    if row.bound_off.1 is some(stitches) { piece.add_by_hand("Step {at}b", bind_off(2 * stitches)) }
    if row.increased is some(stitches) {
      piece.add_by_hand("Gather {at}", shape(:increase, 3 * stitches, :middle))
    }

    if ends_bound_off and at == rows.size - 1 { piece.add_by_hand("Top", :bind_off_all) }
    if not piece.knit(none) { break }
  }

  piece
}

test "each instruction is mirrored once, on the row that pairing the bind-offs gives it" (
  drawn: List<DrawnRow>,
  ends_bound_off: Bool,
) {
  piece = drawn_piece(each(3, 9, 200), drawn, ends_bound_off)
  if piece.rows_done() == 0 { return }
  rows = piece.register.rows
  bound_off = rows.map(row => row.entries.sum(entry => entry.stitches_of(:bind_off)))
  var moves = rows.map(row => if row.entries.any(entry => entry.ends_piece()) { 0 } else { 1 })
  var first = 0
  while first + 1 < rows.size {
    is_pair = bound_off[first] > 0 and bound_off[first + 1] > 0
    if is_pair and rows[first].stitches + bound_off[first] > bound_off[first + 1] {
      moves[first + 1] = -1
    }

    first += if is_pair { 2 } else { 1 }
  }

  partner = knitted_partner(piece, true)
  expect partner.stitches() == piece.stitches()
  expect works(partner).sum(row => row.size) == works(piece).sum(row => row.size)
  for at, row in rows {
    for entry in row.entries {
      to = at + (if entry.name.starts_with("Step") { moves[at] } else { 0 })
      expect rows_with(partner, entry.name) == [to + 1]
      expect partner.register.rows[to].entries.any(
        it => it.name == entry.name and it.work == entry.work
      )
    }
  }
}

test "a bind-off that was skipped has no part in a pair" {
  var piece = Piece("Steps", :flat_from_right_side, 30)
  piece.add_rule(repeating("Step", bind_off(2), 1, 1, 3))
  piece.set_skipped(:rule(1), true)
  knit_rows(edit piece, 3)
  expect rows_with(knitted_partner(piece, true), "Step") == [2, 3]
}

test "rounds have no pairs" {
  var piece = Piece("Steps", :round, 30)
  for row in 1..=2 { piece.add_rule(repeating("Step", bind_off(row), row, 1, 1)) }
  knit_rows(edit piece, 2)
  expect works(knitted_partner(piece, true))
    == [[shape(:bind_off, 1, :end)], [shape(:bind_off, 2, :end)]]
}

// An earlier version saved this partner, of a piece that binds off on rows 1 and 2.
const late_pair: [u8] = embed "golden/late_pair.json"

test "a partner that's already made keeps its script" {
  var partner = json.decode<Piece>(late_pair)
  knit_rows(edit partner, 3)
  expect rows_with(partner, "Step") == [2, 3] and partner.is_finished()
}
