import ./examples { Step, follow, front, knit_rows, repeating, rows_with }
import ./piece { Method, Piece }
import ./work { shape }

fn knitted_partner(original: Piece, is_mirrored: Bool) -> Piece {
  var partner = original.partner("Partner", is_mirrored)
  while not partner.is_finished() { expect partner.knit(none) }
  partner
}

fn works(piece: Piece) -> List<List<Work>> {
  piece.register.rows.map(row => row.entries.filter(it => not it.is_skipped).map(it => it.work))
}

test "a partner repeats what was really done, and not what the rules said" {
  var piece = front()
  knit_rows(edit piece, 4)
  piece.set_skipped(:rule(1), true)
  knit_rows(edit piece, 1)
  piece.add_by_hand("Dart", shape(:increase, 3, :middle))
  knit_rows(edit piece, 5)
  partner = knitted_partner(piece, false)
  expect rows_with(partner, "Armhole") == [3, 7]
  expect rows_with(partner, "Dart") == [6]
  expect partner.rows_done() == 10
}

test "a partner matches row for row, and a mirrored one ends on the same count" (
  steps: List<Step>,
) {
  var piece = front()
  knit_rows(edit piece, 1)
  follow(edit piece, steps)
  twin = knitted_partner(piece, false)
  expect works(twin) == works(piece)
  expect twin.register.rows.map(row => row.stitches) == piece.register.rows.map(row => row.stitches)
  expect knitted_partner(piece, true).stitches() == piece.stitches()
}

test "mirroring swaps the edges and the cable's lean" {
  var piece = front()
  knit_rows(edit piece, 5)
  expect works(knitted_partner(piece, true))[4]
    == [shape(:decrease, 2, :end), shape(:decrease, 1, :start), :cable(:right)]
}

fn stepped_shoulder(method: Method) -> Piece {
  var piece = Piece("Shoulder", method, 10)
  piece.add_rule(repeating("Step", shape(:bind_off, 5, :start), 1, 2, 2))
  knit_rows(edit piece, 3)
  piece
}

test "a mirrored bind-off waits a row when the knitting is flat" {
  step = shape(:bind_off, 5, :start)
  expect works(knitted_partner(stepped_shoulder(:flat_from_right_side), true))
    == [[], [step], [], [step]]
}

test "a mirrored bind-off moves to the end of a round" {
  step = shape(:bind_off, 5, :end)
  expect works(knitted_partner(stepped_shoulder(:round), true)) == [[step], [], [step]]
}

test "a bind-off doesn't wait past the row that binds off all" {
  var piece = Piece("Cuff", :flat_from_right_side, 10)
  piece.add_by_hand("Step", shape(:bind_off, 5, :start))
  piece.add_by_hand("Top", :bind_off_all)
  knit_rows(edit piece, 1)
  expect works(knitted_partner(piece, true)) == works(piece)
}
