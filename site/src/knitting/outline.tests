import ./examples { Step, follow, front, knit_rows, repeating }
import ./method { Method }
import ./work { shape }

test "bind-offs at the start of two rows take from opposite edges" {
  var piece = Piece("Back", :flat_from_right_side, 10)
  piece.add_rule(repeating("Underarm", shape(:bind_off, 2, :start), 1, 1, 2))
  knit_rows(edit piece, 2)
  expect outline(piece).map(span => (span.left, span.right)) == [(0, 20), (0, 16), (4, 16)]
}

test "a mirrored partner ends up as the reflection of its original" (
  method: Method,
  steps: List<Step>,
) {
  var piece = Piece("Front", method, 30)
  for _, rule in front().rules { piece.add_rule(rule) }
  knit_rows(edit piece, 1)
  follow(edit piece, steps)
  var partner = piece.partner("Partner", true)
  while not partner.is_finished() { knit_rows(edit partner, 1) }
  top = outline(piece)[piece.rows_done()]
  expect outline(partner).last() == Span { left: 60 - top.right, right: 60 - top.left }
}
