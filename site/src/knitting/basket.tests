import json
import ./examples { Step, follow, front, knit_rows }
import ./count_check/recount { accept_count }
import ./rule { Rule }
import ./work { Stitches }

test "ripping back one piece leaves the other alone" {
  var piece = front(), basket = Basket()
  knit_rows(edit piece, 9)
  (first, second) = (basket.add(piece), basket.add(piece))
  basket.change(first, it => it.rip_back(4))
  expect basket.pieces[first].rows_done() == 4
  expect basket.pieces[second] == piece
  expect json.try_decode<Basket>(json.encode(basket)) == basket
}

test "removing the piece in hand picks up another, if there is one" {
  var basket = Basket()
  (first, second) = (basket.add(front()), basket.add(front()))
  basket.remove(second)
  expect basket.in_hand == first
  basket.remove(first)
  expect basket.in_hand is none
}

test "whatever she has done reads back from its saved text" (
  before: List<Step>,
  rule: Rule,
  counted: Stitches,
  now: Moment,
  after: List<Step>,
  is_mirrored: Bool,
) {
  var piece = front(), basket = Basket()
  follow(edit piece, before)
  piece.add_rule(rule)
  accept_count(edit piece, counted)
  piece.knit(now)
  follow(edit piece, after)
  piece.put_away()
  basket.add(piece)
  basket.add(piece.partner(rule.name, is_mirrored))
  expect json.try_decode<Basket>(json.encode(basket)) == basket
}
