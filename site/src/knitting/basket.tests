import json
import ./examples { front, knit_rows }

test "ripping back one piece leaves the other alone" {
  var piece = front(), basket = Basket()
  knit_rows(edit piece, 9)
  (first, second) = (basket.add(piece), basket.add(piece))
  basket.change(first, it => it.rip_back(4))
  expect basket.pieces[first].rows_done() == 4
  expect basket.pieces[second] == piece
  expect json.try_decode<Basket>(json.encode(basket)) == basket
}

test "removing the piece in hand picks up another, if there is one" {
  var basket = Basket()
  (first, second) = (basket.add(front()), basket.add(front()))
  basket.remove(second)
  expect basket.in_hand == first
  basket.remove(first)
  expect basket.in_hand is none
}
