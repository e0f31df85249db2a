import ./examples { front, reminder, repeating, until }
import ./work { shape }

test "a plan ends with its last counted rule, though the cable goes on" {
  planned = as_planned(front())
  expect (planned.rows_done(), planned.stitches()) == (9, 22)
}

test "a plan stops before a row that can't be worked" {
  var piece = front()
  piece.add_rule(repeating("Shoulder", shape(:bind_off, 12, :start), 11, 2, 2))
  planned = as_planned(piece)
  expect planned.current_row() == 13 and planned.planned_row() is none
}

fn foreseen(piece: Piece, id: Int) -> List<Int> { coming_rows(piece, as_planned(piece), id, 4) }

test "a follower's rows are foreseen past the end of the plan, but not of the piece" {
  var piece = front()
  piece.add_rule(reminder("Stripe", :after_last(1, 1), gap: 3, times: none))
  expect foreseen(piece, 4) == [8, 11, 14, 17]
  piece.add_rule(repeating("Top", :bind_off_all, 11, 2, 1))
  expect foreseen(piece, 4) == [8, 11]
}

test "a plan goes on to the end of a chain, or else to its horizon" {
  var piece = front()
  for leader in [2, 4, 5] { piece.add_rule(reminder("Link", :after_last(leader, 600))) }
  expect [4, 5, 6].flat_map(id => foreseen(piece, id)) == [609, 1209]
}

test "a rule's final count takes in the other rules, but not binding off all" {
  var piece = front()
  piece.add_rule(until("Dart", shape(:decrease, 1, :middle), :row(2), 2, 24))
  expect foreseen(piece, 4) == [2, 4] and final_count(piece, as_planned(piece), 4) == 23
  piece.add_rule(repeating("Top", :bind_off_all, 3, 2, 1))
  expect foreseen(piece, 4) == [2] and final_count(piece, as_planned(piece), 4) is none
}

test "a rule has no final count if another holds it back, or it runs short" {
  var piece = Piece("Bias", :round, 10)
  piece.add_rule(until("Step", shape(:bind_off, 4, :start), :row(1), 2, 1))
  expect foreseen(piece, 1) == [1, 3, 5] and final_count(piece, as_planned(piece), 1) is none
  piece.add_rule(repeating("Widen", shape(:increase, 4, :end), 1, 2, none))
  expect foreseen(piece, 1) == [1, 3, 5, 7] and final_count(piece, as_planned(piece), 1) is none
}
