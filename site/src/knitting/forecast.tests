import ./examples { front, reminder, repeating }
import ./work { shape }

test "a plan ends with its last counted rule, though the cable goes on" {
  planned = as_planned(front())
  expect (planned.rows_done(), planned.stitches()) == (9, 22)
}

test "a plan stops before a row that can't be worked" {
  var piece = front()
  piece.add_rule(repeating("Shoulder", shape(:bind_off, 12, :start), 11, 2, 2))
  planned = as_planned(piece)
  expect planned.current_row() == 13 and planned.planned_row() is none
}

fn foreseen(piece: Piece, id: Int) -> List<Int> { coming_rows(piece, as_planned(piece), id, 4) }

test "a follower's rows are foreseen past the end of the plan, but not of the piece" {
  var piece = front()
  piece.add_rule(reminder("Stripe", :after_last(1, 1), gap: 3, times: none))
  expect foreseen(piece, 4) == [8, 11, 14, 17]
  piece.add_rule(repeating("Top", :bind_off_all, 11, 2, 1))
  expect foreseen(piece, 4) == [8, 11]
}

test "a plan goes on to the end of a chain, or else to its horizon" {
  var piece = front()
  for leader in [2, 4, 5] { piece.add_rule(reminder("Link", :after_last(leader, 600))) }
  expect [4, 5, 6].flat_map(id => foreseen(piece, id)) == [609, 1209]
}
