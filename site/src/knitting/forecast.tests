import ./examples { front, repeating }
import ./work { shape }

test "a plan ends with its last counted rule, though the cable goes on" {
  planned = as_planned(front())
  expect (planned.rows_done(), planned.stitches()) == (9, 22)
}

test "a plan stops before a row that can't be worked" {
  var piece = front()
  piece.add_rule(repeating("Shoulder", shape(:bind_off, 12, :start), 11, 2, 2))
  planned = as_planned(piece)
  expect planned.current_row() == 13 and planned.planned_row() is none
}
