import ./examples { front, knit_rows, reminder, repeating, rows_with }
import ./piece { Method }

test "a rule starts after another's first turn or its last, even if that was skipped" {
  var piece = front()
  piece.add_rule(reminder("With", :after_first(1, 0)))
  piece.add_rule(reminder("Later", :after_first(1, 3), gap: 1, times: 2))
  piece.add_rule(reminder("Then", :after_last(1, 1)))
  skips = each(true, false)
  for _ in 0..12 {
    piece.set_skipped(:rule(1), skips)
    knit_rows(edit piece, 1)
  }

  expect rows_with(piece, "With") == [3]
  expect rows_with(piece, "Later") == [6, 7]
  expect rows_with(piece, "Then") == [8]
}

test "a chain moves together, whatever order its rules were entered in" {
  var piece = Piece("Scarf", :round, 10)
  names = ["A", "B", "C", "D"]
  for name in names { piece.add_rule(reminder(name, :row(1))) }
  piece.change_rule(1, reminder("A", :after_last(2, 2)))
  piece.change_rule(2, reminder("B", :after_first(3, 0)))
  piece.change_rule(3, reminder("C", :after_first(4, 0)))
  piece.change_rule(4, reminder("D", :row(5)))
  knit_rows(edit piece, 10)
  expect names.flat_map(name => rows_with(piece, name)) == [7, 5, 5, 5]
}

test "a follower that's entered late moves on by whole gaps" {
  var piece = front()
  knit_rows(edit piece, 10)
  piece.add_rule(reminder("Late", :after_first(1, 1), gap: 3, times: 2))
  knit_rows(edit piece, 10)
  expect rows_with(piece, "Late") == [13, 16]
}

test "a follower that has begun keeps its rhythm, though its leader is given more turns" {
  var piece = front()
  piece.add_rule(reminder("Then", :after_last(1, 1), times: 3))
  knit_rows(edit piece, 8)
  piece.change_rule(1, repeating("Armhole", :reminder, 3, 2, 6))
  knit_rows(edit piece, 10)
  expect rows_with(piece, "Then") == [8, 10, 12]
}

test "the longest delays are kept" {
  var piece = Piece("Scarf", :round, 10)
  piece.add_rule(reminder("Edge", :row(1), times: 2))
  piece.add_rule(reminder("Far", :after_first(1, 999)))
  piece.add_rule(reminder("Further", :after_last(1, 999)))
  knit_rows(edit piece, 3)
  expect piece.next_turn(2) == 1000 and piece.next_turn(3) == 1002
}

test "a measured rule starts on the row where she reached it, or the next if the side is wrong" {
  cases: List<(Method, List<Int>)> = [
    (:flat_from_right_side, [7, 6, 6]),
    (:flat_from_wrong_side, [6, 7, 6]),
    (:round, [6, 6, 6]),
  ]
  for (method, rows) in cases {
    var piece = Piece("Scarf", method, 10)
    piece.add_rule(reminder("Right", :measurement("38 cm", :right)))
    piece.add_rule(reminder("Wrong", :measurement("38 cm", :wrong)))
    piece.add_rule(reminder("Either", :measurement("38 cm", none)))
    piece.add_rule(reminder("Later", :measurement("50 cm", none)))
    knit_rows(edit piece, 5)
    expect piece.awaited() == ["38 cm", "50 cm"]
    piece.reach("38 cm")
    knit_rows(edit piece, 5)
    expect ["Right", "Wrong", "Either", "Later"].flat_map(name => rows_with(piece, name)) == rows
    expect piece.awaited() == ["50 cm"]
  }
}

test "a measurement can be taken back until its row is counted, and then only ripped out" {
  var piece = front()
  piece.add_rule(reminder("Pocket", :measurement("9 cm", :wrong)))
  piece.add_rule(reminder("Flap", :after_first(4, 2)))
  knit_rows(edit piece, 2)
  before = copy piece
  piece.reach("9 cm")
  piece.take_back("9 cm")
  expect piece == before and measurement_awaited_by(piece, 5) == "9 cm"

  piece.reach("9 cm")
  knit_rows(edit piece, 1)
  piece.take_back("9 cm")
  expect piece.next_turn(4) == 4 and measurement_awaited_by(piece, 5) is none
  piece.rip_back(2)
  expect piece == before
}

test "a rule that has had a turn awaits no measurement" {
  var piece = front()
  knit_rows(edit piece, 3)
  piece.change_rule(1, reminder("Armhole", :measurement("9 cm", :wrong), times: 3))
  expect piece.awaited().is_empty() and piece.next_turn(1) == 5
}
