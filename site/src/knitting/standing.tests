import ./count_check/recording { record_mistakes }
import ./count_check/recount { accept_count }
import ./count_check/search { explain }
import ./examples { front, knit_rows, reminder, repeating, rows_with, until }
import ./method { Method }
import ./rule { Rule, Stage, once }
import ./work { Stitches, shape }

test "a rule starts after another's first turn or its last, even if that was skipped" {
  var piece = front()
  piece.add_rule(reminder("With", :after_first(1, 0)))
  piece.add_rule(reminder("Later", :after_first(1, 3), gap: 1, times: 2))
  piece.add_rule(reminder("Then", :after_last(1, 1)))
  skips = each(true, false)
  for _ in 0..12 {
    piece.set_skipped(:rule(1), skips)
    knit_rows(edit piece, 1)
  }

  expect rows_with(piece, "With") == [3]
  expect rows_with(piece, "Later") == [6, 7]
  expect rows_with(piece, "Then") == [8]
}

test "a chain moves together, whatever order its rules were entered in" {
  var piece = Piece("Scarf", :round, 10)
  names = ["A", "B", "C", "D"]
  for name in names { piece.add_rule(reminder(name, :row(1))) }
  piece.change_rule(1, reminder("A", :after_last(2, 2)))
  piece.change_rule(2, reminder("B", :after_first(3, 0)))
  piece.change_rule(3, reminder("C", :after_first(4, 0)))
  piece.change_rule(4, reminder("D", :row(5)))
  knit_rows(edit piece, 10)
  expect names.flat_map(name => rows_with(piece, name)) == [7, 5, 5, 5]
}

test "a follower that's entered late moves on by whole gaps" {
  var piece = front()
  knit_rows(edit piece, 10)
  piece.add_rule(reminder("Late", :after_first(1, 1), gap: 3, times: 2))
  knit_rows(edit piece, 10)
  expect rows_with(piece, "Late") == [13, 16]
}

test "a follower that has begun keeps its rhythm, though its leader is given more turns" {
  var piece = front()
  piece.add_rule(reminder("Then", :after_last(1, 1), times: 3))
  knit_rows(edit piece, 8)
  piece.change_rule(1, repeating("Armhole", :reminder, 3, 2, 6))
  knit_rows(edit piece, 10)
  expect rows_with(piece, "Then") == [8, 10, 12]
}

test "the longest delays are kept" {
  var piece = Piece("Scarf", :round, 10)
  piece.add_rule(reminder("Edge", :row(1), times: 2))
  piece.add_rule(reminder("Far", :after_first(1, 999)))
  piece.add_rule(reminder("Further", :after_last(1, 999)))
  knit_rows(edit piece, 3)
  expect piece.next_turn(2) == 1000 and piece.next_turn(3) == 1002
}

test "a measured rule starts on the row where she reached it, or the next if the side is wrong" {
  cases: List<(Method, List<Int>)> = [
    (:flat_from_right_side, [7, 6, 6]),
    (:flat_from_wrong_side, [6, 7, 6]),
    (:round, [6, 6, 6]),
  ]
  for (method, rows) in cases {
    var piece = Piece("Scarf", method, 10)
    piece.add_rule(reminder("Right", :measurement("38 cm", :right)))
    piece.add_rule(reminder("Wrong", :measurement("38 cm", :wrong)))
    piece.add_rule(reminder("Either", :measurement("38 cm", none)))
    piece.add_rule(reminder("Later", :measurement("50 cm", none)))
    knit_rows(edit piece, 5)
    expect piece.awaited() == ["38 cm", "50 cm"]
    piece.reach("38 cm")
    knit_rows(edit piece, 5)
    expect ["Right", "Wrong", "Either", "Later"].flat_map(name => rows_with(piece, name)) == rows
    expect piece.awaited() == ["50 cm"]
  }
}

test "a measurement can be taken back until its row is counted, and then only ripped out" {
  var piece = front()
  piece.add_rule(reminder("Pocket", :measurement("9 cm", :wrong)))
  piece.add_rule(reminder("Flap", :after_first(4, 2)))
  knit_rows(edit piece, 2)
  before = copy piece
  piece.reach("9 cm")
  piece.take_back("9 cm")
  expect piece == before and measurement_awaited_by(piece, 5) == "9 cm"

  piece.reach("9 cm")
  knit_rows(edit piece, 1)
  piece.take_back("9 cm")
  expect piece.next_turn(4) == 4 and measurement_awaited_by(piece, 5) is none
  piece.rip_back(2)
  expect piece == before
}

test "a rule that has had a turn awaits no measurement" {
  var piece = front()
  knit_rows(edit piece, 3)
  piece.change_rule(1, reminder("Armhole", :measurement("9 cm", :wrong), times: 3))
  expect piece.awaited().is_empty() and piece.next_turn(1) == 5
}

fn knit_to(edit piece: Piece, row: Int) { knit_rows(edit piece, row - piece.current_row()) }

// She's on row 6, and has just reached the underarm.
fn sleeve() -> Piece {
  var piece = Piece("Sleeve", :flat_from_right_side, 40)
  underarm = repeating("Underarm", shape(:bind_off, 3, :start), 1, 1, 2)
  piece.add_rule(Rule { ..underarm, start: :measurement("38 cm", :right) })
  piece.add_rule(until("Armhole", shape(:decrease, 1, :each_end), :after_last(1, 1), 2, 28))
  piece.add_rule(Rule {
    name: "Top",
    work: :bind_off_all,
    start: :after_last(2, 4),
    stages: once(),
  })

  knit_to(edit piece, 6)
  piece.reach("38 cm")
  piece
}

test "a skip adds a turn, and moves what follows" {
  var piece = sleeve()
  knit_to(edit piece, 11)
  piece.set_skipped(:rule(2), true)
  knit_to(edit piece, 20)
  expect rows_with(piece, "Armhole") == [9, 13, 15] and rows_with(piece, "Top") == [19]
}

test "a recount adds a turn if the row that would end the rule isn't counted yet" {
  var piece = sleeve()
  knit_to(edit piece, 14)
  accept_count(edit piece, 30)
  knit_to(edit piece, 20)
  expect rows_with(piece, "Armhole") == [9, 11, 13, 15] and rows_with(piece, "Top") == [19]
}

test "once that row is counted, a correction doesn't bring the rule back, but ripping does" {
  var piece = sleeve()
  knit_to(edit piece, 15)
  missed = copy explain(piece, 30)[0]
  record_mistakes(edit piece, missed, false)
  knit_to(edit piece, 18)
  expect rows_with(piece, "Armhole") == [9, 11] and rows_with(piece, "Top") == [17]
  expect piece.register.rows[16].final_bind_off == 30
  expect piece.ripped_to(14).next_turn(2) is none and piece.ripped_to(13).next_turn(2) == 15
}

fn crown(count: Stitches) -> Piece {
  var piece = Piece("Crown", :round, 21)
  piece.add_rule(until("A", shape(:decrease, 2, :across), :row(1), 2, count))
  piece.add_rule(Rule { ..reminder("B", :after_last(1, 2)), work: shape(:increase, 4, :across) })
  knit_to(edit piece, 20)
  piece
}

test "a rule stays over whatever the count does, until she changes where it stops" {
  var piece = crown(16)
  expect rows_with(piece, "A") == [1, 3, 5] and rows_with(piece, "B") == [7]
  expect piece.stitches() == 19
  piece.change_rule(1, until("New A", shape(:decrease, 1, :start), :row(30), 3, 16))
  expect piece.next_turn(1) is none
  piece.change_rule(1, until("A", shape(:decrease, 2, :across), :row(1), 2, each(15, 17)))
  expect piece.next_turn(1) == 21
}

test "if a rule has no turn, its followers count from where it would have started" {
  piece = crown(21)
  expect rows_with(piece, "A").is_empty() and rows_with(piece, "B") == [3]
}

test "a follower moves later if its row has gone by before its leader is over" {
  var piece = Piece("Edge", :flat_from_right_side, 20)
  piece.add_rule(until("A", shape(:decrease, 1, :start), :row(1), 6, 17))
  piece.add_rule(reminder("B", :after_last(1, 2)))
  knit_to(edit piece, 10)
  piece.add_by_hand("Extra", shape(:decrease, 1, :end))
  knit_to(edit piece, 20)
  expect rows_with(piece, "A") == [1, 7] and rows_with(piece, "B") == [11]
}

test "a rule that comes back moves no follower that has begun, unless that's ripped out" {
  var piece = Piece("Gusset", :flat_from_right_side, 30)
  piece.add_rule(until("A", shape(:increase, 1, :each_end), :row(1), 2, 34))
  piece.add_rule(reminder("B", :after_last(1, 2), times: 4))
  knit_to(edit piece, 6)
  piece.change_rule(1, until("A", shape(:increase, 1, :each_end), :row(1), 2, 38))
  var ripped = piece.ripped_to(4)
  knit_to(edit piece, 20)
  knit_to(edit ripped, 20)
  expect rows_with(piece, "A") == [1, 3, 7, 9] and rows_with(piece, "B") == [5, 7, 9, 11]
  expect rows_with(ripped, "A") == [1, 3, 5, 7] and rows_with(ripped, "B") == [9, 11, 13, 15]
}

test "the count ends a rule in any stage, but not before its first turn" {
  var piece = Piece("Leaf", :round, 5)
  piece.add_rule(repeating("Widen", shape(:increase, 3, :middle), 2, 1, 1))
  narrow = until("Narrow", shape(:decrease, 1, :middle), :row(4), 1, 6)
  piece.add_rule(Rule { ..narrow, stages: [Stage { gap: 2, times: 5 }] + narrow.stages })
  knit_to(edit piece, 20)
  expect rows_with(piece, "Narrow") == [4, 6]
}
