import json
import ./examples { Few, Step, follow, front, knit_rows, repeating, rows_with }
import ./forecast { as_planned, coming_rows }
import ./rule { Stage }
import ./work { shape }

test "overlapping rules each keep their own rhythm" {
  var piece = front()
  knit_rows(edit piece, 4)
  expect piece.due().map(entry => entry.name) == ["Armhole", "Neck", "Cable"]
  knit_rows(edit piece, 10)
  expect rows_with(piece, "Armhole") == [3, 5, 7]
  expect rows_with(piece, "Neck") == [5, 9]
  expect rows_with(piece, "Cable") == [1, 5, 9, 13]
  expect piece.stitches() == 22
}

test "a rule falls on the rows that its stages spell out" (first: u8, stages: List<(u8, u8)>) {
  small =
    stages[..min(3, stages.size)].map(((gap, times)) => (Int(gap % 6) + 1, Int(times % 4) + 1))
  first_row = Int(first % 9) + 1
  var expected = List<Int>()
  for (gap, times) in small {
    for _ in 0..times {
      expected.push(if expected.last() is some(last) { last + gap } else { first_row })
    }
  }

  var piece = Piece("Scarf", :round, 10)
  piece.add_rule(Rule {
    name: "Stripe",
    work: :reminder,
    start: :row(first_row),
    stages: small.map(((gap, times)) => Stage { gap, times }),
  })

  knit_rows(edit piece, 90)
  expect rows_with(piece, "Stripe") == expected
}

test "a skip uses up one turn, and an addition is for one row" {
  var piece = front()
  knit_rows(edit piece, 4)
  piece.set_skipped(:rule(1), true)
  piece.add_by_hand("Dart", shape(:increase, 3, :middle))
  knit_rows(edit piece, 10)
  expect rows_with(piece, "Armhole") == [3, 7]
  expect rows_with(piece, "Dart") == [5]
  expect piece.stitches() == 27
}

test "a changed rule carries on from its last turn, and loses none" {
  var piece = front()
  knit_rows(edit piece, 8)
  piece.change_rule(2, repeating("Neck", shape(:decrease, 1, :end), 5, 2, 3))
  knit_rows(edit piece, 10)
  expect rows_with(piece, "Neck") == [5, 9, 11]
}

test "a changed rule falls on the rows that its form lists" (
  steps: List<Step>,
  first_row: Few,
  stages: List<(Few, Few?)>,
) {
  var piece = front()
  follow(edit piece, steps)
  rule = Rule {
    name: "Stripe",
    work: :reminder,
    start: :row(3 * first_row),
    stages: stages.map(((gap, times)) => Stage { gap, times }),
  }

  if not piece.knit(none) { return }
  piece.change_rule(2, rule)
  listed = coming_rows(piece, as_planned(copy piece), 2, 40)
  for _ in 0..40 { piece.knit(none) }
  expect rows_with(piece, "Stripe") == listed.filter(row => row <= piece.rows_done())
}

test "a rule that's entered late keeps its rhythm, and isn't mistaken for a removed one" {
  var piece = front()
  knit_rows(edit piece, 10)
  piece.remove_rule(3)
  piece.add_rule(repeating("Bobble", :reminder, 2, 6, 2))
  knit_rows(edit piece, 20)
  expect rows_with(piece, "Cable") == [1, 5, 9]
  expect rows_with(piece, "Bobble") == [14, 20]
}

test "a new rule doesn't inherit a removed one's turns or skip, whatever counter was saved" {
  var piece = front()
  if each(true, false) { knit_rows(edit piece, 4) } else { piece.set_skipped(:rule(3), true) }
  piece.remove_rule(3)
  piece = json.decode<Piece>(json.encode(piece).replace(`"next_rule_id":4`, `"next_rule_id":3`))
  expect piece.next_rule_id == 3

  piece.add_rule(repeating("Bobble", :reminder, 1, 1, 2))
  knit_rows(edit piece, 3)
  expect rows_with(piece, "Bobble").size == 2
}

test "a row that takes too many stitches waits until it's changed" {
  var piece = front()
  piece.add_by_hand("Slip", shape(:bind_off, 31, :start))
  expect not piece.knit(none)
  piece.remove_added(0)
  expect piece.knit(none)
}

test "a finished piece takes no more rows" {
  var piece = front()
  piece.put_away()
  expect not piece.knit(none)
  piece.take_up()
  piece.add_by_hand("Top", :bind_off_all)
  expect piece.knit(none) and piece.is_finished() and not piece.knit(none)
}

test "ripping back gives the very piece that there was" (before: List<Step>, after: List<Step>) {
  var piece = front()
  follow(edit piece, before)
  if not piece.knit(none) { return }
  earlier = copy piece
  follow(edit piece, after)
  if piece.rows_done() == earlier.rows_done() { return }
  piece.put_away()
  piece.rip_back(earlier.rows_done())
  expect piece == earlier
}
