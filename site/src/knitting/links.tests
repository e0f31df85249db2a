import json
import ./examples { front, reminder }
import ./piece { Piece }

// Rule 4 follows the armhole's first turn, 5 its last, and 6 follows 5.
fn chained() -> Piece {
  var piece = front()
  piece.add_rule(reminder("Marker", :after_first(1, 2)))
  piece.add_rule(reminder("Stripe", :after_last(1, 2)))
  piece.add_rule(reminder("Bobble", :after_last(5, 2)))
  piece
}

test "a change that would leave a rule waiting for ever is refused, and changes nothing" {
  var piece = chained()
  cases: List<(Int, Rule, Flaw)> = [
    (1, reminder("A", :after_first(1, 0)), :circle([1])),
    (1, reminder("A", :after_first(6, 0)), :circle([1, 5, 6])),
    (1, reminder("A", :row(1), times: none), :no_last_turn(1, [5])),
    (6, reminder("A", :after_last(3, 1)), :no_last_turn(3, [6])),
    (6, reminder("A", :after_first(9, 1)), :no_leader([6])),
  ]
  for (id, rule, flaw) in cases {
    expect flaw_in(piece.rules_with(id, rule)) == flaw
    expect not piece.change_rule(id, rule) and piece == chained()
  }

  expect piece.add_rule(reminder("A", :after_last(3, 1))) is none and piece == chained()
  expect piece.add_rule(reminder("A", :after_first(3, 1))) == 7
}

test "a rule can be removed once none follows it" {
  var piece = chained()
  expect flaw_in(piece.rules_without(1)) == Flaw.no_leader([4, 5])
  expect not piece.remove_rule(1) and piece == chained()
  for id in [2, 3, 4, 6, 5, 1] { expect piece.remove_rule(id) }
}

test "saved rules that have been edited into a circle, or have lost a leader, aren't read" {
  saved = json.encode(chained())
  expect json.try_decode<Piece>(saved) == chained()
  damaged = saved.replace(`"after_last":[1,`, each(`"after_last":[6,`, `"after_last":[9,`))
  expect json.try_decode<Piece>(damaged) is none
}
