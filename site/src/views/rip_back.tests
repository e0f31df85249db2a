import ../knitting/examples { Few, front, knit_rows, rows_with }
import ../knitting/rule { Rule }

type Fate = kept | renamed | removed

test "a rule gets back just the turns that the preview says" (fates: (Fate, Fate, Fate), few: Few) {
  var piece = front()
  knit_rows(edit piece, 10)
  for (id, fate) in [(1, fates.0), (2, fates.1), (3, fates.2)] {
    rule = copy piece.rules[id]
    match fate {
      :kept => {}
      :renamed => piece.change_rule(id, Rule { ..rule, name: "New {rule.name}" })
      :removed => piece.remove_rule(id)
    }
  }

  landed = piece.ripped_to(2 * few)
  var again = copy landed, returned = List<Text>()
  knit_rows(edit again, piece.rows_done() - landed.rows_done())
  for _, rule in again.rules {
    turns = rows_with(again, rule.name).count(row => row > landed.rows_done())
    if turns > 0 {
      returned.push("{rule.name}, by {turns.with_noun("turn", "turns")}")
    }
  }

  expect rewound(piece, landed).filter(line => line.contains(", by ")).sorted() == returned.sorted()
}
