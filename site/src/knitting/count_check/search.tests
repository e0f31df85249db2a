import ../examples { Few, front, knit_rows, repeating, sleeve }
import ../work { Kind, Place, shape }

// Returns the row and the mistake of each finding.
fn causes(piece: Piece, counted: Stitches) -> List<List<(Int, Mistake)>> {
  explain(piece, counted).map(findings => findings.map(it => (it.suspect.row_number(), it.mistake)))
}

test "a count that's short points to the increases that could have been missed" {
  expect causes(sleeve(), 26) == []
  expect causes(sleeve(), 25)[..2] == [[(5, :one_end_missed(:end))], [(5, :one_end_missed(:start))]]
  expect causes(sleeve(), 24) == [[(5, :missed)], [(3, :missed)], [(1, :missed)]]
  expect causes(sleeve(), 22)[0] == [(5, :missed), (3, :missed)]
  expect causes(sleeve(), 20) == [[(5, :missed), (3, :missed), (1, :missed)]]
  expect causes(sleeve(), 9) == []
}

test "a count that's over points to a skip that was worked, or an increase that was doubled" {
  var piece = sleeve()
  knit_rows(edit piece, 1)
  piece.set_skipped(:rule(1), true)
  knit_rows(edit piece, 1)
  expect causes(piece, 28)[..2] == [[(7, :worked_anyway)], [(5, :miscounted(2))]]
}

test "a decrease that she really missed is among the explanations" (turn: Few, rows_since: Few) {
  row = 2 * turn + 1
  var recorded = front(), real = front()
  knit_rows(edit recorded, row + rows_since)
  knit_rows(edit real, row - 1)
  real.set_skipped(real.due()[0].source, true)
  knit_rows(edit real, 1 + rows_since)
  expect causes(recorded, real.stitches()).has([(row, :missed)])
}

type Digit = Int where 0 <= it <= 9

test "any one slip in the last twelve pieces of shaping is among the explanations" (
  kind: Kind,
  few: Few,
  place: Place,
  later_darts: Digit,
) {
  asked = few + 1
  slip = each(
    Mistake.missed,
    :worked_anyway,
    :one_end_missed(:start),
    :miscounted(asked - 1),
    :miscounted(asked + 1),
    :miscounted(2 * asked),
  )
  var recorded = front()
  recorded.cast_on_again(200)
  knit_rows(edit recorded, 2)
  var real = copy recorded
  recorded.add_by_hand(
    "Dart",
    shape(kind, asked, if slip is :one_end_missed(_) { :each_end } else { place }),
  )
  recorded.set_skipped(:by_hand(0), slip == :worked_anyway)
  match slip {
    :missed => {}
    :worked_anyway => real.add_by_hand("Dart", shape(kind, asked, place))
    :one_end_missed(_) => real.add_by_hand("Dart", shape(kind, asked, :end))
    :miscounted(stitches) => real.add_by_hand("Dart", shape(kind, stitches, place))
  }

  knit_rows(edit recorded, 3)
  knit_rows(edit real, 3)

  // Shaping of the same size gives the most rival explanations.
  for _ in 0..later_darts {
    work = copy recorded.register.rows[2].entries[1].work
    recorded.add_by_hand("Dart", work)
    real.add_by_hand("Dart", work)
  }

  knit_rows(edit recorded, 1)
  knit_rows(edit real, 1)
  expect causes(recorded, real.stitches()).has([(3, slip)])
}

test "a rule that she overlooked is among the explanations, whatever the rules are called" (
  places: (Place, Place),
  other_start: Few,
  turns_missed: Few,
) {
  var recorded = Piece("Front", :flat_from_right_side, 60)
  neck = try recorded.add_rule(repeating("Neck", shape(:decrease, 1, places.0), 1, 2, none))
  other_name = each("Armhole", "Neck")
  recorded.add_rule(repeating(other_name, shape(:decrease, 1, places.1), other_start, 2, none))
  knit_rows(edit recorded, 4)
  var real = copy recorded
  for _ in 0..turns_missed {
    real.set_skipped(:rule(neck), true)
    knit_rows(edit real, 2)
    knit_rows(edit recorded, 2)
  }

  expect explain(recorded, real.stitches()).any(
    findings => with_corrections(copy recorded, findings)?.partner("Twin", false)
      == real.partner("Twin", false)
  )
}

test "no explanation empties the needle before the last row, where a partner would stop" {
  var piece = Piece("Leaf", :flat_from_right_side, 2)
  piece.add_rule(repeating("Widen", shape(:increase, 2, :middle), 1, 2, 2))
  piece.add_rule(repeating("Waist", shape(:decrease, 2, :middle), 2, 2, 1))
  knit_rows(edit piece, 3)
  expect causes(piece, 2) == [[(3, :missed)]]
}
