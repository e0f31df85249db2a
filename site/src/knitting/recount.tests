import json
import ./basket { Basket }
import ./examples { Few, Step, follow, front, knit_rows, repeating, until }

// Returns the row and the mistake of each finding.
fn causes(piece: Piece, counted: Stitches) -> List<List<(Int, Mistake)>> {
  explain(piece, counted).map(findings => findings.map(it => (it.suspect.row_number(), it.mistake)))
}

// It has 26 stitches, after increases on rows 1, 3 and 5.
fn sleeve() -> Piece {
  var piece = Piece("Sleeve", :flat_from_right_side, 20)
  piece.add_rule(repeating("Widen", shape(:increase, 1, :each_end), 1, 2, none))
  knit_rows(edit piece, 5)
  piece
}

test "a count that's short points to the increases that could have been missed" {
  expect causes(sleeve(), 26) == []
  expect causes(sleeve(), 25)[..2] == [[(5, :one_end_missed(:end))], [(5, :one_end_missed(:start))]]
  expect causes(sleeve(), 24) == [[(5, :missed)], [(3, :missed)], [(1, :missed)]]
  expect causes(sleeve(), 22)[0] == [(5, :missed), (3, :missed)]
  expect causes(sleeve(), 20) == [[(5, :missed), (3, :missed), (1, :missed)]]
  expect causes(sleeve(), 9) == []
}

test "a count that's over points to a skip that was worked, or an increase that was doubled" {
  var piece = sleeve()
  knit_rows(edit piece, 1)
  piece.set_skipped(:rule(1), true)
  knit_rows(edit piece, 1)
  expect causes(piece, 28)[..2] == [[(7, :worked_anyway)], [(5, :miscounted(2))]]
}

test "a miss is made up at the same edge of the fabric" {
  var piece = sleeve()
  missed_at_end = explain(piece, 25)[0][0]
  expect missed_at_end.corrected().work == shape(:increase, 1, :start)
  expect missed_at_end.remedy(piece)?.place == :start
  knit_rows(edit piece, 1)
  expect missed_at_end.remedy(piece)?.place == :end
}

test "a decrease that she really missed is among the explanations" (turn: Few, rows_since: Few) {
  row = 2 * turn + 1
  var recorded = front(), real = front()
  knit_rows(edit recorded, row + rows_since)
  knit_rows(edit real, row - 1)
  real.set_skipped(real.due()[0].source, true)
  knit_rows(edit real, 1 + rows_since)
  expect causes(recorded, real.stitches()).has([(row, :missed)])
}

type Digit = Int where 0 <= it <= 9

test "any one slip in the last twelve pieces of shaping is among the explanations" (
  kind: Kind,
  few: Few,
  place: Place,
  later_darts: Digit,
) {
  asked = few + 1
  slip = each(
    Mistake.missed,
    :worked_anyway,
    :one_end_missed(:start),
    :miscounted(asked - 1),
    :miscounted(asked + 1),
    :miscounted(2 * asked),
  )
  var recorded = front()
  recorded.cast_on_again(recorded.method, 200)
  knit_rows(edit recorded, 2)
  var real = copy recorded
  recorded.add_by_hand(
    "Dart",
    shape(kind, asked, if slip is :one_end_missed(_) { :each_end } else { place }),
  )
  recorded.set_skipped(:by_hand(0), slip == :worked_anyway)
  match slip {
    :missed => {}
    :worked_anyway => real.add_by_hand("Dart", shape(kind, asked, place))
    :one_end_missed(_) => real.add_by_hand("Dart", shape(kind, asked, :end))
    :miscounted(stitches) => real.add_by_hand("Dart", shape(kind, stitches, place))
  }

  knit_rows(edit recorded, 3)
  knit_rows(edit real, 3)

  // Shaping of the same size gives the most rival explanations.
  for _ in 0..later_darts {
    work = copy recorded.register.rows[2].entries[1].work
    recorded.add_by_hand("Dart", work)
    real.add_by_hand("Dart", work)
  }

  knit_rows(edit recorded, 1)
  knit_rows(edit real, 1)
  expect causes(recorded, real.stitches()).has([(3, slip)])
}

test "a rule that she overlooked is among the explanations, whatever the rules are called" (
  places: (Place, Place),
  other_start: Few,
  turns_missed: Few,
) {
  var recorded = Piece("Front", :flat_from_right_side, 60)
  neck = try recorded.add_rule(repeating("Neck", shape(:decrease, 1, places.0), 1, 2, none))
  other_name = each("Armhole", "Neck")
  recorded.add_rule(repeating(other_name, shape(:decrease, 1, places.1), other_start, 2, none))
  knit_rows(edit recorded, 4)
  var real = copy recorded
  for _ in 0..turns_missed {
    real.set_skipped(:rule(neck), true)
    knit_rows(edit real, 2)
    knit_rows(edit recorded, 2)
  }

  expect explain(recorded, real.stitches()).any(
    findings => with_corrections(copy recorded, findings)?.partner("Twin", false)
      == real.partner("Twin", false)
  )
}

fn rules_due(piece: Piece) -> List<Entry> { piece.due().filter(it => it.source is :rule(_)) }

test "making up a miss ends the row on the count that was first planned, with the same rules due" (
  steps: List<Step>,
  difference: Few,
  kind: Kind,
  stop: Few,
) {
  var piece = sleeve()
  follow(edit piece, steps)
  if each(false, true) {
    near = Stitches.of(piece.stitches() + 2 * stop - 5) else return
    piece.add_rule(until("Cap", shape(kind, 1, :start), :row(1), 1, near))
  }

  planned = piece.planned_row() else return
  counted = Stitches.of(piece.stitches() + each(1, -1) * difference) else return
  for findings in explain(piece, counted) {
    if findings.any(finding => finding.remedy(piece) is none) { continue }
    var mended = copy piece
    record_mistakes(edit mended, findings, true)
    expect mended.planned_row()?.stitches == planned.stitches
    expect rules_due(mended) == rules_due(piece)
  }
}

type Choice = make_up | record | carry_on | add_her_own

// What's added to the row, with the entry that it makes up for.
data Owed { work: Work, entry: EntryIndex? }

test "after any run of checks, the row has her own shaping and the make-ups that still stand" (
  steps: List<Step>,
  checks: List<(Choice, Bool, Few, Few)>,
) {
  var piece = sleeve()
  follow(edit piece, steps[..min(steps.size, 4)])
  var owed = piece.departures.added.map(it => Owed { work: it.work, entry: none })
  for (choice, has_more, few, picked) in checks {
    counted =
      Stitches.of(piece.stitches() + (if has_more { 1 } else { -1 }) * (1 + few % 2)) else return
    explanations = explain(piece, counted)
    findings = copy explanations.get(picked - 1) else continue
    match choice {
      :make_up => if findings.all(it => it.remedy(piece) is not none) {
        for it in findings {
          owed.push(Owed { work: :shape(try it.remedy(piece)), entry: it.suspect.index })
        }

        record_mistakes(edit piece, findings, true)
      }
      :record => {
        for it in findings {
          was_more = it.mistake == :worked_anyway
            or (it.mistake is :miscounted(worked) and worked > it.suspect.shaping.stitches)
          if was_more { owed.retain(one => one.entry != it.suspect.index) }
        }

        record_mistakes(edit piece, findings, false)
      }
      :carry_on => {
        owed.retain(one => one.entry is none)
        accept_count(edit piece, counted)
      }
      :add_her_own => {
        work = copy findings[0].suspect.entry.work
        owed.push(Owed { work, entry: none })
        piece.add_by_hand(findings[0].suspect.entry.name, work)
      }
    }

    piece = json.decode<Piece>(json.encode(piece))
    added = piece.due().filter(entry => entry.source is :by_hand(_))
    expect added.map(entry => entry.work) == owed.map(one => one.work)
  }
}

test "her count can be accepted without a reason" (steps: List<Step>, counted: Stitches) {
  var piece = front()
  follow(edit piece, steps)
  accept_count(edit piece, counted)
  expect piece.stitches() == counted
}

test "her count is accepted even if it's out by more than one entry can hold" {
  var piece = Piece("Ruffle", :round, 9999)
  piece.add_by_hand("Gather", shape(:increase, each(1, 2, 9999), :each_end))
  knit_rows(edit piece, 1)
  accept_count(edit piece, 2)
  expect piece.stitches() == 2
}

test "no explanation empties the needle before the last row, where a partner would stop" {
  var piece = Piece("Leaf", :flat_from_right_side, 2)
  piece.add_rule(repeating("Widen", shape(:increase, 2, :middle), 1, 2, 2))
  piece.add_rule(repeating("Waist", shape(:decrease, 2, :middle), 2, 2, 1))
  knit_rows(edit piece, 3)
  expect causes(piece, 2) == [[(3, :missed)]]
}

// The first version saved this, after it had offered just such an explanation.
const emptied_needle: [u8] = embed "golden/emptied_needle.json"

test "a piece that was saved with its needle emptied still loads, and can be recounted" {
  basket = json.decode<Basket>(emptied_needle)
  upgraded = emptied_needle
    .replace(`[1,{"name":"Widen"`, `[1,{"stet_version":2,"name":"Widen"`)
    .replace(`"first_row":1`, `"start":{"row":1}`)
    .replace(`"is_put_away"`, `"reached":{},"stopped":[],"is_put_away"`)
  expect json.encode(basket).bytes == upgraded.trim()

  var piece = copy basket.pieces[1]
  expect piece.register.rows.map(row => row.stitches) == [2, 0, 2]
  accept_count(edit piece, 5)
  expect piece.stitches() == 5
}

test "only the last count that she carries on from leaves a trace" (
  steps: List<Step>,
  earlier: List<Stitches>,
  counted: Stitches,
) {
  var piece = front()
  follow(edit piece, steps)
  var counted_once = copy piece
  accept_count(edit counted_once, counted)
  for count in earlier + [counted] { accept_count(edit piece, count) }
  expect piece == counted_once
}
