import json
import ../examples { Few, Step, follow, sleeve, until }
import ../row { Entry }
import ../work { Kind, Stitches, Work, shape }
import ./recount { accept_count }
import ./search { explain }

fn rules_due(piece: Piece) -> List<Entry> { piece.due().filter(it => it.source is :rule(_)) }

test "making up a miss ends the row on the count that was first planned, with the same rules due" (
  steps: List<Step>,
  difference: Few,
  kind: Kind,
  stop: Few,
) {
  var piece = sleeve()
  follow(edit piece, steps)
  if each(false, true) {
    near = Stitches.of(piece.stitches() + 2 * stop - 5) else return
    piece.add_rule(until("Cap", shape(kind, 1, :start), :row(1), 1, near))
  }

  planned = piece.planned_row() else return
  counted = Stitches.of(piece.stitches() + each(1, -1) * difference) else return
  for findings in explain(piece, counted) {
    if findings.any(finding => finding.remedy(piece) is none) { continue }
    var mended = copy piece
    record_mistakes(edit mended, findings, true)
    expect mended.planned_row()?.stitches == planned.stitches
    expect rules_due(mended) == rules_due(piece)
  }
}

type Choice = make_up | record | carry_on | add_her_own

// What's added to the row, with the entry that it makes up for.
data Owed { work: Work, entry: EntryIndex? }

test "after any run of checks, the row has her own shaping and the make-ups that still stand" (
  steps: List<Step>,
  checks: List<(Choice, Bool, Few, Few)>,
) {
  var piece = sleeve()
  follow(edit piece, steps[..min(steps.size, 4)])
  var owed = piece.departures.added.map(it => Owed { work: it.work, entry: none })
  for (choice, has_more, few, picked) in checks {
    counted =
      Stitches.of(piece.stitches() + (if has_more { 1 } else { -1 }) * (1 + few % 2)) else return
    explanations = explain(piece, counted)
    findings = copy explanations.get(picked - 1) else continue
    match choice {
      :make_up => if findings.all(it => it.remedy(piece) is not none) {
        for it in findings {
          owed.push(Owed { work: :shape(try it.remedy(piece)), entry: it.suspect.index })
        }

        record_mistakes(edit piece, findings, true)
      }
      :record => {
        for it in findings {
          was_more = it.mistake == :worked_anyway
            or (it.mistake is :miscounted(worked) and worked > it.suspect.shaping.stitches)
          if was_more { owed.retain(one => one.entry != it.suspect.index) }
        }

        record_mistakes(edit piece, findings, false)
      }
      :carry_on => {
        owed.retain(one => one.entry is none)
        accept_count(edit piece, counted)
      }
      :add_her_own => {
        work = copy findings[0].suspect.entry.work
        owed.push(Owed { work, entry: none })
        piece.add_by_hand(findings[0].suspect.entry.name, work)
      }
    }

    piece = json.decode<Piece>(json.encode(piece))
    added = piece.due().filter(entry => entry.source is :by_hand(_))
    expect added.map(entry => entry.work) == owed.map(one => one.work)
  }
}
