// Enters the explanation that she picks in the register, and makes up its misses if she asks.
import ../piece { Addition, Piece }
import ../register { EntryIndex }
import ../row { Entry, Row }
import ../timing { count_once_made_up }
import ./finding { Finding, effect_of }

// Corrects the register. With `makes_up`, it also adds what was missed to the current row.
pub fn record_mistakes(edit piece: Piece, findings: [Finding], makes_up: Bool) {
  spec corrected = with_corrections(old piece, findings)
  claim if corrected is some(after) {
    piece.register == after.register
  } else {
    identical(piece, old piece)
  }

  claim is_corrected_by(findings, (old piece).register.rows, piece.register.rows)
  claim identical(piece.rules, (old piece).rules)
    and piece.departures.skipped == (old piece).departures.skipped
  claim identical(piece.reached, old piece.reached) and identical(piece.stopped, old piece.stopped)
  claim piece.method == old piece.method and piece.script == old piece.script
  claim if makes_up and corrected is not none {
    piece.departures.added == still_due(old piece, piece) + remedies(findings, old piece)
  } else {
    piece.departures.added == still_due(old piece, piece)
  }

  // The make-ups are worth just what the misses were.
  spec are_made_up = makes_up
    and every finding in findings { finding.remedy(old piece) is not none }
  claim if are_made_up and corrected is not none {
    piece.change_added() == (old piece).change_added() - effect_of(findings)
      and count_once_made_up(piece) - piece.stitches()
        == count_once_made_up(old piece) - (old piece).stitches() - effect_of(findings)
  }

  piece = with_corrections(copy piece, findings) else return
  if not makes_up { return }
  for at, finding in findings {
    invariant piece.departures.added
      == still_due(old piece, piece) + remedies(findings[..at], old piece)
    invariant if are_made_up {
      piece.change_added() == (old piece).change_added() - effect_of(findings[..at])
        and piece.make_ups().sum(added => added.work.change())
          == (old piece).make_ups().sum(added => added.work.change()) - effect_of(findings[..at])
    }

    shaping = finding.remedy(piece) else continue
    piece.add_make_up(finding.suspect.entry.name, :shape(shaping), finding.suspect.index)
  }
}

// Returns the piece with these mistakes written into its register, or none if they can't be true.
pub fn with_corrections(take piece: Piece, findings: [Finding]) -> Piece? {
  claim if result is some(after) {
    is_corrected_by(findings, (old piece).register.rows, after.register.rows)
  }

  claim if result is some(after) {
    identical(after.rules, (old piece).rules)
      and after.departures.skipped == (old piece).departures.skipped
      and after.departures.added == still_due(old piece, after)
      and after.script == (old piece).script
      and after.method == (old piece).method
      and identical(after.reached, (old piece).reached)
      and identical(after.stopped, (old piece).stopped)
  }

  // Recording a further miss withdraws no make-up.
  spec are_misses = every finding in findings { finding.mistake is :missed | :one_end_missed(_) }
  claim if are_misses and result is some(after) {
    after.departures.added == (old piece).departures.added
  }

  // They're entered together, since some of them could leave a row short without the others.
  var entries = piece.register.entries_by_row()
  for finding in findings {
    invariant every row_index, row in piece.register.rows {
      entries[row_index].size == row.entries.size and every position, entry in entries[row_index] {
        is_as_found(findings, EntryIndex { row_index, position }, row.entries[position], entry)
      }
    }

    invariant if are_misses {
      every index, row in piece.register.rows {
        every position, entry in row.entries {
          entries[index][position].change().abs() <= entry.change().abs()
        }
      }
    }

    at = finding.suspect.index
    if (try entries.get(at.row_index)).get(at.position) != finding.suspect.entry { return none }
    entries[at.row_index][at.position] = finding.corrected()
  }

  if not piece.correct_rows(entries) { return none }
  piece
}

// No entry has come or gone, and each is as it was, or as a finding about it says.
pub spec fn is_corrected_by(findings: [Finding], before: [Row], after: [Row]) -> Bool {
  after.size == before.size and every row_index, row in after {
    row.entries.size == before[row_index].entries.size and every position, entry in row.entries {
      is_as_found(
        findings,
        EntryIndex { row_index, position },
        before[row_index].entries[position],
        entry,
      )
    }
  }
}

spec fn is_as_found(findings: [Finding], index: EntryIndex, before: Entry, after: Entry) -> Bool {
  after.source == before.source
    and (after == before or any finding in findings {
      finding.suspect.index == index and after == finding.corrected()
    })
}

spec fn remedies(findings: [Finding], piece: Piece) -> [Addition] {
  findings.filter_map(it => Addition {
    name: it.suspect.entry.name,
    work: :shape(try it.remedy(piece)),
    makes_up: it.suspect.index,
  })
}

// Returns the make-ups that recording these mistakes would remove from the current row.
pub fn make_ups_withdrawn(piece: Piece, findings: [Finding]) -> List<Addition> {
  make_ups = piece.make_ups()
  if make_ups.is_empty() { return [] }
  after = with_corrections(copy piece, findings) else return []
  make_ups.filter(added => added.is_withdrawn(piece.register, after.register))
}

// The additions that a correction leaves are her own, and each make-up whose miss is no smaller.
spec fn still_due(before: Piece, after: Piece) -> [Addition] {
  before.departures.added.filter(added => not added.is_withdrawn(before.register, after.register))
}
