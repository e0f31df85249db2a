// A recount is what the register gets when she just carries on from her own count, unexplained.
import ../piece { Piece }
import ../row { Entry }
import ../work { Kind, Stitches, max_stitches, shape }

// Takes her count on trust. The difference is entered as shaping on the last row, so the sum holds.
// It replaces any earlier recount there, which a partner would otherwise work as well. There's no
// telling which miss she has thought better of, so all the current row's make-ups go.
pub fn accept_count(edit piece: Piece, counted: Stitches) {
  // A piece that's bound off has nothing to count.
  claim if (old piece).stitches() > 0 { piece.stitches() == counted }

  // It changes no entry but the last row's recount.
  spec was = old piece.register.rows
  claim piece.rows_done() == was.size and every i, row in piece.register.rows {
    if i == was.size - 1 {
      row.entries.filter(entry => entry.source != :recount)
        == was[i].entries.filter(entry => entry.source != :recount)
    } else {
      row.entries == was[i].entries
    }
  }

  claim piece.departures.added == (old piece.departures.added).filter(it => it.makes_up is none)
  claim piece.departures.skipped == old piece.departures.skipped
  claim identical(piece.rules, old piece.rules)
  claim identical(piece.reached, old piece.reached) and identical(piece.stopped, old piece.stopped)

  piece.remove_make_ups()
  last = copy piece.register.rows.last() else return piece.cast_on_again(counted)
  kept = last.entries.filter(entry => entry.source != :recount)
  earlier_difference = last.entries.sum(entry => entry.change()) - kept.sum(entry => entry.change())
  recount = recount_entries(counted - piece.stitches() + earlier_difference)
  var entries = piece.register.entries_by_row()
  entries[piece.rows_done() - 1] = kept + recount
  _ = piece.correct_rows(entries)
}

// That's one entry, unless the difference is more than an entry can hold.
fn recount_entries(difference: Int) -> List<Entry> {
  claim result.sum(entry => entry.change()) == difference
  claim every entry in result { entry.source == :recount and entry.work is :shape(_) }

  kind: Kind = if difference > 0 { :increase } else { :decrease }
  var entries = List<Entry>(), left = difference.abs()
  while left > 0 {
    invariant entries.sum(entry => entry.change())
      == difference + (if difference > 0 { -left } else { left })

    stitches = min(left, max_stitches)
    entries.push(Entry { source: :recount, name: "Recount", work: shape(kind, stitches, :across) })
    left -= stitches
  }

  entries
}
