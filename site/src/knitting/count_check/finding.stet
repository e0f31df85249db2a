// What a count check can say went wrong. search.stet finds these, and recording.stet enters them.
import ../piece { Piece }
import ../register { EntryIndex }
import ../row { Entry }
import ../work { Place, Shaping, Stitches, Work, shape }

// An entry and its place in the register.
pub data Suspect { index: EntryIndex, entry: Entry, shaping: Shaping }
  where entry.work == :shape(shaping)

pub fn Suspect.row_number(self) -> Int { @index.row_index + 1 }

pub type Mistake = missed | worked_anyway | one_end_missed(Place) | miscounted(Stitches)

pub data Finding { suspect: Suspect, mistake: Mistake } where could_happen(suspect, mistake)

fn could_happen(suspect: Suspect, mistake: Mistake) -> Bool {
  if mistake is :one_end_missed(place)
      and not (suspect.shaping.place == :each_end and place is :start | :end) {
    return false
  }

  suspect.entry.is_skipped == (mistake == :worked_anyway)
}

// One or more mistakes, newest first, that together account for the whole difference.
pub type Explanation = List<Finding>

// Returns the entry as it would be if it recorded the mistake.
internal fn Finding.corrected(self) -> Entry {
  claim result.source == @suspect.entry.source
    and result.name == @suspect.entry.name
    and result.is_corrected

  spec asked = @suspect.entry.work.change()
  claim match @mistake {
    :missed => result.change() == 0
    :worked_anyway => result.change() == asked
    :one_end_missed(place) => 2 * result.change() == asked
      and result.work is :shape(worked)
      and worked.place is :start | :end
      and worked.place != place
    :miscounted(stitches) =>
      result.work == :shape(Shaping { ..@suspect.shaping, stitches }) and not result.is_skipped
  }

  entry = Entry { ..@suspect.entry, is_corrected: true }
  shaping = @suspect.shaping
  match @mistake {
    :missed => Entry { ..entry, is_skipped: true }
    :worked_anyway => Entry { ..entry, is_skipped: false }
    :one_end_missed(missed_end) => Entry {
      ..entry,
      work: shape(shaping.kind, shaping.stitches, missed_end.opposite()),
    }
    :miscounted(stitches) => Entry { ..entry, work: shape(shaping.kind, stitches, shaping.place) }
  }
}

internal fn Finding.effect(self) -> Int { @corrected().change() - @suspect.entry.change() }

internal spec fn effect_of(findings: [Finding]) -> Int { findings.sum(finding => finding.effect()) }

// Returns the increase or decrease that would make up for a miss on the current row. It's at the
// same edge of the fabric, which is the row's other end if the other side is facing.
pub fn Finding.remedy(self, piece: Piece) -> Shaping? {
  // She's only told to work what a rule or a script asked for, or she added herself.
  claim (result is not none)
    == (@suspect.shaping.kind != :bind_off
      and @suspect.entry.source is :rule(_) | :script(_) | :by_hand(_)
      and @mistake is :missed | :one_end_missed(_))
  claim if result is some(shaping) { Work.shape(shaping).change() + @effect() == 0 }

  if @suspect.shaping.kind == :bind_off or @suspect.entry.source == :recount { return none }
  place = match @mistake {
    :missed => @suspect.shaping.place
    :one_end_missed(missed_end) => missed_end
    :worked_anyway | :miscounted(_) => return none
  }

  is_same_side = piece.method.side_of(@suspect.row_number()) == piece.side()
  Shaping { ..@suspect.shaping, place: if is_same_side { place } else { place.opposite() } }
}
