// The fields that say what's to be worked, for a rule or for a single row.
import ../knitting/work { Kind, Place, Stitches, Work, shape }

pub table Choice | label: Str                   | short_label: Str | kind: Kind? {
  decrease       | "Decrease"                   | "Decreases"      | :decrease
  increase       | "Increase"                   | "Increases"      | :increase
  bind_off       | "Bind off some"              | "Bind-off"       | :bind_off
  bind_off_all   | "Bind off all, and finish"   | "Last row"       | none
  cable_left     | "Cross a cable to the left"  | "Cable"          | none
  cable_right    | "Cross a cable to the right" | "Cable"          | none
  reminder       | "Just remind me"             | "Reminder"       | none
}

pub data WorkDraft { choice: Choice = :decrease, stitches: Stitches? = 1, place: Place = :start }

pub fn WorkDraft.of(work: Work) -> WorkDraft {
  match work {
    :shape(shaping) => WorkDraft {
      choice: Choice.all.first_where(it => it.kind == shaping.kind)
        else panic("a kind has no choice"),
      stitches: shaping.stitches,
      place: shaping.place,
    }
    :bind_off_all => WorkDraft { choice: :bind_off_all }
    :cable(:left) => WorkDraft { choice: :cable_left }
    :cable(:right) => WorkDraft { choice: :cable_right }
    :reminder => WorkDraft { choice: :reminder }
  }
}

// Returns none while the number of stitches is missing.
pub fn WorkDraft.work(self) -> Work? {
  match @choice {
    :decrease | :increase | :bind_off => shape(try @choice.kind, try @stitches, @place)
    :bind_off_all => :bind_off_all
    :cable_left => :cable(:left)
    :cable_right => :cable(:right)
    :reminder => :reminder
  }
}

pub view WorkFields(edit draft: WorkDraft) {
  <label>
    "What to do"
    <select value={edit @draft.choice}>
      for choice in Choice.all { <option value={choice.name}>{choice.label}</option> }
    </select>
  </label>
  if @draft.choice.kind is not none {
    <div class="pair">
      <label>"Stitches" <input required inputmode="numeric" value={edit @draft.stitches}/></label>
      <label>
        "Where in the row"
        <select value={edit @draft.place}>
          for place in Place.all { <option value={place.name}>{place.phrase}</option> }
        </select>
      </label>
    </div>
  }
}

test "any work comes back from its fields unchanged" (work: Work) {
  expect WorkDraft.of(work).work() == work
}
