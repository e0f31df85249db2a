// The fields that say where a rule starts.
import unicode
import ../knitting/method { Side }
import ../knitting/piece { Piece }
import ../knitting/rule { Delay, Repeat, RowNumber, Start }
import ../words

pub table StartChoice | label: Str {
  row                 | "On a row"
  after_first         | "After a rule's first turn"
  after_last          | "After a rule's last turn"
  measurement         | "At a measurement"
}

pub table SideChoice | label: Str    | side: Side? {
  right              | "Right side"  | :right
  wrong              | "Wrong side"  | :wrong
  either             | "Either side" | none
}

pub data StartDraft {
  choice: StartChoice = :row,
  row: RowNumber? = none,
  leader: Int? = none,
  rows: Delay? = none,
  measurement: Text = "",
  side: SideChoice = :right,
}

pub fn StartDraft.of(start: Start) -> StartDraft {
  match start {
    :row(row) => StartDraft { row }
    :after_first(leader, rows) => StartDraft { choice: :after_first, leader, rows }
    :after_last(leader, rows) => StartDraft { choice: :after_last, leader, rows }
    :measurement(measurement, side) => StartDraft {
      choice: :measurement,
      measurement,
      side: SideChoice.all.first_where(it => it.side == side) else panic("a side has no choice"),
    }
  }
}

// Returns none while a field that the start needs is blank.
pub fn StartDraft.start(self) -> Start? {
  match @choice {
    :row => :row(try @row)
    :after_first => :after_first(try @leader, try @rows)
    :after_last => :after_last(try @leader, try Repeat.of(try @rows))
    :measurement => {
      typed = unicode.trim(@measurement)
      if typed.is_empty() { none } else { :measurement(typed, @side.side) }
    }
  }
}

// `id` is that of the rule that's being entered.
pub view StartFields(edit draft: StartDraft, piece: Piece, id: Int) {
  live leaders = piece.rules.keys().filter(other => other != id)

  <label>
    "Starts"
    <select value={edit @draft.choice}>
      for choice in StartChoice.all { <option value={choice.name}>{choice.label}</option> }
    </select>
  </label>
  match @draft.choice {
    :row => <label>
      "First on row" <input required inputmode="numeric" value={edit @draft.row}/>
    </label>
    :after_first | :after_last => <div class="pair">
      <label>
        "Which rule"
        <select required value={edit @draft.leader}>
          <option value="">
            if @leaders.is_empty() { "No other yet" } else { "Choose…" }
          </option>
          for leader in @leaders {
            <option value="{leader}">{option_words(piece, leader)}</option>
          }
        </select>
      </label>
      <label>
        "Rows after it"
        <input
          required
          inputmode="numeric"
          placeholder={if @draft.choice == :after_first { "0 to 999" } else { "1 to 999" }}
          value={edit @draft.rows}
        />
      </label>
    </div>
    :measurement => <div class="pair">
      <label>
        "Measurement"
        <input required placeholder="38 cm" value={edit @draft.measurement}/>
      </label>
      if piece.method != :round {
        <label>
          "Side to start on"
          <select value={edit @draft.side}>
            for choice in SideChoice.all { <option value={choice.name}>{choice.label}</option> }
          </select>
        </label>
      }
    </div>
  }
  if @draft.choice == :after_last and @draft.rows == 0 {
    <small class="danger" role="alert">"It has to start at least 1 row after a last turn."</small>
  }
}

// Rules that are alike in name and work are told apart by where they start.
fn option_words(piece: Piece, id: Int) -> Text {
  (rule, name) = (piece.rules[id], words.rule_name(piece.rules, id))
  alike = piece.rules.count((_, other) => other.name == rule.name and other.work == rule.work)
  if alike == 1 { name } else { "{name}, {words.start(piece, rule.start)}" }
}

test "any start comes back from its fields unchanged" (start: Start) {
  // The form saves no measurement that's blank, or has space around it.
  if start is :measurement(typed, _) and (typed == "" or typed != unicode.trim(typed)) { return }
  expect StartDraft.of(start).start() == start
}

expect StartDraft.of(:measurement(" 38 cm ", none)).start() == Start.measurement("38 cm", none)
expect StartDraft.of(:measurement(" ", none)).start() is none
