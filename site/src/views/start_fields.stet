// The fields that say where a rule starts.
import ../knitting/rule { Delay, Repeat, RowNumber, Rule, Start }
import ../words

pub table StartChoice | label: Str {
  row                 | "On a row"
  after_first         | "After a rule's first turn"
  after_last          | "After a rule's last turn"
}

pub data StartDraft {
  choice: StartChoice = :row,
  row: RowNumber? = none,
  leader: Int? = none,
  rows: Delay? = none,
}

pub fn StartDraft.of(start: Start) -> StartDraft {
  match start {
    :row(row) => StartDraft { row }
    :after_first(leader, rows) => StartDraft { choice: :after_first, leader, rows }
    :after_last(leader, rows) => StartDraft { choice: :after_last, leader, rows }
  }
}

// Returns none while a field that the start needs is blank.
pub fn StartDraft.start(self) -> Start? {
  match @choice {
    :row => :row(try @row)
    :after_first => :after_first(try @leader, try @rows)
    :after_last => :after_last(try @leader, try Repeat.of(try @rows))
  }
}

// `id` is that of the rule that's being entered.
pub view StartFields(edit draft: StartDraft, rules: Map<Int, Rule>, id: Int) {
  live leaders = rules.keys().filter(other => other != id)

  <label>
    "Starts"
    <select value={edit @draft.choice}>
      for choice in StartChoice.all { <option value={choice.name}>{choice.label}</option> }
    </select>
  </label>
  match @draft.choice {
    :row => <label>
      "First on row" <input required inputmode="numeric" value={edit @draft.row}/>
    </label>
    :after_first | :after_last => <div class="pair">
      <label>
        "Which rule"
        <select required value={edit @draft.leader}>
          <option value="">
            if @leaders.is_empty() { "No other yet" } else { "Choose…" }
          </option>
          for leader in @leaders {
            <option value="{leader}">{option_words(rules, leader)}</option>
          }
        </select>
      </label>
      <label>
        "Rows after it"
        <input
          required
          inputmode="numeric"
          placeholder={if @draft.choice == :after_first { "0 to 999" } else { "1 to 999" }}
          value={edit @draft.rows}
        />
      </label>
    </div>
  }
  if @draft.choice == :after_last and @draft.rows == 0 {
    <small class="danger" role="alert">"It has to start at least 1 row after a last turn."</small>
  }
}

// Rules that are alike in name and work are told apart by where they start.
fn option_words(rules: Map<Int, Rule>, id: Int) -> Text {
  (rule, name) = (rules[id], words.rule_name(rules, id))
  alike = rules.count((_, other) => other.name == rule.name and other.work == rule.work)
  if alike == 1 { name } else { "{name}, {words.start(rules, rule.start)}" }
}

test "any start comes back from its fields unchanged" (start: Start) {
  expect StartDraft.of(start).start() == start
}
