// The fields that say where a rule starts.
import ../knitting/rule { Delay, Repeat, RowNumber, Start }

pub table StartChoice | label: Str {
  row                 | "On a row"
  after_first         | "After a rule's first turn"
  after_last          | "After a rule's last turn"
}

pub data StartDraft {
  choice: StartChoice = :row,
  row: RowNumber? = none,
  leader: Int? = none,
  rows_after_first: Delay? = none,
  rows_after_last: Repeat? = none,
}

pub fn StartDraft.of(start: Start) -> StartDraft {
  match start {
    :row(row) => StartDraft { row }
    :after_first(leader, rows) => StartDraft {
      choice: :after_first,
      leader,
      rows_after_first: rows,
    }
    :after_last(leader, rows) => StartDraft { choice: :after_last, leader, rows_after_last: rows }
  }
}

// Returns none while a field that the start needs is blank.
pub fn StartDraft.start(self) -> Start? {
  match @choice {
    :row => :row(try @row)
    :after_first => :after_first(try @leader, try @rows_after_first)
    :after_last => :after_last(try @leader, try @rows_after_last)
  }
}

test "any start comes back from its fields unchanged" (start: Start) {
  expect StartDraft.of(start).start() == start
}
