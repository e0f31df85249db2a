// A rule is one instruction from the pattern, with its own start and rhythm.
//
// A rule keeps no counter. How far it has got follows from the rows, so ripping those back rewinds
// every rule at once, and a rule that's changed carries on from the last time that it fell due.
import json { Json }
import ./method { Side }
import ./row { Row }
import ./work { Stitches, Work }

pub type RowNumber = Int where 1 <= it <= 9999, "Enter a row from 1 to 9999."
pub type Repeat = Int where 1 <= it <= 999, "Enter a number from 1 to 999."

// A stage is a phrase such as "every 4 rows, 6 times". Without `times`, it goes on to the end.
pub data Stage is Json { gap: Repeat, times: Repeat? }

pub type Delay = Int where 0 <= it <= 999, "Enter a number from 0 to 999."

// A leader is the rule that this one follows. A measurement with no side starts on either.
pub type Start =
  | row(RowNumber)
  | after_first(leader: Int, rows: Delay)
  | after_last(leader: Int, rows: Repeat)
  | measurement(words: Text, side: Side?)

pub Start is Json

pub fn Start.leader(self) -> Int? {
  match self {
    :after_first(leader, _) | :after_last(leader, _) => leader
    :row(_) | :measurement(_, _) => none
  }
}

// `until` is a count to stop at, which takes the place of a number of times.
pub data Rule { name: Text, work: Work, start: Start, stages: List<Stage>, until: Stitches? = none }
  where until is none or (work is :shape(_) and stages.any(stage => stage.times is none))

pub Rule is Json {
  version = 2
  fn upgrade(take old: RuleV1) -> Rule {
    Rule { name: old.name, work: old.work, start: :row(old.first_row), stages: old.stages }
  }
}

// A rule as it was saved when it could only start on a row.
data RuleV1 { name: Text, work: Work, first_row: RowNumber, stages: List<Stage> }
pub RuleV1 is Json

// A turn is a row on which a rule fell due, whether it was then worked or skipped.
pub data Progress { turns: Size = 0, first_row: Int? = none, last_row: Int? = none }

pub fn Progress.with_turn(self, row: Int) -> Progress {
  Progress { turns: @turns + 1, first_row: @first_row else row, last_row: row }
}

// The register is proved to agree with this, which reads every row.
pub fn progress_of(rule_id: Int, rows: [Row]) -> Progress {
  claim result.turns == rows.count(row => is_turn(rule_id, row))
  claim if result.last_row is some(last) {
    1 <= last <= rows.size and is_turn(rule_id, rows[last - 1])
  }

  claim every later in (result.last_row else 0)..rows.size { not is_turn(rule_id, rows[later]) }
  claim (result.first_row is none) == (result.turns == 0)
  claim (result.last_row is none) == (result.turns == 0)
  claim if result.first_row is some(first) {
    1 <= first <= rows.size and is_turn(rule_id, rows[first - 1])
  }

  claim every index, row in rows {
    if is_turn(rule_id, row) { result.first_row is some(first) and first <= index + 1 }
  }

  Progress {
    turns: rows.count(row => row.has(:rule(rule_id))),
    first_row: rows.find_where(row => row.has(:rule(rule_id))).map(index => index + 1),
    last_row: rows.find_last_where(row => row.has(:rule(rule_id))).map(index => index + 1),
  }
}

pub proof fn a_row_adds_at_most_one_turn(rule_id: Int, rows: [Row], index: Size) {
  require index < rows.size

  spec before = progress_of(rule_id, rows[..index])
  spec after = progress_of(rule_id, rows[..index + 1])
  claim if rows[index].has(:rule(rule_id)) {
    after.turns == before.turns + 1
      and after.first_row == (before.first_row else index + 1)
      and after.last_row == index + 1
  } else {
    after == before
  }
}

spec fn is_turn(rule_id: Int, row: Row) -> Bool {
  any entry in row.entries { entry.source is :rule(id) and id == rule_id }
}

spec fn all_end(stages: [Stage]) -> Bool {
  every stage in stages { stage.times is not none }
}

spec fn turns_in(stages: [Stage]) -> Int { stages.sum(stage => Int(stage.times else 0)) }

// After this many turns, the stages before `index` are used up, and that one isn't.
spec fn is_in_stage(stages: [Stage], index: Int, turns: Int) -> Bool {
  0 <= index < stages.size
    and all_end(stages[..index])
    and turns_in(stages[..index]) <= turns
    and if stages[index].times is some(times) { turns < turns_in(stages[..index]) + times }
}

// Returns none for a rule that goes on to the end of the piece.
pub fn Rule.total_turns(self) -> Int? {
  claim if all_end(@stages) { result == turns_in(@stages) } else { result is none }

  if @stages.any(stage => stage.times is none) { return none }
  @stages.sum(stage => Int(stage.times else 0))
}

pub fn Rule.has_end(self) -> Bool {
  @until is not none or @stages.all(stage => stage.times is not none)
}

// Whether a count is the one that the rule goes on until, or is past it.
pub fn Rule.stops_at(self, count: Int) -> Bool {
  until = @until else return false
  if @work.change() > 0 { count >= until } else { count <= until }
}

// Its rows depend on nothing else that happens on the piece.
pub fn Rule.is_fixed(self) -> Bool { @start is :row(_) and @until is none }

// Returns the gap that leads up to the next turn, or none if the rule has had all its turns.
pub fn Rule.gap_after(self, turns: Size) -> Repeat? {
  claim if @total_turns() is some(total) {
    (result is none) == (turns >= total)
  } else {
    result is not none
  }

  claim every index, stage in @stages {
    if is_in_stage(@stages, index, turns) { result == stage.gap }
  }

  claim result is none or any index in 0..@stages.size { is_in_stage(@stages, index, turns) }

  var left = turns
  for stage in @stages {
    times = stage.times else return stage.gap
    if left < times { return stage.gap }
    left -= times
  }

  none
}

// Returns the row of the rule's next turn, which is `current_row` or later. If a change to the rule
// puts that turn on a row that's already knitted, it isn't lost, but moves on by whole gaps.
pub fn Rule.next_row(self, first_row: Int, progress: Progress, current_row: Int) -> Int? {
  claim (result is none) == (@total_turns() is some(total) and progress.turns >= total)
  claim if result is some(row) { row >= current_row and row >= first_row }

  // The first turn is on the first row, and each later one is its stage's gap after the last.
  claim if result is some(row) {
    any index, stage in @stages {
      is_in_stage(@stages, index, progress.turns) and match progress.last_row {
        none => is_next_beat(row, first_row, stage.gap, current_row)
        some(last) => is_next_beat(row, max(last + stage.gap, first_row), stage.gap, current_row)
      }
    }
  }

  claim match @gap_after(progress.turns) {
    none => result is none
    some(gap) => result == beat(
      if progress.last_row is some(last) { max(last + gap, first_row) } else { first_row },
      gap,
      current_row,
    )
  }

  gap = try @gap_after(progress.turns)
  earliest = if progress.last_row is some(last) { max(last + gap, first_row) } else { first_row }
  if earliest >= current_row { return earliest }
  earliest + (current_row - earliest).ceil_div(gap) * gap
}

// The row that `from` moves to by whole gaps, if it's already knitted.
pub spec fn beat(from: Int, gap: Repeat, current_row: Int) -> Int {
  opaque

  claim is_next_beat(result, from, gap, current_row)

  if from >= current_row { from } else { from + (current_row - from).ceil_div(gap) * gap }
}

// Of `from`, `from + gap`, `from + 2 * gap` and so on, `row` is the first that isn't yet knitted.
spec fn is_next_beat(row: Int, from: Int, gap: Repeat, current_row: Int) -> Bool {
  if from >= current_row { return row == from }
  current_row <= row < current_row + gap and (row - from) % gap == 0
}

// Returns up to `limit` rows that its rhythm gives, from that of its next turn on.
pub fn Rule.rows_from(self, next: Int, so_far: Progress, limit: Size) -> List<Int> {
  var rows = List<Int>(), progress = so_far, row = next
  for _ in 0..limit {
    rows.push(row)
    progress = progress.with_turn(row)
    row = @next_row(next, progress, next) else break
  }

  rows
}

// The gap of two keeps a single turn on its side of the fabric, if its row has already gone by.
pub fn once() -> List<Stage> { [Stage { gap: 2, times: 1 }] }
