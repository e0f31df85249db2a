// The register is the record of the rows that have been knitted, and the only source of a piece's
// stitch count.
import json { Json }
import ./row { Entry, Row, ends_piece, work_row }
import ./rule { Progress, a_row_adds_at_most_one_turn, progress_of }
import ./work { Kind, Stitches }

pub type Register {
  pub readonly cast_on: Stitches,
  pub readonly rows: List<Row>,
  progress_by_rule: Map<Int, Progress> = Map(),
}
  // Each row's count follows from the count before it, and is never less than zero.
  claim every i in 0..@rows.size {
    @rows[i].stitches == count_after(@cast_on, @rows, i) + @rows[i].change()
  }
  claim every row in @rows { row.stitches >= 0 }
  claim every row in @rows { row.binds_off_as_told() }

  // A forecast asks for each rule's progress on every row, so that's kept at hand. It isn't saved.
  claim is_progress_of(@rows, @progress_by_rule)

spec fn is_progress_of(rows: [Row], by_rule: Map<Int, Progress>) -> Bool {
  every id: Int {
    by_rule.get(id)
      == if progress_of(id, rows).turns > 0 { some(progress_of(id, rows)) } else { none }
  }
}

// Adds the turns that are on one row.
fn note_turns(edit by_rule: Map<Int, Progress>, rows: [Row], index: Size) {
  proved require index < rows.size and is_progress_of(rows[..index], by_rule)
  claim is_progress_of(rows[..index + 1], by_rule)
  claim never panics

  for at, entry in rows[index].entries {
    invariant every id: Int {
      if rows[index].entries[..at].any(it => it.source == :rule(id)) {
        by_rule.get(id) == progress_of(id, rows[..index + 1])
      } else {
        by_rule.get(id) == (old by_rule).get(id)
      }
    }

    :rule(id) = entry.source else continue
    proof a_row_adds_at_most_one_turn(id, rows, index)
    so_far = by_rule.get(id) else Progress {}
    if so_far.last_row != index + 1 { by_rule[id] = so_far.with_turn(index + 1) }
  }

  prove every id: Int {
    if rows[index].has(:rule(id)) {
      progress_of(id, rows[..index + 1]).turns > 0
    } else {
      progress_of(id, rows[..index + 1]) == progress_of(id, rows[..index])
    }
  }
}

pub fn Register.progress(self, rule_id: Int) -> Progress {
  claim result == progress_of(rule_id, @rows)

  @progress_by_rule.get(rule_id) else Progress {}
}

fn count_after(cast_on: Int, rows: [Row], row_count: Size) -> Int {
  if row_count == 0 { cast_on } else { rows[row_count - 1].stitches }
}

pub fn Register.new(cast_on: Stitches) -> Register { Register { cast_on, rows: [] } }

// Returns the stitches that are on the needle now.
pub fn Register.stitches(self) -> Int {
  claim result == balance(@cast_on, @rows) and result >= 0

  proof adds_up(self, @rows.size)
  count_after(@cast_on, @rows, @rows.size)
}

// Returns the stitches that a row began on.
pub fn Register.stitches_before(self, row_index: Size) -> Int {
  count_after(@cast_on, @rows, row_index)
}

// The cast-on plus increases, less decreases and bind-offs.
spec fn balance(cast_on: Int, rows: [Row]) -> Int {
  cast_on + tally(rows, :increase) - tally(rows, :decrease) - tally(rows, :bind_off)
}

spec fn tally(rows: [Row], kind: Kind) -> Int { rows.sum(row => row.tally(kind)) }

proof fn adds_up(register: Register, row_count: Size) {
  require row_count <= register.rows.size

  spec count = count_after(register.cast_on, register.rows, row_count)
  claim count == balance(register.cast_on, register.rows[..row_count])

  if row_count > 0 { adds_up(register, row_count - 1) }
}

// Returns how many stitches have been increased, decreased or bound off so far.
pub fn Register.total(self, kind: Kind) -> Int {
  claim result == tally(@rows, kind)

  var total = 0
  for row in @rows {
    total += row.entries.sum(entry => entry.stitches_of(kind))
    if kind == :bind_off { total += row.final_bind_off }
  }

  total
}

// Returns false, and adds nothing, if the entries would take more stitches than there are.
pub fn Register.add_row(edit self, entries: [Entry], now: Moment?) -> Bool {
  claim result == (old @stitches() + entries.sum(entry => entry.change()) >= 0)
  claim if result {
    @rows.size == old @rows.size + 1
      and @rows[..old @rows.size] == old @rows
      and @rows[old @rows.size].entries == entries
  } else {
    identical(self, old self)
  }

  claim @cast_on == old @cast_on

  @rows.push(work_row(@stitches(), entries, now) else return false)
  note_turns(edit @progress_by_rule, @rows, @rows.size - 1)
  true
}

pub fn Register.keep_first(edit self, row_count: Size) {
  require row_count <= @rows.size
  claim @rows == (old @rows)[..row_count] and @cast_on == old @cast_on

  @rows.truncate(row_count)
  @progress_by_rule = Map()
  for index in 0..row_count { note_turns(edit @progress_by_rule, @rows, index) }
}

// Every row had stitches to start on. This isn't a claim of the type, since an earlier version
// could save a correction that broke it, and such a piece still has to load.
pub spec fn Register.is_unbroken(self) -> Bool {
  every i in 1..@rows.size { @rows[i - 1].stitches > 0 }
}

// How much the count moves if a row has these entries in place of its own.
pub spec fn Register.shift(self, row_index: Size, entries: [Entry]) -> Int {
  row = @rows.get(row_index) else return 0
  entries.sum(entry => entry.change()) - row.entries.sum(entry => entry.change())
}

// That row and each later one end with stitches on the needle, both before and after the change.
pub spec fn Register.has_room_for(self, row_index: Size, entries: [Entry]) -> Bool {
  not ends_piece(entries) and every i in row_index..@rows.size {
    @rows[i].stitches > 0 and @rows[i].stitches + @shift(row_index, entries) > 0
  }
}

pub spec fn Register.differs_only_on(self, row_index: Size, entries: [List<Entry>]) -> Bool {
  entries.size == @rows.size
    and every i, row in @rows { i == row_index or entries[i] == row.entries }
}

// On this cast-on, each row would have had stitches to start on, and enough for its shaping.
pub spec fn Register.can_start_from(self, cast_on: Int) -> Bool {
  more = cast_on - @cast_on
  every i, row in @rows {
    count_after(@cast_on, @rows, i) + more > 0 and row.stitches + row.final_bind_off + more >= 0
  }
}

// Each row leaves as many more stitches as were cast on, unless "bind off all" takes them.
pub spec fn Register.is_shifted_from(self, before: Register) -> Bool {
  more = @cast_on - before.cast_on
  @rows.size <= before.rows.size and every i, row in @rows {
    row.stitches + row.final_bind_off
      == before.rows[i].stitches + before.rows[i].final_bind_off + more
  }
}

// Where an entry is in the register.
pub data EntryIndex is Json { row_index: Size, position: Size }

// Returns how many stitches an entry added or took away, which is none if it isn't there.
pub fn Register.stitches_worked_at(self, index: EntryIndex) -> Int {
  claim every row_index, row in @rows {
    every position, entry in row.entries {
      if index == (EntryIndex { row_index, position }) {
        result
          == entry.stitches_of(:increase)
            + entry.stitches_of(:decrease)
            + entry.stitches_of(:bind_off)
      }
    }
  }

  entry = @rows.get(index.row_index)?.entries.get(index.position) else return 0
  entry.change().abs()
}

pub fn Register.entries_by_row(self) -> List<List<Entry>> { @rows.map(row => row.entries) }

// A correction would make this row run short, or leave it nothing to start on.
pub data TooFewStitches { row: Int }

// Returns the register with its rows worked again, from this cast-on and with these entries.
pub fn Register.reworked(self, cast_on: Stitches, entries: [List<Entry>]) -> Register {
  require entries.size == @rows.size
  claim if succeeds {
    result.cast_on == cast_on and result.rows.size == @rows.size and every i in 0..@rows.size {
      result.rows[i].entries == entries[i] and result.rows[i].knitted_at == @rows[i].knitted_at
    }
  }

  claim if succeeds and @is_unbroken() { result.is_unbroken() }
  claim every i in 0..@rows.size {
    if cast_on == @cast_on and @differs_only_on(i, entries) and @has_room_for(i, entries[i]) {
      succeeds and result.stitches() == @stitches() + @shift(i, entries[i])
    }
  }

  // If only the cast-on differs, every count moves with it.
  spec is_recast = @is_unbroken() and every i, row in @rows { entries[i] == row.entries }
  claim if is_recast { succeeds == @can_start_from(cast_on) }
  claim if is_recast and succeeds { result.is_shifted_from(self) }

  var corrected = Register(cast_on)
  for index, row in @rows {
    invariant corrected.rows.size == index and corrected.cast_on == cast_on
    invariant if @is_unbroken() { corrected.is_unbroken() }
    invariant if is_recast { corrected.is_shifted_from(self) }
    invariant every i in 0..@rows.size {
      if cast_on == @cast_on and @differs_only_on(i, entries) and @has_room_for(i, entries[i]) {
        count_after(cast_on, corrected.rows, index)
          == count_after(@cast_on, @rows, index)
            + (if index > i { @shift(i, entries[i]) } else { 0 })
      }
    }

    is_emptied = corrected.stitches() == 0 and count_after(@cast_on, @rows, index) > 0
    if is_emptied or not corrected.add_row(entries[index], row.knitted_at) {
      fail TooFewStitches { row: index + 1 }
    }
  }

  corrected
}

pub fn Register.with_cast_on(self, cast_on: Stitches) -> Register {
  @reworked(cast_on, @entries_by_row())
}

pub data SavedRow is Json { entries: List<Entry>, knitted_at: Moment? }
pub data SavedRegister is Json { cast_on: Stitches, rows: List<SavedRow> }

// No count is ever saved. Loading works each row again, so the counts can't disagree with the rows.
pub Register is StandIn {
  fn stand_in(self) -> SavedRegister {
    rows = @rows.map(row => SavedRow { entries: row.entries, knitted_at: row.knitted_at })
    SavedRegister { cast_on: @cast_on, rows }
  }

  fn from_stand_in(take saved: SavedRegister) -> Register? {
    claim every original: Register {
      if is_saved_as(original, saved) { result == original }
    }

    var register = Register(saved.cast_on)
    for at, row in saved.rows {
      invariant every original: Register {
        if is_saved_as(original, saved) { register.rows == original.rows[..at] }
      }

      if not register.add_row(row.entries, row.knitted_at) { return none }
    }

    register
  }
}

// Whatever has been knitted, loading doesn't refuse it, and gives the same rows and counts.
pub fn a_saved_register_loads_unchanged(register: Register) -> Bool {
  claim result

  Register.from_stand_in(register.stand_in()) == register
}

spec fn is_saved_as(register: Register, saved: SavedRegister) -> Bool {
  register.cast_on == saved.cast_on
    and register.rows.size == saved.rows.size
    and every i, row in saved.rows {
      register.rows[i].entries == row.entries and register.rows[i].knitted_at == row.knitted_at
    }
}
