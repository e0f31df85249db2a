// One row as it's written in the register. A row has its own copy of each instruction, so it
// doesn't depend on what the rules say later.
import json { Json }
import ./work { Instruction, Kind, Work }

// Why an entry is on its row. A position tells apart the entries that one row has from that source.
pub type Source = rule(id: Int) | script(position: Int) | by_hand(position: Int) | recount
pub Source is Json

pub data Entry is Json {
  source: Source,
  name: Text,
  work: Work,
  is_skipped: Bool = false,
  is_corrected: Bool = false,
}

pub spec fn Entry.instruction(self) -> Instruction { Instruction { name: @name, work: @work } }

pub fn Entry.change(self) -> Int {
  claim result == @stitches_of(:increase) - @stitches_of(:decrease) - @stitches_of(:bind_off)

  if @is_skipped { 0 } else { @work.change() }
}

pub fn Entry.stitches_of(self, kind: Kind) -> Int {
  // What's skipped counts for nothing, and the rest counts in full, whatever its source.
  claim if @is_skipped { result == 0 } else { result == @work.stitches_of(kind) }

  if @is_skipped { 0 } else { @work.stitches_of(kind) }
}

pub fn Entry.ends_piece(self) -> Bool { @work == :bind_off_all and not @is_skipped }

pub data Row {
  entries: List<Entry>,
  final_bind_off: Int = 0,  // The stitches that "bind off all" took.
  stitches: Int,            // The stitches that are left after the row.
  knitted_at: Moment? = none,
}

pub fn Row.has(self, source: Source) -> Bool { @entries.any(entry => entry.source == source) }

pub fn Row.worked_entries(self) -> List<Entry> { @entries.filter(entry => not entry.is_skipped) }

pub spec fn Row.change(self) -> Int {
  claim result == @tally(:increase) - @tally(:decrease) - @tally(:bind_off)

  @entries.sum(entry => entry.change()) - @final_bind_off
}

// The stitches that the row increases, decreases or binds off.
pub spec fn Row.tally(self, kind: Kind) -> Int {
  @entries.sum(entry => entry.stitches_of(kind))
    + (if kind == :bind_off { @final_bind_off } else { 0 })
}

pub spec fn ends_piece(entries: [Entry]) -> Bool {
  any entry in entries { entry.work == :bind_off_all and not entry.is_skipped }
}

// A "bind off all" that's worked takes every stitch that's left, and nothing else does.
pub spec fn Row.binds_off_as_told(self) -> Bool {
  if ends_piece(@entries) { @stitches == 0 and @final_bind_off >= 0 } else { @final_bind_off == 0 }
}

// Works the entries on `before` stitches. Returns none if they'd take more than there are.
pub fn work_row(before: Int, entries: [Entry], knitted_at: Moment?) -> Row? {
  claim (result is none) == (before + entries.sum(entry => entry.change()) < 0)
  claim if result is some(row) {
    row.entries == entries and row.stitches == before + row.change() and row.stitches >= 0
  }

  claim if result is some(row) { row.binds_off_as_told() and row.knitted_at == knitted_at }

  left = before + entries.sum(entry => entry.change())
  if left < 0 { return none }
  final_bind_off = if entries.any(entry => entry.ends_piece()) { left } else { 0 }
  Row { entries, final_bind_off, stitches: left - final_bind_off, knitted_at }
}
