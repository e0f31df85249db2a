// A script is what was really worked on a finished piece, row by row, for its partner to repeat.
// It's a copy, so ripping back either piece later leaves the other alone.
import json { Json }
import ./row { Row }
import ./work { Instruction, Shaping, Work }

pub data Script is Json { original: Text, is_mirrored: Bool, rows: List<List<Instruction>> }

// Skipped entries are left out, and those that were added by hand are kept.
pub fn as_worked(rows: [Row]) -> List<List<Instruction>> {
  claim result.size == rows.size
  claim every index, row in rows {
    result[index]
      == row.entries.filter(entry => not entry.is_skipped).map(entry => entry.instruction())
  }

  rows.map(row => row.worked_entries()
    .map(entry => Instruction { name: entry.name, work: entry.work }))
}

// What's to be mirrored. `counts` has the stitches that were left after each row.
pub data Original { rows: List<List<Instruction>>, counts: List<Int>, is_flat: Bool }
  where counts.size == rows.size

pub fn Original.new(rows: [Row], is_flat: Bool) -> Original {
  claim result.is_flat == is_flat and result.rows == as_worked(rows)
  claim every index, row in rows { result.counts[index] == row.stitches }

  Original { rows: as_worked(rows), counts: rows.map(row => row.stitches), is_flat }
}

// Moves each instruction to the opposite edge of the fabric.
//
// In flat knitting, stitches are bound off at the start of a row. So the mirror image of such a
// bind-off waits for the next row, which starts at the opposite edge. The row before does too, and
// that's where the second of a pair goes, so that the two swap.
pub fn mirror(original: Original) -> List<List<Instruction>> {
  // No shaping is lost or doubled on the way.
  claim result.sum(it => change_of(it)) == original.rows.sum(it => change_of(it))
  claim is_mirror_of(result, original)

  early = early_rows(original)
  var mirrored = List<List<Instruction>>(), waiting = List<Instruction>()
  for at, row in original.rows {
    invariant mirrored.sum(it => change_of(it)) + change_of(waiting)
      == original.rows[..at].sum(it => change_of(it)) + change_of(original.advanced_from(at))
    invariant mirrored.size == at and waiting == original.carried_to(at)
    invariant every index in 0..at { mirrored[index] == original.mirrored_row(index) }

    var instructions = replace(edit waiting, [])
    if early.has(at + 1) { instructions += original.opening_bind_offs(at + 1) }
    if not early.has(at) { waiting = original.opening_bind_offs(at) }
    instructions += mirror_images(row, original.is_flat)

    // No row follows one that binds off all, so nothing can wait there.
    if row.any(instruction => instruction.work == :bind_off_all) {
      instructions = replace(edit waiting, []) + instructions
    }

    prove instructions == original.mirrored_row(at) and waiting == original.carried_to(at + 1)
    proof a_mirrored_row_adds_up(original, at)
    mirrored.push(instructions)
  }

  if not waiting.is_empty() { mirrored.push(waiting) }
  mirrored
}

// Returns the index of the second row of each pair that swaps its bind-offs.
fn early_rows(original: Original) -> Set<Int> {
  claim every index: Int { result.has(index) == original.comes_early(index) }

  var early = Set<Int>(), ends_pair = false
  for at in 1..original.rows.size {
    invariant ends_pair == original.ends_pair(at - 1)
    invariant every index: Int {
      early.has(index) == (index < at and original.comes_early(index))
    }

    (first, second) = (original.opening_bind_offs(at - 1), original.opening_bind_offs(at))
    ends_pair = not ends_pair and not first.is_empty() and not second.is_empty()
    left = original.counts[at - 1]
      - first.sum(it => it.work.change())
      + second.sum(it => it.work.change())
    if ends_pair and left > 0 { early.add(at) }
  }

  early
}

fn Original.opening_bind_offs(self, index: Size) -> List<Instruction> {
  claim result == @moved_from(index)

  @rows[index].filter(instruction => changes_row(instruction.work, @is_flat))
}

fn mirror_images(row: [Instruction], is_flat: Bool) -> List<Instruction> {
  claim result == reflected(row, is_flat)

  staying = row.filter(instruction => not changes_row(instruction.work, is_flat))
  staying.map(instruction => Instruction { ..instruction, work: mirror_image(instruction.work) })
}

fn changes_row(work: Work, is_flat: Bool) -> Bool {
  claim result == has_to_move(work, is_flat)

  is_flat and work is :shape(Shaping { kind: :bind_off, place: :start, .. })
}

// It has the same rows, and one more only if the last leaves a bind-off waiting.
pub spec fn is_mirror_of(mirrored: [List<Instruction>], original: Original) -> Bool {
  size = original.rows.size
  left_over = original.carried_to(size)
  mirrored.size == size + (if left_over.size > 0 { 1 } else { 0 })
    and (if left_over.size > 0 { mirrored[size] == left_over })
    and every index in 0..size { mirrored[index] == original.mirrored_row(index) }
}

// A row has the bind-offs that moved to it, and then the reflections of its own instructions.
pub spec fn Original.mirrored_row(self, index: Int) -> [Instruction] {
  row = @rows.get(index) else return []
  cannot_wait: [Instruction] = if binds_off_all(row) { @postponed_from(index) } else { [] }
  cannot_wait + @carried_to(index) + @advanced_from(index + 1) + reflected(row, @is_flat)
}

pub spec fn Original.carried_to(self, index: Int) -> [Instruction] {
  previous = @rows.get(index - 1) else return []
  if binds_off_all(previous) { [] } else { @postponed_from(index - 1) }
}

pub spec fn Original.postponed_from(self, index: Int) -> [Instruction] {
  if @comes_early(index) { [] } else { @moved_from(index) }
}

pub spec fn Original.advanced_from(self, index: Int) -> [Instruction] {
  if @comes_early(index) { @moved_from(index) } else { [] }
}

// A pair swaps if its first row would still end with stitches on the needle.
pub spec fn Original.comes_early(self, index: Int) -> Bool {
  count = @counts.get(index - 1) else return false
  @ends_pair(index)
    and count - change_of(@moved_from(index - 1)) + change_of(@moved_from(index)) > 0
}

// Rows are paired from the earliest on, whether or not the pair can then swap.
pub spec fn Original.ends_pair(self, index: Int) -> Bool {
  index > 0
    and @moved_from(index - 1).size > 0
    and @moved_from(index).size > 0
    and not @ends_pair(index - 1)
}

pub spec fn Original.moved_from(self, index: Int) -> [Instruction] {
  row = @rows.get(index) else return []
  row.filter(it => has_to_move(it.work, @is_flat))
}

pub spec fn reflected(row: [Instruction], is_flat: Bool) -> [Instruction] {
  row
    .filter(it => not has_to_move(it.work, is_flat))
    .map(it => Instruction { name: it.name, work: reflection(it.work) })
}

pub spec fn has_to_move(work: Work, is_flat: Bool) -> Bool {
  is_flat and work is :shape(shaping) and shaping.kind == :bind_off and shaping.place == :start
}

pub spec fn reflection(work: Work) -> Work {
  match work {
    :shape(shaping) if shaping.place == :start => :shape(Shaping { ..shaping, place: :end })
    :shape(shaping) if shaping.place == :end => :shape(Shaping { ..shaping, place: :start })
    :cable(lean) => :cable(if lean == :left { :right } else { :left })
    else => work
  }
}

pub spec fn binds_off_all(row: [Instruction]) -> Bool { row.any(it => it.work == :bind_off_all) }

pub spec fn change_of(instructions: [Instruction]) -> Int {
  instructions.sum(instruction => instruction.work.change())
}

fn mirror_image(work: Work) -> Work {
  claim result == reflection(work) and result.change() == work.change()

  match work {
    :shape(shaping) => :shape(Shaping { ..shaping, place: shaping.place.opposite() })
    :cable(:left) => :cable(:right)
    :cable(:right) => :cable(:left)
    :reminder | :bind_off_all => work
  }
}

pub proof fn only_bind_offs_move(original: Original, index: Int) {
  spec moved = original.moved_from(index)
  claim change_of(moved) <= -moved.size and not binds_off_all(moved)
}

proof fn a_row_is_moved_or_reflected(original: Original, index: Size) {
  require index < original.rows.size

  spec row = original.rows[index]
  claim change_of(original.moved_from(index)) + change_of(reflected(row, original.is_flat))
    == change_of(row)
  claim binds_off_all(reflected(row, original.is_flat)) == binds_off_all(row)

  spec staying = row.filter(it => not has_to_move(it.work, original.is_flat))
  prove change_of(reflected(row, original.is_flat)) == change_of(staying)
}

pub proof fn a_mirrored_row_adds_up(original: Original, index: Size) {
  require index < original.rows.size

  spec mirrored = original.mirrored_row(index)
  claim change_of(mirrored)
      + change_of(original.carried_to(index + 1))
      + change_of(original.advanced_from(index))
    == change_of(original.rows[index])
      + change_of(original.carried_to(index))
      + change_of(original.advanced_from(index + 1))
  claim binds_off_all(mirrored) == binds_off_all(original.rows[index])

  only_bind_offs_move(original, index - 1)
  only_bind_offs_move(original, index)
  only_bind_offs_move(original, index + 1)
  a_row_is_moved_or_reflected(original, index)
}
