// A script is what was really worked on a finished piece, row by row, for its partner to repeat.
// It's a copy, so ripping back either piece later leaves the other alone.
import json { Json }
import ./row { Row }
import ./work { Instruction, Shaping, Work }

pub data Script is Json { original: Text, is_mirrored: Bool, rows: List<List<Instruction>> }

// Skipped entries are left out, and those that were added by hand are kept.
pub fn as_worked(rows: [Row]) -> List<List<Instruction>> {
  claim result.size == rows.size
  claim every index, row in rows {
    result[index]
      == row.entries.filter(entry => not entry.is_skipped).map(entry => entry.instruction())
  }

  rows.map(row => row.worked().map(entry => Instruction { name: entry.name, work: entry.work }))
}

// Moves each instruction to the opposite edge of the fabric.
//
// In flat knitting, stitches are bound off at the start of a row. So the mirror image of such a
// bind-off waits for the next row, which starts at the opposite edge.
pub fn mirror(rows: [List<Instruction>], is_flat: Bool) -> List<List<Instruction>> {
  // No shaping is lost or doubled on the way.
  claim result.sum(it => change_of(it)) == rows.sum(it => change_of(it))
  claim is_mirror_of(result, rows, is_flat)

  var mirrored = List<List<Instruction>>(), waiting = List<Instruction>()
  for at, row in rows {
    invariant mirrored.sum(it => change_of(it)) + change_of(waiting)
      == rows[..at].sum(it => change_of(it))
    invariant mirrored.size == at and waiting == carried_to(rows, at, is_flat)
    invariant every index in 0..at { mirrored[index] == mirrored_row(rows, index, is_flat) }

    spec carried = change_of(waiting)
    var instructions = replace(edit waiting, [])
    for position, instruction in row {
      invariant change_of(instructions) + change_of(waiting) == carried + change_of(row[..position])
      invariant waiting == postponed(row[..position], is_flat)
      invariant instructions == carried_to(rows, at, is_flat) + reflected(row[..position], is_flat)

      if is_flat and instruction.work is :shape(Shaping { kind: :bind_off, place: :start, .. }) {
        waiting.push(instruction)
      } else {
        instructions.push(Instruction { ..instruction, work: mirror_image(instruction.work) })
      }
    }

    // No row follows one that binds off all, so nothing can wait there.
    if row.any(instruction => instruction.work == :bind_off_all) {
      instructions = replace(edit waiting, []) + instructions
    }

    mirrored.push(instructions)
  }

  if not waiting.is_empty() { mirrored.push(waiting) }
  mirrored
}

// It has the same rows, and one more only if the last leaves a bind-off waiting.
pub spec fn is_mirror_of(
  mirrored: [List<Instruction>],
  rows: [List<Instruction>],
  is_flat: Bool,
) -> Bool {
  left_over = carried_to(rows, rows.size, is_flat)
  mirrored.size == rows.size + (if left_over.size > 0 { 1 } else { 0 })
    and (if left_over.size > 0 { mirrored[rows.size] == left_over })
    and every index in 0..rows.size { mirrored[index] == mirrored_row(rows, index, is_flat) }
}

// A row has the bind-offs that waited for it, and then the reflections of its own instructions.
pub spec fn mirrored_row(rows: [List<Instruction>], index: Int, is_flat: Bool) -> [Instruction] {
  row = rows.get(index) else return []
  cannot_wait: [Instruction] = if binds_off_all(row) { postponed(row, is_flat) } else { [] }
  cannot_wait + carried_to(rows, index, is_flat) + reflected(row, is_flat)
}

pub spec fn carried_to(rows: [List<Instruction>], index: Int, is_flat: Bool) -> [Instruction] {
  previous = rows.get(index - 1) else return []
  if binds_off_all(previous) { [] } else { postponed(previous, is_flat) }
}

pub spec fn postponed(row: [Instruction], is_flat: Bool) -> [Instruction] {
  row.filter(it => has_to_wait(it.work, is_flat))
}

pub spec fn reflected(row: [Instruction], is_flat: Bool) -> [Instruction] {
  row
    .filter(it => not has_to_wait(it.work, is_flat))
    .map(it => Instruction { name: it.name, work: reflection(it.work) })
}

pub spec fn has_to_wait(work: Work, is_flat: Bool) -> Bool {
  is_flat and work is :shape(shaping) and shaping.kind == :bind_off and shaping.place == :start
}

pub spec fn reflection(work: Work) -> Work {
  match work {
    :shape(shaping) if shaping.place == :start => :shape(Shaping { ..shaping, place: :end })
    :shape(shaping) if shaping.place == :end => :shape(Shaping { ..shaping, place: :start })
    :cable(lean) => :cable(if lean == :left { :right } else { :left })
    else => work
  }
}

pub spec fn binds_off_all(row: [Instruction]) -> Bool { row.any(it => it.work == :bind_off_all) }

pub spec fn change_of(instructions: [Instruction]) -> Int {
  instructions.sum(instruction => instruction.work.change())
}

fn mirror_image(work: Work) -> Work {
  claim result == reflection(work) and result.change() == work.change()

  match work {
    :shape(shaping) => :shape(Shaping { ..shaping, place: shaping.place.opposite() })
    :cable(:left) => :cable(:right)
    :cable(:right) => :cable(:left)
    :reminder | :bind_off_all => work
  }
}
