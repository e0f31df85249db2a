// A script is what was really worked on a finished piece, row by row, for its partner to repeat.
// It's a copy, so ripping back either piece later leaves the other alone.
import json { Json }
import ./row { Row }
import ./work { Instruction, Shaping, Work }

pub data Script is Json { original: Text, is_mirrored: Bool, rows: List<List<Instruction>> }

// Skipped entries are left out, and those that were added by hand are kept.
pub fn as_worked(rows: [Row]) -> List<List<Instruction>> {
  rows.map(row => row.worked().map(entry => Instruction { name: entry.name, work: entry.work }))
}

// Moves each instruction to the opposite edge of the fabric.
//
// In flat knitting, stitches are bound off at the start of a row. So the mirror image of such a
// bind-off waits for the next row, which starts at the opposite edge.
pub fn mirror(rows: [List<Instruction>], is_flat: Bool) -> List<List<Instruction>> {
  // No shaping is lost or doubled on the way.
  claim result.sum(change_of) == rows.sum(change_of)

  var mirrored = List<List<Instruction>>(), waiting = List<Instruction>()
  for at, row in rows {
    invariant mirrored.sum(change_of) + change_of(waiting) == rows[..at].sum(change_of)

    spec carried = change_of(waiting)
    var instructions = replace(edit waiting, [])
    for position, instruction in row {
      invariant change_of(instructions) + change_of(waiting) == carried + change_of(row[..position])

      if is_flat and instruction.work is :shape(Shaping { kind: :bind_off, place: :start, .. }) {
        waiting.push(instruction)
      } else {
        instructions.push(Instruction { ..instruction, work: mirror_image(instruction.work) })
      }
    }

    // No row follows one that binds off all, so nothing can wait there.
    if row.any(instruction => instruction.work == :bind_off_all) {
      instructions = replace(edit waiting, []) + instructions
    }

    mirrored.push(instructions)
  }

  if not waiting.is_empty() { mirrored.push(waiting) }
  mirrored
}

spec fn change_of(instructions: List<Instruction>) -> Int {
  instructions.sum(instruction => instruction.work.change())
}

fn mirror_image(work: Work) -> Work {
  claim result.change() == work.change()

  match work {
    :shape(shaping) => :shape(Shaping { ..shaping, place: shaping.place.opposite() })
    :cable(:left) => :cable(:right)
    :cable(:right) => :cable(:left)
    :reminder | :bind_off_all => work
  }
}
