// What mirroring does to the fabric, whichever way its rows are worked.
import ../piece { Method, Piece }
import ../script { as_worked, binds_off_all, has_to_wait, is_mirror_of, reflection }
import ../work { Instruction, Place, Shaping, Work }

pub type Edge = left | right

// A right-side row runs from the fabric's right edge to its left, and a wrong-side row runs back.
pub spec fn edge_of(place: Place, method: Method, row_index: Size) -> Edge? {
  if place != :start and place != :end { return none }
  if (place == :start) == (method.side_of(row_index + 1) == :right) { :right } else { :left }
}

spec fn is_across_from(
  shaping: Shaping,
  index: Size,
  method: Method,
  rows: [List<Instruction>],
  other_index: Size,
) -> Bool {
  other_index < rows.size and any instruction in rows[other_index] {
    instruction.work is :shape(other)
      and other.kind == shaping.kind
      and other.stitches == shaping.stitches
      and match edge_of(shaping.place, method, index) {
        some(:left) => edge_of(other.place, method, other_index) == :right
        some(:right) => edge_of(other.place, method, other_index) == :left
        none => other.place == shaping.place
      }
  }
}

// These claims don't rely on how script.stet defines a mirror image.
pub fn mirroring_swaps_left_and_right(original: Piece) -> List<List<Instruction>> {
  // Only a bind-off may come a row late. On a row that binds off all, it has no edge to keep.
  claim every index, row in original.register.rows {
    every entry in row.entries {
      if not entry.is_skipped and entry.work is :shape(shaping) {
        is_across_from(shaping, index, original.method, result, index)
          or (shaping.kind == :bind_off
            and (is_across_from(shaping, index, original.method, result, index + 1)
              or row.entries.any(it => it.ends_piece())))
      }
    }
  }

  claim every index, row in original.register.rows {
    every entry in row.entries {
      if not entry.is_skipped and entry.work is :cable(lean) {
        index < result.size
          and any it in result[index] { it.work is :cable(other) and other != lean }
      }
    }
  }

  script = original.partner("Partner", true).script else return []
  spec worked = as_worked(original.register.rows)
  spec is_flat = original.method != :round
  prove every index, row in original.register.rows {
    every entry in row.entries {
      if not entry.is_skipped {
        has_image(script.rows, index, entry.work, is_flat, row.entries.any(it => it.ends_piece()))
      }
    }
  } by {
    prove binds_off_all(worked[index]) == row.entries.any(it => it.ends_piece())
    each_has_an_image(script.rows, worked, is_flat, index)
    prove worked[index].has(entry.instruction())
  }

  script.rows
}

spec fn has_image(
  mirrored: [List<Instruction>],
  index: Size,
  work: Work,
  is_flat: Bool,
  is_last: Bool,
) -> Bool {
  if has_to_wait(work, is_flat) {
    is_last or (index + 1 < mirrored.size and any it in mirrored[index + 1] { it.work == work })
  } else {
    index < mirrored.size and any it in mirrored[index] { it.work == reflection(work) }
  }
}

proof fn each_has_an_image(
  mirrored: [List<Instruction>],
  rows: [List<Instruction>],
  is_flat: Bool,
  index: Size,
) {
  require is_mirror_of(mirrored, rows, is_flat) and index < rows.size

  claim every it in rows[index] {
    has_image(mirrored, index, it.work, is_flat, binds_off_all(rows[index]))
  }
}
