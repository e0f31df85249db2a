// What mirroring does to the fabric, whichever way its rows are worked.
import ../method { Method }
import ../piece { Piece }
import ../row { Row }
import ../script { Original, binds_off_all, has_to_move, is_mirror_of, reflection }
import ../work { Instruction, Place, Shaping, Work }

pub type Edge = left | right

// A right-side row runs from the fabric's right edge to its left, and a wrong-side row runs back.
pub spec fn edge_of(place: Place, method: Method, row_index: Size) -> Edge? {
  if place != :start and place != :end { return none }
  if (place == :start) == (method.side_of(row_index + 1) == :right) { :right } else { :left }
}

spec fn is_across_from(
  shaping: Shaping,
  index: Size,
  method: Method,
  rows: [List<Instruction>],
  other_index: Size,
) -> Bool {
  other_index < rows.size and any instruction in rows[other_index] {
    instruction.work is :shape(other)
      and other.kind == shaping.kind
      and other.stitches == shaping.stitches
      and match edge_of(shaping.place, method, index) {
        some(:left) => edge_of(other.place, method, other_index) == :right
        some(:right) => edge_of(other.place, method, other_index) == :left
        none => other.place == shaping.place
      }
  }
}

spec fn starts_with_bind_off(row: Row) -> Bool {
  any entry in row.entries {
    not entry.is_skipped and entry.work is :shape(Shaping { kind: :bind_off, place: :start, .. })
  }
}

// These claims don't rely on how script.stet defines a mirror image.
pub fn mirroring_swaps_left_and_right(original: Piece) -> List<List<Instruction>> {
  // Only a bind-off may come a row late, or a row early if that row started with one too. On a row
  // that binds off all, it may have no edge to keep.
  claim every index, row in original.register.rows {
    every entry in row.entries {
      if not entry.is_skipped and entry.work is :shape(shaping) {
        is_across_from(shaping, index, original.method, result, index)
          or (shaping.kind == :bind_off
            and (is_across_from(shaping, index, original.method, result, index + 1)
              or (index > 0
                and starts_with_bind_off(original.register.rows[index - 1])
                and is_across_from(shaping, index, original.method, result, index - 1))
              or row.entries.any(it => it.ends_piece())))
      }
    }
  }

  claim every index, row in original.register.rows {
    every entry in row.entries {
      if not entry.is_skipped and entry.work is :cable(lean) {
        index < result.size
          and any it in result[index] { it.work is :cable(other) and other != lean }
      }
    }
  }

  script = original.partner("Partner", true).script else return []
  spec worked = Original(original.register.rows, original.method != :round)
  prove every index, row in original.register.rows {
    every entry in row.entries {
      if not entry.is_skipped {
        has_image(script.rows, worked, index, entry.work, row.entries.any(it => it.ends_piece()))
      }
    }
  } by {
    prove binds_off_all(worked.rows[index]) == row.entries.any(it => it.ends_piece())
    each_has_an_image(script.rows, worked, index)
    prove worked.rows[index].has(entry.instruction())
  }

  prove every index in 1..original.rows_done() {
    if worked.comes_early(index) { starts_with_bind_off(original.register.rows[index - 1]) }
  } by {
    prove any it in worked.rows[index - 1] { has_to_move(it.work, worked.is_flat) }
  }

  script.rows
}

spec fn has_image(
  mirrored: [List<Instruction>],
  original: Original,
  index: Size,
  work: Work,
  is_last: Bool,
) -> Bool {
  if has_to_move(work, original.is_flat) {
    is_last
      or (index + 1 < mirrored.size and any it in mirrored[index + 1] { it.work == work })
      or (original.comes_early(index)
        and 0 < index <= mirrored.size
        and any it in mirrored[index - 1] { it.work == work })
  } else {
    index < mirrored.size and any it in mirrored[index] { it.work == reflection(work) }
  }
}

proof fn each_has_an_image(mirrored: [List<Instruction>], original: Original, index: Size) {
  require is_mirror_of(mirrored, original) and index < original.rows.size

  claim every it in original.rows[index] {
    has_image(mirrored, original, index, it.work, binds_off_all(original.rows[index]))
  }
}
