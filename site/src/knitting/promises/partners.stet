// The second sleeve matches the first.
import ../piece { Departures, Piece }
import ../register { Register }
import ../row { Entry, Row, ends_piece }
import ../script { Original, a_mirrored_row_adds_up, binds_off_all, change_of, only_bind_offs_move }
import ../work { Instruction }

// She has added no rule to it, and has skipped and added nothing on this row.
spec fn is_left_to_its_script(partner: Piece) -> Bool {
  partner.rules.size == 0 and partner.departures == Departures {}
}

spec fn worked_on(row: Row) -> [Instruction] {
  row.entries.filter(entry => not entry.is_skipped).map(entry => entry.instruction())
}

spec fn count_before(register: Register, index: Int) -> Int {
  if register.rows.get(index - 1) is some(row) { row.stitches } else { register.cast_on }
}

// Every row can be counted, has the same instructions and ends on the same count as the original's.
pub fn a_partner_matches_row_for_row(original: Piece, name: Str, now: Moment?) -> Piece {
  proved require original.rows_done() > 0 and original.register.is_unbroken()

  claim result.is_finished() and result.rows_done() == original.rows_done()
  claim repeats(result.register, original.register)

  var partner = original.partner(name, false)
  for index in 0..original.rows_done() {
    invariant partner.rows_done() == index and is_left_to_its_script(partner)
    invariant repeats(partner.register, original.register)
    invariant partner.stitches() == count_before(original.register, index)
    invariant partner.is_finished() == (index == original.rows_done())

    proof the_script_gives_the_same_count(original.register, index)
    prove partner.scripted() == worked_on(original.register.rows[index])
    _ = a_partner_works_what_its_script_says(edit partner, now)
  }

  partner
}

spec fn repeats(partner: Register, original: Register) -> Bool {
  partner.rows.size <= original.rows.size and every index, row in partner.rows {
    worked_on(row) == worked_on(original.rows[index])
      and row.stitches == original.rows[index].stitches
  }
}

pub fn a_partner_works_what_its_script_says(edit partner: Piece, now: Moment?) -> Bool {
  proved require is_left_to_its_script(partner)

  spec asked = (old partner).scripted()
  spec done = (old partner).rows_done()
  spec left = (old partner).stitches() + change_of(asked)
  claim result == (not (old partner).is_finished() and left >= 0)
  claim is_left_to_its_script(partner) and partner.script == (old partner).script
  claim if result {
    partner.rows_done() == done + 1
      and partner.register.rows[..done] == (old partner).register.rows
      and worked_on(partner.register.rows[done]) == asked
      and partner.stitches() == (if binds_off_all(asked) { 0 } else { left })
      and partner.is_finished()
        == (partner.stitches() == 0 or partner.script?.rows.size == done + 1)
  }

  due = partner.due()
  prove due.size == asked.size
  prove every at in 0..due.size {
    due[at].instruction() == asked[at] and not due[at].is_skipped
  }

  prove due.filter(entry => not entry.is_skipped) == due
  prove due.map(entry => entry.instruction()) == asked
  proof skips_count_for_nothing(due, asked)
  partner.knit(now)
}

proof fn skips_count_for_nothing(entries: [Entry], worked: [Instruction]) {
  require worked == entries.filter(entry => not entry.is_skipped).map(entry => entry.instruction())

  claim change_of(worked) == entries.sum(entry => entry.change())
  claim binds_off_all(worked) == ends_piece(entries)
}

proof fn the_script_gives_the_same_count(register: Register, index: Size) {
  require index < register.rows.size

  spec worked = worked_on(register.rows[index])
  spec left = count_before(register, index) + change_of(worked)
  claim left >= 0 and register.rows[index].stitches == if binds_off_all(worked) { 0 } else { left }

  skips_count_for_nothing(register.rows[index].entries, worked)
}

// Every row of the mirrored script can be counted and is worked as written, so no bind-off that
// waits is cut off by the end of the piece.
pub fn a_mirrored_partner_works_its_whole_script(
  original: Piece,
  name: Str,
  now: Moment?,
) -> Piece {
  proved require original.rows_done() > 0 and original.register.is_unbroken()

  claim result.is_finished() and result.stitches() == original.stitches()
  claim result.script is some(script)
    and result.rows_done() == script.rows.size
    and follows(result.register, script.rows)

  var partner = original.partner(name, true)
  script = copy partner.script else return partner
  worked = Original(original.register.rows, original.method != :round)
  for index in 0..worked.rows.size {
    invariant partner.rows_done() == index
      and is_left_to_its_script(partner)
      and partner.script == script
    invariant follows(partner.register, script.rows)
    invariant partner.stitches()
      == count_before(original.register, index)
        - change_of(worked.carried_to(index))
        + change_of(worked.advanced_from(index))
    invariant partner.is_finished() == (index == script.rows.size)

    proof the_script_gives_the_same_count(original.register, index)
    proof a_mirrored_row_adds_up(worked, index)
    proof only_bind_offs_move(worked, index - 1)
    proof only_bind_offs_move(worked, index)
    prove worked.counts[index] == original.register.rows[index].stitches
    prove if worked.comes_early(index + 1) {
      not worked.comes_early(index) and index + 1 < worked.rows.size
    }

    prove worked.rows[index] == worked_on(original.register.rows[index])
    prove partner.scripted() == worked.mirrored_row(index)
    is_counted = a_partner_works_what_its_script_says(edit partner, now)
    prove is_counted
  }

  proof only_bind_offs_move(worked, worked.rows.size - 1)
  if not partner.is_finished() {
    prove partner.scripted() == worked.carried_to(worked.rows.size)
    _ = a_partner_works_what_its_script_says(edit partner, now)
  }

  partner
}

spec fn follows(partner: Register, script: [List<Instruction>]) -> Bool {
  partner.rows.size <= script.size
    and every index, row in partner.rows { worked_on(row) == script[index] }
}
