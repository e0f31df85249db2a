// A rule starts when what it waits for has happened, and not before.
import ../links { can_start, leader_of, rule_above }
import ../piece { Piece }
import ../timing { Timing, is_at_its_count, row_of, timing, timing_given, timing_within }

spec fn leaders_timing(piece: Piece, id: Int) -> Timing {
  if leader_of(piece.rules, id) is some(leader) { timing(piece, leader) } else { Timing {} }
}

// However long its chain is.
pub proof fn a_rule_goes_by_its_leader(piece: Piece, id: Int) {
  claim timing(piece, id) == timing_given(piece, id, leaders_timing(piece, id))

  if leader_of(piece.rules, id) is some(leader) {
    // There's no circle, so its chain has fewer links than there are rules.
    prove can_start(piece.rules, id)
    a_spare_link_changes_nothing(piece, leader, piece.rules.size - 1)
  }
}

proof fn a_spare_link_changes_nothing(piece: Piece, id: Int, links: Size) {
  require links < piece.rules.size and rule_above(piece.rules, id, links) is none

  claim timing_within(piece, id, links + 1) == timing_within(piece, id, links)

  if leader_of(piece.rules, id) is some(leader) {
    a_spare_link_changes_nothing(piece, leader, links - 1)
  }
}

// The rule has a turn on that row, which is knitted or is the current one.
spec fn has_turn_on(piece: Piece, id: Int, row: Int) -> Bool {
  if row == piece.current_row() { return timing(piece, id).next == row }
  piece.register.rows.get(row - 1) is some(knitted) and knitted.has(:rule(id))
}

spec fn is_over_with_no_turn(piece: Piece, id: Int) -> Bool {
  timing(piece, id).last is not none and every row in piece.register.rows { not row.has(:rule(id)) }
}

pub proof fn no_rule_starts_early(piece: Piece, id: Int) {
  require piece.rules.has(id) and piece.progress(id).turns == 0
  require piece.next_turn(id) == piece.current_row()

  spec now = piece.current_row()
  claim match piece.rules[id].start {
    :row(row) => row <= now
    :measurement(words, _) => piece.reached.get(words) is some(row) and row <= now
    :after_first(leader, rows) => timing(piece, leader).first is some(first)
      and first + rows <= now
      and (has_turn_on(piece, leader, first) or is_over_with_no_turn(piece, leader))
    :after_last(leader, rows) => timing(piece, leader).last is some(last)
      and last + rows <= now
      and timing(piece, leader).next is none
      and every later in last + 1..=now { not has_turn_on(piece, leader, later) }
  }

  a_rule_goes_by_its_leader(piece, id)
  if leader_of(piece.rules, id) is some(leader) { a_rule_goes_by_its_leader(piece, leader) }
}

// Unless that row is knitted, a rule starts on just the one that it asks for.
pub proof fn no_rule_starts_late(piece: Piece, id: Int) {
  require piece.rules.has(id) and piece.progress(id).turns == 0 and not piece.stopped.has(id)

  claim if row_of(piece, piece.rules[id].start, leaders_timing(piece, id)) is some(asked) {
    piece.standing(id).first_turn() is some(first)
      and (first == asked or asked < piece.current_row())
  }

  a_rule_goes_by_its_leader(piece, id)
}

pub proof fn no_rule_goes_on_past_its_count(piece: Piece, id: Int) {
  require piece.rules.has(id) and piece.next_turn(id) == piece.current_row()

  claim not piece.stopped.has(id) and not is_at_its_count(piece, piece.rules[id])
}
