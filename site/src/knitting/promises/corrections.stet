// Correcting a knitted row or the cast-on changes the count, and leaves each rule's rhythm alone.
import ../count_check/finding { Finding }
import ../count_check/recording { record_mistakes }
import ../links { rule_above }
import ../piece { Piece }
import ../row { Row }
import ../rule { progress_of }
import ../timing { alike_pieces_time_alike, count_once_made_up, timing }
import ../work { Stitches }

// It may add or save turns only if the rule, or one that it follows, goes on until a count.
pub fn a_correction_moves_no_rule(edit piece: Piece, findings: [Finding], makes_up: Bool, id: Int) {
  claim piece.progress(id) == old piece.progress(id)
  claim piece.next_turn(id) == old piece.next_turn(id) or hangs_on_the_count(old piece, id)

  record_mistakes(edit piece, findings, makes_up)
  proof no_rule_moves(old piece, piece, id)
}

// A new cast-on is a correction like any other.
pub fn a_new_cast_on_moves_no_rule(edit piece: Piece, name: Str, cast_on: Stitches, id: Int) {
  claim piece.progress(id) == old piece.progress(id)
  claim piece.next_turn(id) == old piece.next_turn(id) or hangs_on_the_count(old piece, id)
  claim if (old piece).stopped.has(id) { piece.next_turn(id) is none }

  piece.change_particulars(name, piece.method, cast_on)
  proof no_rule_moves(old piece, piece, id)
}

spec fn hangs_on_the_count(piece: Piece, id: Int) -> Bool {
  any up in 0..=piece.rules.size {
    rule_above(piece.rules, id, up) is some(above) and piece.rules.get(above)?.until is not none
  }
}

// If every turn stays on its row, a rule can only be moved by a count that it hangs on.
internal proof fn no_rule_moves(before: Piece, after: Piece, id: Int) {
  require have_same_turns(before.register.rows, after.register.rows)
  require identical(after.rules, before.rules) and after.method == before.method
  require identical(after.reached, before.reached) and identical(after.stopped, before.stopped)

  spec is_unaffected =
    count_once_made_up(after) == count_once_made_up(before) or not hangs_on_the_count(before, id)
  claim progress_of(id, after.register.rows) == progress_of(id, before.register.rows)
  claim if is_unaffected { timing(after, id) == timing(before, id) }

  prove every other: Int {
    progress_of(other, after.register.rows) == progress_of(other, before.register.rows)
  } by {
    same_turns_same_progress(other, before.register.rows, after.register.rows)
  }

  if is_unaffected {
    alike_pieces_time_alike(before, after, id, before.rules.size)
  }
}

spec fn have_same_turns(before: [Row], after: [Row]) -> Bool {
  after.size == before.size and every index, row in after {
    every id: Int { row.has(:rule(id)) == before[index].has(:rule(id)) }
  }
}

proof fn same_turns_same_progress(id: Int, before: [Row], after: [Row]) {
  require have_same_turns(before, after)

  claim progress_of(id, after) == progress_of(id, before)
}
