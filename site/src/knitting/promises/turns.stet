// Knitting a row keeps every rule on its course.
import ../links { leader_of, rule_above }
import ../piece { Piece }
import ../rule { Repeat, a_row_adds_at_most_one_turn, beat, progress_of }
import ../timing { is_at_its_count, timing }
import ./starts { a_rule_goes_by_its_leader }

// A turn never slips away as she knits towards it, unless the count ends its rule first. The row
// that it's on uses up just that one.
pub fn knitting_keeps_every_turn(take piece: Piece, id: Int, now: Moment?) -> Bool {
  claim result

  (promised, before, row) = (piece.next_turn(id), piece.progress(id), piece.current_row())
  if not knitting_moves_no_start_or_end(edit piece, id, now) { return true }
  proof a_row_adds_at_most_one_turn(id, piece.register.rows, row - 1)
  if promised == row { return piece.progress(id) == before.with_turn(row) }
  is_ended = piece.rules.get(id) is some(rule) and rule.stops_at(piece.stitches())
  piece.progress(id) == before and (promised is none or is_ended or piece.next_turn(id) == promised)
}

// Once a rule's start is known, knitting doesn't pass it by. Once it's over, it stays over.
pub fn knitting_moves_no_start_or_end(edit piece: Piece, id: Int, now: Moment?) -> Bool {
  claim if result {
    is_one_row_on(old piece, piece) and holds_its_course(old piece, piece, id)
  }

  if not piece.knit(now) { return false }
  proof a_chain_holds_its_course(old piece, piece, id, piece.rules.size)
  true
}

spec fn holds_its_course(before: Piece, after: Piece, id: Int) -> Bool {
  (was, now) = (timing(before, id), timing(after, id))
  (was.first is none or now.first == was.first)
    and (was.last is none or now == was)
    and if was.next is some(row) and row > before.current_row() {
      now.next == row or (after.rules.get(id) is some(rule) and is_at_its_count(after, rule))
    }
}

// What counting a row is proved to do, as far as the rules can tell.
spec fn is_one_row_on(before: Piece, after: Piece) -> Bool {
  done = before.rows_done()
  after.rows_done() == done + 1
    and after.register.rows[..done] == before.register.rows
    and identical(after.rules, before.rules)
    and identical(after.reached, before.reached)
    and after.method == before.method
    and after.departures.added.is_empty()
    and every id: Int { is_recorded(before, after, id) }
}

spec fn is_recorded(before: Piece, after: Piece, id: Int) -> Bool {
  row = after.register.rows.last() else return false
  is_ended = before.rules.get(id)?.until is not none and timing(before, id).last is not none
  row.has(:rule(id)) == (timing(before, id).next == after.rows_done())
    and if is_ended {
      after.stopped.get(id) == (before.stopped.get(id) else after.rows_done())
    } else {
      after.stopped.get(id) == before.stopped.get(id)
    }
}

proof fn a_chain_holds_its_course(before: Piece, after: Piece, id: Int, links: Size) {
  require is_one_row_on(before, after)
  require not before.rules.has(id) or rule_above(before.rules, id, links) is none

  claim holds_its_course(before, after, id)

  if links > 0 and leader_of(before.rules, id) is some(leader) {
    a_chain_holds_its_course(before, after, leader, links - 1)
  }

  a_rule_goes_by_its_leader(before, id)
  a_rule_goes_by_its_leader(after, id)
  prove is_recorded(before, after, id)
  a_row_adds_at_most_one_turn(id, after.register.rows, before.rows_done())
  prove every from: Int {
    every gap: Repeat {
      beat(from, gap, before.current_row()) == before.current_row()
        or beat(from, gap, after.current_row()) == beat(from, gap, before.current_row())
    }
  }
}
