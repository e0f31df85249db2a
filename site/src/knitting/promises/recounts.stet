// What becomes of a piece when she checks her count and picks one of the explanations, or corrects
// its cast-on.
import ../count_check/finding { Finding }
import ../count_check/recording { record_mistakes }
import ../count_check/search { explain, may_have_tapped_too_soon }
import ../links { rule_above }
import ../piece { Piece }
import ../row { Row }
import ../rule { progress_of }
import ../timing { alike_pieces_time_alike }
import ../work { Stitches }
import ./mirroring { edge_of }

pub fn she_ends_on_the_number_that_she_counted(
  take piece: Piece,
  counted: Stitches,
  picked: Size,
  makes_up: Bool,
) -> Bool {
  claim result

  explanations = explain(piece, counted)
  findings = explanations.get(picked) else return true
  record_mistakes(edit piece, findings, makes_up)
  piece.stitches() == counted
}

// She's asked if her needle is still as it was before a tap that changed the count, and only then.
// Ripping out that row brings the register back to her needle.
pub fn a_tap_that_came_too_soon_is_noticed(
  take piece: Piece,
  counted: Stitches,
  now: Moment?,
) -> Bool {
  claim result

  (before, done) = (piece.stitches(), piece.rows_done())
  if not piece.knit(now) { return true }
  may_have_tapped_too_soon(piece, counted) == (counted == before and piece.stitches() != before)
    and piece.ripped_to(done).stitches() == before
}

spec fn hangs_on_the_count(piece: Piece, id: Int) -> Bool {
  any up in 0..=piece.rules.size {
    rule_above(piece.rules, id, up) is some(above) and piece.rules.get(above)?.until is not none
  }
}

// It may add or save turns only if the rule, or one that it follows, goes on until a count.
pub fn a_correction_moves_no_rule(edit piece: Piece, findings: [Finding], makes_up: Bool, id: Int) {
  claim piece.progress(id) == old piece.progress(id)
  claim piece.next_turn(id) == old piece.next_turn(id) or hangs_on_the_count(old piece, id)

  record_mistakes(edit piece, findings, makes_up)
  prove every other: Int {
    progress_of(other, piece.register.rows) == progress_of(other, (old piece).register.rows)
  } by {
    same_sources_same_progress(other, (old piece).register.rows, piece.register.rows)
  }

  proof if not hangs_on_the_count(old piece, id) {
    alike_pieces_time_alike(old piece, piece, id, piece.rules.size)
  }
}

// A new cast-on is a correction like any other.
pub fn a_new_cast_on_moves_no_rule(edit piece: Piece, name: Str, cast_on: Stitches, id: Int) {
  claim piece.progress(id) == old piece.progress(id)
  claim piece.next_turn(id) == old piece.next_turn(id) or hangs_on_the_count(old piece, id)
  claim if (old piece).stopped.has(id) { piece.next_turn(id) is none }

  piece.change_particulars(name, piece.method, cast_on)
  prove every other: Int {
    progress_of(other, piece.register.rows) == progress_of(other, (old piece).register.rows)
  } by {
    same_sources_same_progress(other, (old piece).register.rows, piece.register.rows)
  }

  proof if not hangs_on_the_count(old piece, id) {
    alike_pieces_time_alike(old piece, piece, id, piece.rules.size)
  }
}

pub proof fn same_sources_same_progress(id: Int, before: [Row], after: [Row]) {
  require after.size == before.size
  require every index, row in after { row.has(:rule(id)) == before[index].has(:rule(id)) }

  claim progress_of(id, after) == progress_of(id, before)
}

pub proof fn a_miss_is_made_up_at_its_own_edge(piece: Piece, finding: Finding) {
  spec missed = if finding.mistake is :one_end_missed(place) {
    place
  } else {
    finding.suspect.shaping.place
  }

  claim if finding.remedy(piece) is some(remedy) {
    edge_of(remedy.place, piece.method, piece.rows_done())
      == edge_of(missed, piece.method, finding.suspect.index.row_index)
  }
}
