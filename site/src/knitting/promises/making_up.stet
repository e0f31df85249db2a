// Making up a miss puts her back where the pattern had her.
import ../count_check/finding { Finding }
import ../count_check/recording { record_mistakes }
import ../count_check/search { explain }
import ../piece { Piece }
import ../row { Source, ends_piece }
import ../timing { count_once_made_up, timing }
import ../work { Stitches }
import ./corrections { no_rule_moves }
import ./mirroring { edge_of }

pub proof fn a_miss_is_made_up_at_its_own_edge(piece: Piece, finding: Finding) {
  spec missed = if finding.mistake is :one_end_missed(place) {
    place
  } else {
    finding.suspect.shaping.place
  }

  claim if finding.remedy(piece) is some(remedy) {
    edge_of(remedy.place, piece.method, piece.rows_done())
      == edge_of(missed, piece.method, finding.suspect.index.row_index)
  }
}

// Every rule stands as it did before the check, even one that goes on until a count, and the row
// ends on the count that it showed.
pub fn making_up_a_miss_changes_no_plan(edit piece: Piece, counted: Stitches, picked: Size) {
  // The page removes an addition, and never skips one.
  proved require piece.skips_no_addition()

  claim every id: Int { timing(piece, id) == timing(old piece, id) }
  claim piece.planned_row()?.stitches == (old piece).planned_row()?.stitches

  explanations = explain(piece, counted)
  findings = explanations.get(picked) else return
  if findings.any(finding => finding.remedy(piece) is none) { return }
  record_mistakes(edit piece, findings, true)
  prove count_once_made_up(piece) == count_once_made_up(old piece)
  prove every id: Int { timing(piece, id) == timing(old piece, id) } by {
    no_rule_moves(old piece, piece, id)
  }

  proof the_row_ends_alike(old piece, piece)
}

// She has only added shaping, and it's worth just what her count has moved by.
proof fn the_row_ends_alike(before: Piece, after: Piece) {
  require identical(after.rules, before.rules) and after.script == before.script
  require after.rows_done() == before.rows_done()
  require every id: Int { timing(after, id) == timing(before, id) }
  require before.skips_no_addition() and after.departures.skipped == before.departures.skipped
  require after.departures.added.any(it => it.work == :bind_off_all)
    == before.departures.added.any(it => it.work == :bind_off_all)
  require after.stitches() + after.change_added() == before.stitches() + before.change_added()

  claim after.planned_row()?.stitches == before.planned_row()?.stitches

  prove every id: Int { after.asked_by(:rule(id)) == before.asked_by(:rule(id)) }
  prove every at: Int { after.asked_by(:script(at)) == before.asked_by(:script(at)) }
  prove after.change_asked() == before.change_asked()

  what_ends_the_piece(before)
  what_ends_the_piece(after)
}

spec fn is_told_to_bind_off_all(piece: Piece, source: Source) -> Bool {
  piece.asked_by(source)?.work == :bind_off_all and not piece.departures.skipped.has(source)
}

proof fn what_ends_the_piece(piece: Piece) {
  require piece.skips_no_addition()

  claim ends_piece(piece.due())
    == ((any at: Int { is_told_to_bind_off_all(piece, :script(at)) })
      or (any id: Int { is_told_to_bind_off_all(piece, :rule(id)) })
      or piece.departures.added.any(it => it.work == :bind_off_all))

  prove every at: Int {
    if is_told_to_bind_off_all(piece, :script(at)) { piece.due()[at].ends_piece() }
  }
}
