// What a rule would do if she saved it as it stands in the form.
import ../knitting/forecast { as_planned, coming_rows }
import ../knitting/piece { Piece }
import ../knitting/rule { Rule }
import ../knitting/standing { row_asked_for }
import ../words

const rows_spelled_out = 16

// The piece already has the rule.
pub view RulePreview(piece: Piece, id: Int) {
  rule = piece.rules.get(id) else return
  planned = if rule.is_fixed() { piece } else { as_planned(piece) }
  rows = coming_rows(piece, planned, id, rows_spelled_out + 1)
  progress = piece.progress(id)

  if rows.is_empty() {
    <p>{why_no_rows(piece, planned, id, rule)}</p>
  } else {
    <p>"It will fall on {spell_out(rows)}{sides(piece, rows)}."</p>
  }
  if progress.last_row is some(last) {
    <small>
      "It has had {progress.turns.with_noun("turn", "turns")}, the last on row {last}. Rows that you've knitted stay as they are."
    </small>
  } else if row_asked_for(planned, rule.start) is some(row)
      and rows.first() is some(first)
      and row < first {
    <small>
      if row < piece.current_row() {
        "Row {row} is already knitted and stays as it is, so the rule starts later."
      } else {
        "Row {row} will be knitted before the rule that it follows is over, so it starts later."
      }
    </small>
  }
}

fn why_no_rows(piece: Piece, planned: Piece, id: Int, rule: Rule) -> Text {
  if piece.standing(id) is :over(_, _) {
    "It has had all its turns, and won't fall due again."
  } else if planned.is_finished() {
    "The piece ends with row {planned.rows_done()}, before it would fall due."
  } else {
    "It waits for {words.landmark(piece.rules, rule.start)}, which the forecast doesn't reach."
  }
}

fn spell_out(rows: [Int]) -> Text {
  if rows.size <= rows_spelled_out { return words.row_list(rows) }
  "rows {rows[..rows_spelled_out].map(row => "{row}").join(", ")} and so on"
}

fn sides(piece: Piece, rows: [Int]) -> Text {
  side = piece.method.side_of(rows[0])
  if piece.method == :round { return "" }
  if rows.all(row => piece.method.side_of(row) == side) {
    ", on the {side.name} side"
  } else {
    ", on both sides"
  }
}
