// What a rule would do if she saved it as it stands in the form.
import ../knitting/forecast { as_planned, coming_rows, final_count }
import ../knitting/piece { Piece }
import ../knitting/rule { Rule, Start }
import ../knitting/standing { measurement_awaited_by, row_asked_for }
import ../words

const rows_spelled_out = 16

// The piece already has the rule.
pub view RulePreview(piece: Piece, id: Int) {
  rule = piece.rules.get(id) else return
  planned = if rule.is_fixed() { piece } else { as_planned(piece) }
  rows = coming_rows(piece, planned, id, rows_spelled_out + 1)
  progress = piece.progress(id)

  if rows.is_empty() {
    <p>{why_no_rows(piece, planned, id, rule)}</p>
  } else {
    <p>"It will fall on {spell_out(rows)}{sides(piece, rows)}."</p>
  }
  if rule.until is some(until) and measurement_awaited_by(piece, id) is none {
    <Ending piece={piece} planned={planned} id={id} until={until}/>
  }
  if progress.last_row is some(last) {
    <small>
      "It has had {progress.turns.with_noun("turn", "turns")}, the last on row {last}. Rows that you've knitted stay as they are."
    </small>
  } else if rows.first() is some(first) {
    <StartNotes piece={piece} planned={planned} start={rule.start} first_turn={first}/>
  }
  if not rule.is_fixed() and words.left_out(piece) is some(caveat) { <small>{caveat}</small> }
}

view Ending(piece: Piece, planned: Piece, id: Int, until: Int) {
  if piece.stopped.get(id) is some(row) {
    <p>"It has been over since row {row}. To bring it back, change the count that it stops at."</p>
  } else {
    match final_count(piece, planned, id) {
      some(count) if count == until => <p>"It ends on {words.stitches(count)}."</p>
      some(count) => <p class="caution">
        "It ends on {words.stitches(count)}, which is past {until}."
      </p>
      none => <p class="caution">
        "It never gets to {words.stitches(until)} in the forecast, which stops before row {planned.current_row()}."
      </p>
    }
  }
}

view StartNotes(piece: Piece, planned: Piece, start: Start, first_turn: Int) {
  if start is :measurement(measurement, _) and piece.reached.get(measurement) is some(row) {
    <small>
      "You reached “{measurement}” on row {row}. If this is another measurement, word it differently."
    </small>
  }
  if row_asked_for(planned, start) is some(row) and row < first_turn {
    <small>
      if row < piece.current_row() {
        "Row {row} is already knitted and stays as it is, so the rule starts later."
      } else {
        "Row {row} will be knitted before the rule that it follows is over, so it starts later."
      }
    </small>
  }
}

fn why_no_rows(piece: Piece, planned: Piece, id: Int, rule: Rule) -> Text {
  if piece.standing(id) is :over(_, _) or final_count(piece, planned, id) is not none {
    if piece.progress(id).turns == 0 {
      return "It has no turn, since the count is there before it starts."
    }

    "It has had all its turns, and won't fall due again."
  } else if measurement_awaited_by(piece, id) is some(measurement) {
    "Its rows won't be known until you reach “{measurement}”."
  } else if planned.is_finished() {
    "The piece ends with row {planned.rows_done()}, before it would fall due."
  } else {
    "It waits for {words.landmark(piece.rules, rule.start)}, which the forecast doesn't reach."
  }
}

fn spell_out(rows: [Int]) -> Text {
  if rows.size <= rows_spelled_out { return words.row_list(rows) }
  "rows {rows[..rows_spelled_out].map(row => "{row}").join(", ")} and so on"
}

fn sides(piece: Piece, rows: [Int]) -> Text {
  side = piece.method.side_of(rows[0])
  if piece.method == :round { return "" }
  if rows.all(row => piece.method.side_of(row) == side) {
    ", on the {side.name} side"
  } else {
    ", on both sides"
  }
}
