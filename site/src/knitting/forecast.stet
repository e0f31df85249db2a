// Looks ahead by knitting a copy of the piece, so a forecast can't disagree with the counter.
import ./piece { Piece }
import ./work { Work }

// Rules can reach much further than any real piece, so a forecast stops after this many rows.
const horizon = 1000

// Returns the piece as it will be once its script and each rule that has an end have run out. It
// stops sooner at a row that finishes the piece, or at one that can't be worked.
pub fn as_planned(take piece: Piece) -> Piece {
  for _ in 0..horizon {
    if not has_plans(piece) or not piece.knit(none) { break }
  }

  piece
}

fn has_plans(piece: Piece) -> Bool {
  if piece.script is some(script) and piece.rows_done() < script.rows.size { return true }
  piece.rules.any((id, rule) => rule.has_end() and piece.next_turn(id) is not none)
}

// Returns the rows of a rule's next turns, up to `limit` of them, as far as they can be foreseen.
// `planned` is the piece's forecast, which a fixed rule doesn't need.
pub fn coming_rows(piece: Piece, planned: Piece, id: Int, limit: Size) -> List<Int> {
  rule = piece.rules.get(id) else return []
  if rule.is_fixed() { return rows_by_rhythm(piece, id, limit) }

  var rows = List<Int>()
  for index in piece.rows_done()..planned.rows_done() {
    if rows.size == limit { break }
    if planned.register.rows[index].has(:rule(id)) { rows.push(index + 1) }
  }

  if planned.is_finished() { return rows }

  // Past the forecast there's no count to go by, so a rule that needs one only gets its next turn.
  room = limit - rows.size
  rows + rows_by_rhythm(planned, id, if rule.until is none { room } else { min(room, 1) })
}

fn rows_by_rhythm(piece: Piece, id: Int, limit: Size) -> List<Int> {
  next = piece.next_turn(id) else return []
  piece.rules[id].rows_from(next, piece.progress(id), limit)
}

// Returns the count on which a forecast ends a rule that goes until one, or none if it never does.
pub fn final_count(piece: Piece, planned: Piece, id: Int) -> Int? {
  if planned.stopped.get(id) is some(row) {
    if row == piece.current_row() { return piece.stitches_once_made_up() }
    return planned.register.stitches_before(row - 1)
  }

  // Binding off all doesn't get a rule to its count.
  count = planned.stitches_once_made_up() + (planned.register.rows.last()?.final_bind_off else 0)
  has_begun = (try planned.standing(id).first_turn()) <= planned.current_row()
  if has_begun and planned.rules[id].stops_at(count) { count } else { none }
}

// One line of the timetable, with a cell for each row from the current one on.
pub data Lane { name: Text, cells: List<List<Work>> }

pub fn timetable(take piece: Piece, row_count: Size) -> List<Lane> {
  var lanes = Map<Text, Lane>()
  for column in 0..row_count {
    entries = piece.due()
    if not piece.knit(none) { break }
    for entry in entries {
      if entry.is_skipped { continue }
      blank = Lane { name: entry.name, cells: List.filled(row_count, List<Work>()) }
      lanes.get_or_insert(entry.name, blank).cells[column].push(entry.work)
    }
  }

  // Sorting stops the lanes from trading places as the rows go by.
  lanes.values().sorted_by(lane => lane.name[..])
}
