// Where each of a piece's rules stands on the current row. It's worked out from the rows, so
// ripping those back rewinds a whole chain of rules at once.
import ./piece { Piece }
import ./rule { Progress, Start }
import ./timing { Timing, timing_given, timing_within }

// These are the rows of a rule's turns. Its first may be still to come.
pub type Standing = waiting | coming(first: Int, next: Int) | over(first: Int, last: Int)

pub fn Standing.first_turn(self) -> Int? {
  match self {
    :waiting => none
    :coming(first, _) | :over(first, _) => first
  }
}

pub fn Standing.next_turn(self) -> Int? {
  if self is :coming(_, next) { next } else { none }
}

pub fn Standing.last_turn(self) -> Int? {
  if self is :over(_, last) { last } else { none }
}

pub spec fn Standing.timing(self) -> Timing {
  Timing { first: @first_turn(), next: @next_turn(), last: @last_turn() }
}

// It follows at most `links` links from one rule to its leader.
pub fn standing_of(piece: Piece, id: Int, links: Size) -> Standing {
  claim result.timing() == timing_within(piece, id, links)

  progress = piece.progress(id)
  if links > 0 and progress.turns == 0 and piece.rules.get(id)?.start.leader() is some(leader) {
    return standing_given(piece, id, progress, standing_of(piece, leader, links - 1))
  }

  standing_given(piece, id, progress, :waiting)
}

fn standing_given(piece: Piece, id: Int, progress: Progress, leader: Standing) -> Standing {
  proved require progress == piece.progress(id)
  claim result.timing() == timing_given(piece, id, leader.timing())

  rule = piece.rules.get(id) else return :waiting
  if piece.stopped.get(id) is some(row) { return ended(progress, row) }
  start = start_row(piece, rule.start, progress, leader) else return :waiting
  next = rule.next_row(start, progress, piece.current_row()) else return ended(progress, start)
  has_begun = progress.turns > 0 or next == piece.current_row()
  if has_begun and rule.stops_at(piece.stitches_once_made_up()) {
    return ended(progress, piece.current_row())
  }

  :coming(progress.first_row else next, next)
}

// Returns the row that a start asks for, which may be in the past, or none if that isn't known yet.
pub fn row_asked_for(piece: Piece, start: Start) -> Int? {
  start_row(piece, start, Progress {}, start.leader().map(id => piece.standing(id)) else :waiting)
}

fn start_row(piece: Piece, start: Start, progress: Progress, leader: Standing) -> Int? {
  match start {
    :row(row) => row
    _ if progress.turns > 0 => progress.first_row
    :after_first(_, rows) => (try leader.first_turn()) + rows
    :after_last(_, rows) => (try leader.last_turn()) + rows
    :measurement(words, side) => {
      row = try piece.reached.get(words)
      suits = side is none or piece.method == :round or side == piece.method.side_of(row)
      if suits { row } else { row + 1 }
    }
  }
}

// If a rule had no turn, its followers count from the row where it would have started.
fn ended(progress: Progress, start: Int) -> Standing {
  :over(progress.first_row else start, progress.last_row else start)
}

// Returns the measurement that a rule is waiting for, itself or through its leaders.
pub fn measurement_awaited_by(piece: Piece, id: Int) -> Text? {
  if piece.standing(id) != :waiting { return none }
  start = (try piece.rules.get(id)).start
  if start is :measurement(words, _) {
    words
  } else {
    measurement_awaited_by(piece, try start.leader())
  }
}
