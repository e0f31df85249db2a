// When a rule's turns fall, as the claims see it. standing.stet is proved to agree with this, so
// keep the two apart, however alike they look.
import ./links { leader_of, rule_above }
import ./piece { Piece }
import ./rule { Rule, Start, beat, progress_of }

// The rows of a rule's turns. It has none while it waits, and has a last only once it's over.
pub spec data Timing { first: Int? = none, next: Int? = none, last: Int? = none }

pub spec fn timing(piece: Piece, id: Int) -> Timing { timing_within(piece, id, piece.rules.size) }

pub spec fn timing_within(piece: Piece, id: Int, links: Size) -> Timing {
  if links > 0 and leader_of(piece.rules, id) is some(leader) {
    timing_given(piece, id, timing_within(piece, leader, links - 1))
  } else {
    timing_given(piece, id, Timing {})
  }
}

pub spec fn timing_given(piece: Piece, id: Int, leader: Timing) -> Timing {
  rule = piece.rules.get(id) else return Timing {}
  (had, now) = (progress_of(id, piece.register.rows), piece.register.rows.size + 1)
  if piece.stopped.get(id) is some(row) {
    return Timing { first: had.first_row else row, last: had.last_row else row }
  }

  // Once it has had a turn, it waits for nothing.
  asked = if had.turns > 0 and rule.start is not :row(_) {
    had.first_row
  } else {
    row_of(piece, rule.start, leader)
  }

  start = asked else return Timing {}
  gap = rule.gap_after(had.turns)
    else return Timing { first: had.first_row else start, last: had.last_row else start }

  next = beat(if had.last_row is some(last) { max(last + gap, start) } else { start }, gap, now)
  if (had.turns > 0 or next == now) and is_at_its_count(piece, rule) {
    return Timing { first: had.first_row else now, last: had.last_row else now }
  }

  Timing { first: had.first_row else next, next }
}

pub spec fn row_of(piece: Piece, start: Start, leader: Timing) -> Int? {
  match start {
    :row(row) => row
    :after_first(_, rows) => rows + (try leader.first)
    :after_last(_, rows) => rows + (try leader.last)
    :measurement(words, side) => {
      row = try piece.reached.get(words)
      is_facing_away = piece.method != :round and side == piece.method.side_of(row + 1)
      if is_facing_away { row + 1 } else { row }
    }
  }
}

// The count that she'd have if she had missed nothing that she makes up on this row.
pub spec fn count_once_made_up(piece: Piece) -> Int {
  on_needle = piece.register.rows.last()?.stitches else piece.register.cast_on
  make_ups = piece.departures.added.filter(added => added.makes_up is not none)
  on_needle + make_ups.sum(added => added.work.change())
}

pub spec fn is_at_its_count(piece: Piece, rule: Rule) -> Bool {
  count = count_once_made_up(piece)
  rule.until is some(until)
    and rule.work is :shape(shaping)
    and if shaping.kind == :increase { count >= until } else { count <= until }
}

// The two pieces tell a rule the same about itself.
pub spec fn are_alike_for(one: Piece, other: Piece, id: Int) -> Bool {
  progress_of(id, one.register.rows) == progress_of(id, other.register.rows)
    and one.stopped.get(id) == other.stopped.get(id)
    and if one.rules.get(id) is some(rule) {
      is_at_its_count(one, rule) == is_at_its_count(other, rule)
    }
}

// A rule's timing depends on just its own chain, and what she has measured.
pub proof fn alike_pieces_time_alike(one: Piece, other: Piece, id: Int, links: Size) {
  require identical(one.rules, other.rules) and one.method == other.method
  require one.rows_done() == other.rows_done()
  require every words: Text { one.reached.get(words) == other.reached.get(words) }
  require every up in 0..=links {
    if rule_above(one.rules, id, up) is some(above) { are_alike_for(one, other, above) }
  }

  claim timing_within(one, id, links) == timing_within(other, id, links)

  prove rule_above(one.rules, id, 0) == id

  if links > 0 and leader_of(one.rules, id) is some(leader) {
    prove every up in 0..links {
      rule_above(one.rules, leader, up) == rule_above(one.rules, id, up + 1)
    }

    alike_pieces_time_alike(one, other, leader, links - 1)
  }
}
