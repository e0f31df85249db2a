// The wording that several screens share.
import ./knitting/rule { Rule, Start }
import ./knitting/standing { measurement_awaited_by }
import ./knitting/work { Work }
import ./knitting/piece { Piece }

pub fn describe(work: Work) -> Text {
  match work {
    :shape(shaping) => "{shaping.kind.verb} {shaping.stitches} {shaping.place.phrase}"
    :cable(lean) => "Cross to the {lean.name}"
    :reminder => "Reminder"
    :bind_off_all => "Bind off all stitches"
  }
}

// Returns a phrase such as "46 rows after Underarm's first turn".
pub fn start(piece: Piece, chosen: Start) -> Text {
  mark = landmark(piece.rules, chosen)
  match chosen {
    :row(_) => "on {mark}"
    :after_first(_, 0) => "on the row of {mark}"
    :after_first(_, count) => "{rows(count)} after {mark}"
    :after_last(_, count) => "{rows(count)} after {mark}"
    :measurement(_, some(side)) if piece.method != :round => "at {mark} on the {side.name} side"
    :measurement(_, _) => "at {mark}"
  }
}

// What a start is counted from.
pub fn landmark(rules: Map<Int, Rule>, chosen: Start) -> Text {
  match chosen {
    :row(row) => "row {row}"
    :after_first(leader, _) => "{rule_name(rules, leader)}'s first turn"
    :after_last(leader, _) => "{rule_name(rules, leader)}'s last turn"
    :measurement(words, _) => "“{words}”"
  }
}

// What a waiting rule waits for, which is the measurement if its chain hangs on one.
pub fn awaited_by(piece: Piece, id: Int) -> Text {
  if measurement_awaited_by(piece, id) is some(words) { return "“{words}”" }
  landmark(piece.rules, piece.rules[id].start)
}

// What a forecast leaves out, if anything.
pub fn left_out(piece: Piece) -> Text? {
  awaited = piece.awaited()
  if awaited.is_empty() or piece.is_finished() { return none }
  (verb, pronoun) = if awaited.size == 1 { ("is", "it") } else { ("are", "them") }
  "{quoted(awaited)} {verb} awaited, so the forecast leaves out whatever hangs on {pronoun}."
}

// A name isn't enough if another rule has it too.
pub fn rule_name(rules: Map<Int, Rule>, id: Int) -> Text {
  rule = rules[id]
  if rules.count((_, other) => other.name == rule.name) == 1 { return rule.name }
  "{rule.name} ({describe(rule.work).lower_ascii()})"
}

// Returns a change in the count with its sign, or nothing if there's no change.
pub fn signed(change: Int) -> Text {
  if change > 0 { "+{change}" } else if change < 0 { "−{-change}" } else { "" }
}

pub fn stitches(count: Int) -> Text { count.with_noun("stitch", "stitches") }
pub fn rows(count: Int) -> Text { count.with_noun("row", "rows") }

// Returns "row 3" or "rows 3, 5 and 7". An unbroken run is "rows 1 to 10".
pub fn row_list(numbers: [Int]) -> Text {
  last = numbers.last() else return "no rows"
  if numbers.size == 1 { return "row {last}" }
  if numbers.size > 2 and numbers == List.filled_by(numbers.size, index => numbers[0] + index) {
    return "rows {numbers[0]} to {last}"
  }

  "rows {list(numbers.map(number => "{number}"))}"
}

// Returns "A", "A and B" or "A, B and C".
pub fn list(items: [Text]) -> Text {
  if items.size < 2 { return items.join("") }
  "{items[..items.size - 1].join(", ")} and {items[items.size - 1]}"
}

pub fn quoted(items: [Text]) -> Text { list(items.map(item => "“{item}”")) }

expect row_list([3]) == "row 3"
expect row_list([3, 4]) == "rows 3 and 4"
expect row_list([3, 5, 7]) == "rows 3, 5 and 7"
expect row_list([3, 4, 5]) == "rows 3 to 5"
