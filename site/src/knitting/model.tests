// A slow model of when rules fall due, written from the pattern's words. It looks only at what has
// happened, one row at a time, and takes nothing from the piece but its count.
import json
import ./count_check/recording { record_mistakes }
import ./count_check/recount { accept_count }
import ./count_check/search { explain }
import ./examples { Few }
import ./forecast { as_planned, coming_rows }
import ./method { Side }
import ./piece { Piece }
import ./rule { Rule, Stage, Start }
import ./work { Stitches, shape }

// `missed` is how far the misses that she makes up on the row have left her count from the plan's.
data Happenings {
  turns: Set<Int> = Set(),
  ends: Set<Int> = Set(),
  reached: Set<Text> = Set(),
  missed: Int = 0,
}

// The last of its rows is the current one, and row 1 is on the right side.
data Model { rules: Map<Int, Rule> = Map(), rows: List<Happenings> = [Happenings {}] }

fn Model.rows_where(self, has_happened: fn(Happenings) -> Bool) -> List<Int> {
  List.filled_by(@rows.size, index => index + 1).filter(row => has_happened(@rows[row - 1]))
}

fn gap_before_turn(rule: Rule, turn: Int) -> Int? {
  var so_far = 0
  for stage in rule.stages {
    so_far += stage.times else turn
    if turn <= so_far { return stage.gap }
  }

  none
}

fn Model.start_row(self, start: Start) -> Int? {
  match start {
    :row(row) => row
    :measurement(words, side) => {
      row = try @rows_where(it => it.reached.has(words)).first()
      other_side: Side = if row % 2 == 1 { :wrong } else { :right }
      if side == other_side { row + 1 } else { row }
    }
    :after_first(id, rows) =>
      rows + (try @rows_where(it => it.turns.has(id) or it.ends.has(id)).first())
    :after_last(id, rows) => {
      (turns, ends) = (@rows_where(it => it.turns.has(id)), @rows_where(it => it.ends.has(id)))
      if ends.is_empty() and gap_before_turn(@rules[id], turns.size + 1) is not none { return none }
      rows + (turns.last() else ends[0])
    }
  }
}

fn Model.work_out_row(edit self, on_needle: Int) {
  row = @rows.size
  @rows[row - 1] = Happenings { ..@rows[row - 1], turns: Set(), ends: Set() }
  count = on_needle - @rows[row - 1].missed

  // Each pass may start the next link of a chain.
  for _ in 0..@rules.size {
    for id, rule in copy @rules {
      if @rows.any(it => it.ends.has(id)) { continue }
      turns = @rows_where(it => it.turns.has(id)).filter(it => it < row)
      gap = gap_before_turn(rule, turns.size + 1) else continue
      from = match (turns.last(), rule.start) {
        (some(last), :row(first)) => max(last + gap, first)
        (some(last), _) => last + gap
        (none, _) => @start_row(rule.start) else continue
      }

      is_its_row = row >= from and (row - from) % gap == 0
      is_there = rule.until is some(until) and (count - until) * rule.work.change() >= 0
      if is_there and (is_its_row or turns.size > 0) {
        @rows[row - 1].ends.add(id)
      } else if is_its_row {
        @rows[row - 1].turns.add(id)
      }
    }
  }
}

fn can_all_start(rules: Map<Int, Rule>) -> Bool {
  var started = Set<Int>(), ended = Set<Int>()
  for _ in 0..rules.size {
    for id, rule in rules {
      if rule.start is :after_first(leader, _) and not started.has(leader) { continue }
      if rule.start is :after_last(leader, _) and not ended.has(leader) { continue }
      started.add(id)
      if rule.until is not none or gap_before_turn(rule, 100) is none { ended.add(id) }
    }
  }

  started.size == rules.size
}

type Length = short | long
type SmallStart = row(Few, Few) | after_first(Few, Few) | after_last(Few, Few) | at(Length, Side?)
type Stop = times(Few) | to_the_end | until(Few, Few)
data SmallRule { start: SmallStart, increases: Bool, opening: (Few, Few)?, gap: Few, stop: Stop }

fn SmallRule.rule(self) -> Rule {
  start: Start = match @start {
    :row(one, other) => :row(one * other)
    :after_first(leader, rows) => :after_first(leader, rows - 1)
    :after_last(leader, rows) => :after_last(leader, rows)
    :at(length, side) => :measurement(length.name, side)
  }

  var stages = List<Stage>()
  if @opening is some((gap, times)) { stages.push(Stage { gap, times }) }
  stages.push(Stage { gap: @gap, times: if @stop is :times(times) { times } else { none } })
  work = shape(if @increases { :increase } else { :decrease }, 2, :middle)
  until: Stitches? = if @stop is :until(one, other) { 20 + 3 * one + other } else { none }
  Rule { name: "Rule", work, start, stages, until }
}

type Deed =
  | change(id: Few, SmallRule)
  | remove(id: Few)
  | skip(id: Few)
  | recount(Few)
  | make_up(has_more: Bool)
  | add_shaping(increases: Bool)
  | cast_on(Few)
  | reach(Length)
  | take_back(Length)
  | rip(Few, Few)

fn carry_out(edit piece: Piece, edit model: Model, deed: Deed) {
  var rules = copy model.rules
  match deed {
    :change(id, small) => if rules.has(id) {
      rules[id] = small.rule()
      expect piece.change_rule(id, rules[id]) == can_all_start(rules)
      if can_all_start(rules) and rules[id].until != model.rules[id].until {
        for edit row in model.rows { _ = row.ends.swap_remove(id) }
      }
    }
    :remove(id) => {
      _ = rules.swap_remove(id)
      expect piece.remove_rule(id) == can_all_start(rules)
    }
    :skip(id) => piece.set_skipped(:rule(id), true)
    :recount(few) => {
      accept_count(edit piece, 22 + 3 * few)
      model.rows[piece.rows_done()].missed = 0
    }
    :make_up(has_more) => {
      missed = if has_more { 2 } else { -2 }
      findings = copy explain(piece, Stitches.of(piece.stitches() + missed) else return)
          .first_where(it => it.all(finding => finding.remedy(piece) is not none))
        else return
      record_mistakes(edit piece, findings, true)
      model.rows[piece.rows_done()].missed += missed
    }
    :add_shaping(increases) =>
      piece.add_by_hand("Extra", shape(if increases { :increase } else { :decrease }, 2, :middle))
    :cast_on(few) => piece.change_particulars("Swatch", :flat_from_right_side, 22 + 3 * few)
    :reach(length) => {
      piece.reach(length.name)
      model.rows[piece.rows_done()].reached.add(length.name)
    }
    :take_back(length) => {
      piece.take_back(length.name)
      _ = model.rows[piece.rows_done()].reached.swap_remove(length.name)
    }
    :rip(one, other) => if one * other <= piece.rows_done() {
      piece.rip_back(piece.rows_done() - one * other)
      model.rows = model.rows[..piece.rows_done()] + [Happenings {}]
    }
  }

  if can_all_start(rules) { model.rules = rules }
}

fn knit_both(edit piece: Piece, edit model: Model, rows: Int) {
  for _ in 0..rows {
    model.work_out_row(piece.stitches())
    due = piece.due().filter_map(entry => if entry.source is :rule(id) { id } else { none })
    expect Set.of(due) == model.rows[piece.rows_done()].turns
    if not piece.knit(none) { return }
    model.rows.push(Happenings {})
  }
}

test "rules fall due, are refused and are foreseen as the model says" (
  rules: (SmallRule, SmallRule, SmallRule, SmallRule),
  deeds: List<(Deed, Few)>,
) {
  var piece = Piece("Swatch", :flat_from_right_side, 30), model = Model {}
  plain = Rule {
    name: "Rule",
    work: :reminder,
    start: :row(2),
    stages: [Stage { gap: 2, times: 2 }],
  }

  top = Rule { ..plain, work: :bind_off_all, start: :row(90) }
  for rule in [plain, plain, plain, plain, top] { model.rules[try piece.add_rule(rule)] = rule }
  for index, small in [rules.0, rules.1, rules.2, rules.3] {
    carry_out(edit piece, edit model, :change(index + 1, small))
  }

  for (deed, few) in deeds {
    knit_both(edit piece, edit model, few - 1)
    carry_out(edit piece, edit model, deed)
  }

  expect json.try_decode<Piece>(json.encode(piece)) == piece

  (earlier, planned) = (copy piece, as_planned(copy piece))
  knit_both(edit piece, edit model, 30)
  for id, _ in model.rules {
    fallen = model.rows_where(it => it.turns.has(id))
    expect coming_rows(earlier, planned, id, 30).filter(row => row <= piece.rows_done())
      == fallen.filter(row => earlier.rows_done() < row <= piece.rows_done())
  }
}
