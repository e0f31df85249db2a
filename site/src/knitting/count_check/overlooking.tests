// She overlooks one instruction, and goes on tapping for each row as if she had worked it.
import ../examples { Few, Step, follow, front, knit_rows, repeating, sample_piece }
import ../piece { Piece }
import ../row { Entry }
import ../rule { Rule }
import ../script { as_worked }
import ../work { Kind, Place, Stitches, shape }
import ./recording { with_corrections }
import ./search { explain }

// With only two names, rules often share one.
type Name = neck | armhole
data SmallRule { name: Name, kind: Kind, stitches: Few, place: Place, gap: Few, times: Few }

fn SmallRule.rule(self) -> Rule {
  repeating(@name.name, shape(@kind, @stitches, @place), 1, @gap, 4 * @times - 3)
}

// What the register says, and what's on her needle.
data Knitting { recorded: Piece, real: Piece }

fn Knitting.knit(edit self, rows: Int, is_overlooked: fn(Entry) -> Bool) {
  for _ in 0..rows {
    if @recorded.is_finished() { return }
    if @real.due().first_where(is_overlooked) is some(entry) {
      @real.set_skipped(entry.source, true)
    }

    if (@real.planned_row()?.stitches else 0) == 0 { return }
    if (@recorded.planned_row()?.stitches else 0) == 0 { return }
    expect @real.knit(none) and @recorded.knit(none)
  }
}

fn Knitting.follow(edit self, steps: [Step], is_overlooked: fn(Entry) -> Bool) {
  for step in steps {
    if step is :knit(rows) {
      @knit(rows, is_overlooked)
    } else {
      follow(edit @recorded, [step])
      follow(edit @real, [step])
    }
  }
}

// After this row, nothing earlier is among the last twelve pieces of shaping.
fn add_pleats(edit piece: Piece) {
  for _ in 0..6 {
    piece.add_by_hand("Pleat", shape(:increase, 100, :middle))
    piece.add_by_hand("Pleat", shape(:decrease, 100, :middle))
  }
}

// Some explanation has to leave the register saying just what she knitted.
fn Knitting.expect_explained(self) {
  counted = Stitches.of(@real.stitches()) else return
  if counted == @recorded.stitches() { return }
  corrected = explain(@recorded, counted).filter_map(it => with_corrections(copy @recorded, it))
  expect corrected.any(piece => as_worked(piece.register.rows) == as_worked(@real.register.rows))
}

test "an overlooked rule is offered however late she counts, even if she changes it meanwhile" (
  overlooked: (SmallRule, SmallRule?),
  others: (SmallRule, SmallRule),
  before: List<Step>,
  since: (List<Step>, List<Step>),
) {
  var piece = Piece("Front", :flat_from_right_side, each(8, 500))
  for small in [overlooked.0, others.0, others.1] { piece.add_rule(small.rule()) }
  var knitting = Knitting { recorded: piece, real: piece }
  knitting.follow(before, _ => false)
  knitting.follow(since.0, entry => entry.source == :rule(1))
  if overlooked.1 is some(changed) {
    knitting.recorded.change_rule(1, changed.rule())
    knitting.real.change_rule(1, changed.rule())
  }

  knitting.follow(since.1, entry => entry.source == :rule(1))
  add_pleats(edit knitting.recorded)
  add_pleats(edit knitting.real)
  knitting.knit(each(1, 40), entry => entry.source == :rule(1))
  knitting.expect_explained()
}

test "an instruction that's overlooked on a partner is offered, even if it has a double" (
  overlooked: SmallRule,
  other: SmallRule,
  before: List<Step>,
  since: List<Step>,
) {
  var original = Piece("Sleeve", :flat_from_right_side, 500)
  for small in [each(other, overlooked), overlooked] { original.add_rule(small.rule()) }
  knit_rows(edit original, 60)
  (partner, rule) = (original.partner("Partner", false), overlooked.rule())
  var knitting = Knitting { recorded: partner, real: partner }
  knitting.follow(before, _ => false)
  knitting.follow(since, entry => entry.name == rule.name and entry.work == rule.work)
  add_pleats(edit knitting.recorded)
  add_pleats(edit knitting.real)
  knitting.knit(each(1, 40), entry => entry.name == rule.name and entry.work == rule.work)
  knitting.expect_explained()
}

test "an overlooked rule is offered though missing just its later turns would run short" {
  var piece = Piece("Tie", :flat_from_right_side, 10)
  piece.add_rule(repeating("Edge", shape(:decrease, 6, :middle), 1, 1, 1))
  piece.add_rule(repeating("Point", shape(:decrease, 5, :middle), 3, 1, 1))
  var knitting = Knitting { recorded: piece, real: piece }
  knitting.knit(1, entry => entry.name == "Edge")
  knitting.recorded.change_rule(1, repeating("Edge", shape(:increase, 4, :middle), 1, 1, 2))
  knitting.knit(2, entry => entry.name == "Edge")
  expect (knitting.recorded.stitches(), knitting.real.stitches()) == (3, 5)
  knitting.expect_explained()
}

test "beyond the recent shaping, only misses that run to the latest turn are offered" {
  var piece = front()
  piece.add_by_hand("Dart", shape(:decrease, 2, :middle))
  knit_rows(edit piece, 4)
  piece.set_skipped(:rule(1), true)
  knit_rows(edit piece, 6)
  add_pleats(edit piece)
  knit_rows(edit piece, 1)

  var offered = List<(Int, List<Int>)>()
  for counted in 1..=40 {
    for findings in explain(piece, counted) {
      rows = findings.map(it => it.suspect.row_number())
      if rows.any(row => row < 11) { offered.push((counted - piece.stitches(), rows)) }
    }
  }

  expect offered == [(1, [9]), (2, [9, 5]), (2, [7]), (4, [7, 3])]
}

test "an old run takes none of the twelve places that the pairs fill" {
  var piece = sample_piece("Left front")
  knit_rows(edit piece, 1)
  rows = explain(piece, 32).map(findings => findings.map(it => it.suspect.row_number()))
  expect rows.size == 13 and rows.has([29, 23])
}

test "a partner's turn that was corrected is still a turn of its instruction" {
  var sleeve = sample_piece("Right sleeve")
  knit_rows(edit sleeve, 78)
  sleeve = try with_corrections(copy sleeve, explain(sleeve, 23)[0])
  expect sleeve.register.rows[124].entries[0].work == shape(:decrease, 1, :start)
  expect explain(sleeve, 50).map(findings => findings.size) == [14]
}
