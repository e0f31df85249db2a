// A rule as it stands in its form, where any field may still be blank.
import ../knitting/rule { Repeat, Rule, Stage, once }
import ../knitting/work { Stitches }
import ./start_fields { StartDraft }
import ./work_fields { WorkDraft }

pub data StageDraft { gap: Repeat? = 2, times: Repeat? = none }

pub data RuleDraft {
  name: Text = "",
  work: WorkDraft = WorkDraft {},
  start: StartDraft,
  repeats: Bool = true,
  stages: List<StageDraft> = [StageDraft {}],
  stops_at_count: Bool = false,
  until: Stitches? = none,
}

pub fn RuleDraft.of(rule: Rule) -> RuleDraft {
  RuleDraft {
    name: rule.name,
    work: WorkDraft.of(rule.work),
    start: StartDraft.of(rule.start),
    repeats: rule.stages != once(),
    stages: rule.stages.map(stage => StageDraft { gap: stage.gap, times: stage.times }),
    stops_at_count: rule.until is not none,
    until: rule.until,
  }
}

pub fn RuleDraft.can_repeat(self) -> Bool { @work.choice != :bind_off_all }
pub fn RuleDraft.has_rhythm(self) -> Bool { @repeats and @can_repeat() }
pub fn RuleDraft.can_stop_at_count(self) -> Bool { @has_rhythm() and @work.choice.kind is not none }
pub fn RuleDraft.has_count(self) -> Bool { @stops_at_count and @can_stop_at_count() }

// Returns none while a field that the rule needs is blank. A name is optional.
pub fn RuleDraft.rule(self) -> Rule? {
  name: Text = if @name.is_blank() { @work.choice.short_label } else { @name.trim() }
  stages = if @has_rhythm() { try @rhythm() } else { once() }
  until: Stitches? = if @has_count() { try @until } else { none }
  Rule { name, work: try @work.work(), start: try @start.start(), stages, until }
}

fn RuleDraft.rhythm(self) -> List<Stage>? {
  var stages = List<Stage>()
  for index, stage in @stages {
    // Only the last stage can go on to the end.
    is_last = index == @stages.size - 1
    if stage.times is none and not is_last { return none }
    times: Repeat? = if is_last and @has_count() { none } else { stage.times }
    stages.push(Stage { gap: try stage.gap, times })
  }

  stages
}
