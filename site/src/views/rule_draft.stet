// A rule as it stands in its form, where any field may still be blank.
import ../knitting/rule { Repeat, Rule, Stage, once }
import ./start_fields { StartDraft }
import ./work_fields { WorkDraft }

pub data StageDraft { gap: Repeat? = 2, times: Repeat? = none }

pub data RuleDraft {
  name: Text = "",
  work: WorkDraft = WorkDraft {},
  start: StartDraft,
  repeats: Bool = true,
  stages: List<StageDraft> = [StageDraft {}],
}

pub fn RuleDraft.of(rule: Rule) -> RuleDraft {
  RuleDraft {
    name: rule.name,
    work: WorkDraft.of(rule.work),
    start: StartDraft.of(rule.start),
    repeats: rule.stages != once(),
    stages: rule.stages.map(stage => StageDraft { gap: stage.gap, times: stage.times }),
  }
}

pub fn RuleDraft.can_repeat(self) -> Bool { @work.choice != :bind_off_all }
pub fn RuleDraft.has_rhythm(self) -> Bool { @repeats and @can_repeat() }

// Returns none while a field that the rule needs is blank. A name is optional.
pub fn RuleDraft.rule(self) -> Rule? {
  name: Text = if @name.is_blank() { @work.choice.short_label } else { @name.trim() }
  stages = if @has_rhythm() { try @rhythm() } else { once() }
  Rule { name, work: try @work.work(), start: try @start.start(), stages }
}

fn RuleDraft.rhythm(self) -> List<Stage>? {
  var stages = List<Stage>()
  for index, stage in @stages {
    // Only the last stage can go on to the end.
    if stage.times is none and index < @stages.size - 1 { return none }
    stages.push(Stage { gap: try stage.gap, times: stage.times })
  }

  stages
}
