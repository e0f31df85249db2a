// A piece's rules, how far each has got, and where they'll lead.
import icons { Icon }
import ../knitting/forecast { as_planned, coming_rows }
import ../knitting/piece { Piece }
import ../knitting/rule { Rule, Stage }
import ../words
import ./rule_form { RuleForm }
import ./script_list { ScriptList }
import ./undo_button { UndoButton }

// `on.choose` has the rule that she wants to change.
pub view RulesScreen(piece: Piece, on.choose: Int) {
  var is_adding = false
  live planned = as_planned(piece)
  live coming = piece.rules.keys().filter(id => is_in_force(piece, id))
  live over = piece.rules.keys().filter(id => not @coming.has(id))

  <div class="leaf">
    if piece.rules.size == 0 and piece.script is none {
      <p class="remark">
        "There are no rules yet. Enter each of the pattern's instructions as a rule of its own, and they'll be followed at the same time."
      </p>
    }
    <Outlook piece={piece} planned={@planned}/>
    <RuleList
      title="In force"
      piece={piece}
      planned={@planned}
      ids={@coming}
      on.choose={on.choose(value)}
    />
    if piece.script is some(script) { <ScriptList script={script}/> }
    <RuleList
      title="Completed"
      piece={piece}
      planned={@planned}
      ids={@over}
      on.choose={on.choose(value)}
    />
  </div>
  <footer class="dock">
    <UndoButton/>
    <button class="primary" on.click={@is_adding = true}>"Add a rule"</button>
  </footer>
  if @is_adding {
    <RuleForm id={none} on.close={@is_adding = false}/>
  }
}

fn is_in_force(piece: Piece, id: Int) -> Bool {
  match piece.standing(id) {
    :waiting => true
    :coming(_, _) => not piece.is_finished()
    :over(_, _) => false
  }
}

// She can compare this with the pattern, to catch a mistyped rule before she knits it.
view Outlook(piece: Piece, planned: Piece) {
  if not planned.is_finished() and planned.planned_row() is none {
    <p class="alert danger outlook">
      "Row {planned.current_row()} would take away more than the {words.stitches(planned.stitches())} left by then."
    </p>
  } else if planned.rows_done() > piece.rows_done() {
    <p class="remark outlook">
      "As things stand, you'll have {words.stitches(planned.stitches())} left after row {planned.rows_done()}."
    </p>
  }
  if words.left_out(piece) is some(caveat) { <p class="remark outlook">{caveat}</p> }
}

view RuleList(title: Str, piece: Piece, planned: Piece, ids: [Int], on.choose: Int) {
  if ids.is_empty() { return }

  <section>
    <h2>{title}</h2>
    <ul>
      for id in ids {
        rule = piece.rules.get(id) else continue
        <li class="clause rule">
          <div>
            <strong>{rule.name}</strong>
            <span>{words.describe(rule.work)}</span>
            <small class="rhythm">{rhythm(piece, rule)}</small>
          </div>
          <Standing piece={piece} planned={planned} id={id} rule={rule}/>
          <button class="ghost icon" aria-label="Change {rule.name}" on.click={on.choose(id)}>
            <Icon name={icons.pencil}/>
          </button>
        </li>
      }
    </ul>
  </section>
}

view Standing(piece: Piece, planned: Piece, id: Int, rule: Rule) {
  turns = piece.progress(id).turns

  <div class="standing">
    <b>
      if rule.total_turns() is some(total) {
        "{turns} of {total}"
      } else if piece.standing(id) is :over(_, _) {
        "{turns} in all"
      } else {
        "{turns} so far"
      }
    </b>
    if not piece.is_finished() and coming_rows(piece, planned, id, 1).first() is some(row) {
      <small class.now={row == piece.current_row()}>"next: row {row}"</small>
    } else if piece.standing(id) == :waiting {
      <small>"awaits {words.awaited_by(piece, id)}"</small>
    } else if is_in_force(piece, id) {
      <small>"no turn foreseen"</small>
    }
  </div>
}

fn rhythm(piece: Piece, rule: Rule) -> Text {
  is_once = rule.total_turns() == 1
  start: Text = match rule.start {
    :row(row) => if is_once { "On row {row}" } else { "From row {row}" }
    else => "{if is_once { "Once," } else { "Starts" }} {words.start(piece, rule.start)}"
  }

  if is_once { return start }
  "{start}, {rule.stages.map(stage => stage_words(stage, rule.until)).join(", then ")}"
}

fn stage_words(stage: Stage, until: Int?) -> Text {
  gap: Text = if stage.gap == 1 { "every row" } else { "every {stage.gap} rows" }
  match stage.times {
    none if until is some(count) => "{gap} until {words.stitches(count)}"
    none => "{gap} to the end"
    some(1) => "{gap} once"
    some(2) => "{gap} twice"
    some(times) => "{gap} {times} times"
  }
}
