// The form for a new rule or a change to one, which spells out the rows as she types.
import icons { Icon }
import ../knitting/links { flaw_in }
import ../knitting/piece { Piece }
import ../knitting/rule { RowNumber, Rule }
import ../store
import ../words
import ./rule_draft { RuleDraft, StageDraft }
import ./rule_preview { RulePreview }
import ./slip { Slip }
import ./start_fields { StartDraft, StartFields }
import ./work_fields { WorkFields }

// The form for one of the rules of the piece that's in hand. It closes if another tab picks up a
// different piece, but outlasts one that's deleted, so that it can say so.
pub view ChangeRule(id: Int, on.close) {
  var piece_id: Int = store.basket.in_hand else panic("no piece is in hand")
  var opened: Piece = store.basket.pieces[@piece_id]
  live saved = store.basket.pieces.get(@piece_id)
  live clash: Text? = match @saved {
    none => words.piece_deleted
    some(piece) if not piece.rules.has(id) => "Another tab has removed this rule."
    some(piece) if piece.rules[id] != @opened.rules[id] => words.changed_elsewhere("this rule")
    some(_) => none
  }

  task close_once_put_down {
    run while @saved is not none and store.basket.in_hand != @piece_id

    on.close()
  }

  <RuleForm piece={@saved else @opened} id={id} clash={@clash} on.close={on.close()}/>
}

// `id` is none for a new rule. `clash` says what another tab has done to it since the form opened.
pub view RuleForm(piece: Piece, id: Int?, clash: Text? = none, on.close) {
  var draft = first_draft(piece, id)
  var refusal: Text? = none
  live rule_id = id else piece.unused_rule_id()
  live flaw: Text? = if clash is not none {
    clash
  } else if @draft.rule() is some(rule) {
    flaw_words(piece.rules_with(@rule_id, rule))
  } else {
    none
  }

  task withdraw_refusal {
    restart on @draft

    @refusal = none
  }

  fn save() {
    @refusal = @flaw.map(reason => "It can't be saved. {reason}")
    if @refusal is not none { return }
    rule = @draft.rule() else return
    is_saved = if id is some(known) {
      store.change_piece("the change to {rule.name}", it => it.change_rule(known, rule))
    } else {
      store.change_piece("adding {rule.name}", it => it.add_rule(rule))
    }

    if is_saved { on.close() }
  }

  fn remove(known: Int) {
    @refusal = if clash is some(reason) {
      "It can't be removed. {reason}"
    } else {
      flaw_words(piece.rules_without(known))
        .map(reason => "{words.rule_name(piece.rules, known)} can't be removed. {reason}")
    }

    if @refusal is not none { return }
    if store.change_piece("removing a rule", it => it.remove_rule(known)) { on.close() }
  }

  <Slip title={if id is none { "New rule" } else { "Change a rule" }} on.close={on.close()}>
    <form on.submit={save()}>
      <label>
        "Name"
        <input
          required={@draft.work.choice == :reminder}
          maxlength="60"
          placeholder="Armhole, neck, buttonhole…"
          value={edit @draft.name}
        />
      </label>
      <WorkFields draft={edit @draft.work}/>
      <StartFields draft={edit @draft.start} piece={piece} id={@rule_id}/>
      if @draft.can_repeat() {
        <div class="ticks">
          <label><input type="checkbox" checked={edit @draft.repeats}/> "Repeats"</label>
          if @draft.can_stop_at_count() {
            <label>
              <input type="checkbox" checked={edit @draft.stops_at_count}/> "Until a count"
            </label>
          }
        </div>
      }
      if @draft.has_rhythm() { <StageFields draft={edit @draft}/> }
      <div class="preview" role="status">
        if @flaw is some(reason) {
          <p>{reason}</p>
        } else if @draft.rule() is some(rule) {
          <RulePreview piece={with_rule(copy piece, id, rule)} id={@rule_id}/>
        } else {
          <p>"Fill in the numbers to see which rows it falls on."</p>
        }
      </div>
      <div class="actions">
        if @refusal is some(reason) { <p class="alert danger" role="alert">{reason}</p> }
        <div class="pair">
          if id is some(known) {
            <button type="button" on.click={remove(known)}>"Remove rule"</button>
          }
          <button class="primary">"Save rule"</button>
        </div>
      </div>
    </form>
  </Slip>
}

fn first_draft(piece: Piece, id: Int?) -> RuleDraft {
  if id is some(known) and piece.rules.get(known) is some(rule) { return RuleDraft.of(rule) }
  RuleDraft { start: StartDraft { row: RowNumber.of(piece.current_row()) } }
}

// Returns the piece as it would be with the rule saved.
fn with_rule(take piece: Piece, id: Int?, rule: Rule) -> Piece {
  if id is some(known) { piece.change_rule(known, rule) } else { piece.add_rule(rule) }
  piece
}

view StageFields(edit draft: RuleDraft) {
  for index in 0..@draft.stages.size {
    is_last = index == @draft.stages.size - 1
    <div class="pair stage">
      <label>
        if index == 0 { "Every … rows" } else { "Then every … rows" }
        <input required inputmode="numeric" value={edit @draft.stages[index].gap}/>
      </label>
      if is_last and @draft.has_count() {
        <label>
          "Until … stitches" <input required inputmode="numeric" value={edit @draft.until}/>
        </label>
      } else {
        <label>
          if index == 0 { "Times, with the first" } else { "More times" }
          <input
            required={not is_last}
            inputmode="numeric"
            placeholder={if is_last { "To the end" }}
            value={edit @draft.stages[index].times}
          />
        </label>
      }
    </div>
  }
  <div class="row">
    <button
      type="button"
      class="ghost small"
      on.click={@draft.stages.push(StageDraft { gap: none })}
    >
      <Icon name={icons.plus}/>"Then a new rhythm"
    </button>
    if @draft.stages.size > 1 {
      <button type="button" class="ghost small end" on.click={_ = @draft.stages.pop()}>
        "Drop the last"
      </button>
    }
  </div>
}

fn flaw_words(rules: Map<Int, Rule>) -> Text? {
  match try flaw_in(rules) {
    :no_leader(followers) => "{names(rules, followers)} would have no rule to follow."
    :no_last_turn(leader, followers) => "{names(rules, followers)} can't follow {words.rule_name(rules, leader)}'s last turn if that rule goes on to the end."
    :circle(members) => "{names(rules, members)} would wait for each other in a circle."
  }
}

fn names(rules: Map<Int, Rule>, ids: [Int]) -> Text {
  words.list(ids.map(id => words.rule_name(rules, id)))
}
