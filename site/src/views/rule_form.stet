// The form for a new rule or a change to one, which spells out the rows as she types.
import icons { Icon }
import ../knitting/links { flaw_in }
import ../knitting/piece { Piece }
import ../knitting/rule { RowNumber, Rule }
import ../store
import ../words
import ./clash { Subject, refusal_to_save }
import ./rule_draft { RuleDraft, StageDraft }
import ./rule_preview { RulePreview }
import ./slip { Slip }
import ./start_fields { StartDraft, StartFields }
import ./work_fields { WorkFields }

// It's for the piece that's in hand, and `id` is none for a new rule.
pub view RuleForm(id: Int?, on.close) {
  var piece_id: Int = store.basket.in_hand else panic("no piece is in hand")
  live saved = store.basket.pieces.get(@piece_id)

  // If another tab deletes the piece, the fields go on showing it as it was.
  var first_seen: Piece = store.basket.pieces[@piece_id]
  live piece = @saved else @first_seen
  live rule_id = id else @piece.unused_rule_id()
  var draft = first_draft(@piece, id)

  var opened = id.map(known => Subject.rule(known, @piece.rules[known]))
  live clash = @opened?.clash(@saved)
  live objection: Text? = @clash else flaw_in_draft(@piece, @rule_id, @draft)

  // Either button can be refused, so the words are kept until she changes the draft.
  var refusal: Text? = none

  task withdraw_refusal {
    restart on @draft

    @refusal = none
  }

  // A rule can only be saved to the piece that's in hand.
  task close_once_put_down {
    run while @saved is not none and store.basket.in_hand != @piece_id

    on.close()
  }

  fn save() {
    @refusal = refusal_to_save(@objection)
    if @refusal is not none { return }
    rule = @draft.rule() else return
    is_saved = if id is some(known) {
      store.change_piece("the change to {rule.name}", it => it.change_rule(known, rule))
    } else {
      store.change_piece("adding {rule.name}", it => it.add_rule(rule))
    }

    if is_saved { on.close() }
  }

  fn remove(known: Int) {
    // After a clash, the rule may have gone or have another name.
    name: Text = if @clash is none { words.rule_name(@piece.rules, known) } else { "It" }
    against: Text? = @clash else flaw_words(@piece.rules_without(known))
    @refusal = against.map(reason => "{name} can't be removed. {reason}")
    if @refusal is not none { return }
    if store.change_piece("removing a rule", it => it.remove_rule(known)) { on.close() }
  }

  <Slip title={if id is none { "New rule" } else { "Change a rule" }} on.close={on.close()}>
    <form on.submit={save()}>
      <label>
        "Name"
        <input
          required={@draft.work.choice == :reminder}
          maxlength="60"
          placeholder="Armhole, neck, buttonhole…"
          value={edit @draft.name}
        />
      </label>
      <WorkFields draft={edit @draft.work}/>
      <StartFields draft={edit @draft.start} piece={@piece} id={@rule_id}/>
      if @draft.can_repeat() {
        <div class="ticks">
          <label><input type="checkbox" checked={edit @draft.repeats}/> "Repeats"</label>
          if @draft.can_stop_at_count() {
            <label>
              <input type="checkbox" checked={edit @draft.stops_at_count}/> "Until a count"
            </label>
          }
        </div>
      }
      if @draft.has_rhythm() { <StageFields draft={edit @draft}/> }
      <div class="preview" role="status">
        if @objection is some(reason) {
          <p>{reason}</p>
        } else if @draft.rule() is some(rule) {
          <RulePreview piece={with_rule(copy @piece, id, rule)} id={@rule_id}/>
        } else {
          <p>"Fill in the numbers to see which rows it falls on."</p>
        }
      </div>
      <div class="actions">
        if @refusal is some(reason) { <p class="alert danger" role="alert">{reason}</p> }
        <div class="pair">
          if id is some(known) {
            <button type="button" on.click={remove(known)}>"Remove rule"</button>
          }
          <button class="primary">"Save rule"</button>
        </div>
      </div>
    </form>
  </Slip>
}

fn first_draft(piece: Piece, id: Int?) -> RuleDraft {
  if id is some(known) and piece.rules.get(known) is some(rule) { return RuleDraft.of(rule) }
  RuleDraft { start: StartDraft { row: RowNumber.of(piece.current_row()) } }
}

// Returns the piece as it would be with the rule saved.
fn with_rule(take piece: Piece, id: Int?, rule: Rule) -> Piece {
  if id is some(known) { piece.change_rule(known, rule) } else { piece.add_rule(rule) }
  piece
}

view StageFields(edit draft: RuleDraft) {
  for index in 0..@draft.stages.size {
    is_last = index == @draft.stages.size - 1
    <div class="pair stage">
      <label>
        if index == 0 { "Every … rows" } else { "Then every … rows" }
        <input required inputmode="numeric" value={edit @draft.stages[index].gap}/>
      </label>
      if is_last and @draft.has_count() {
        <label>
          "Until … stitches" <input required inputmode="numeric" value={edit @draft.until}/>
        </label>
      } else {
        <label>
          if index == 0 { "Times, with the first" } else { "More times" }
          <input
            required={not is_last}
            inputmode="numeric"
            placeholder={if is_last { "To the end" }}
            value={edit @draft.stages[index].times}
          />
        </label>
      }
    </div>
  }
  <div class="row">
    <button
      type="button"
      class="ghost small"
      on.click={@draft.stages.push(StageDraft { gap: none })}
    >
      <Icon name={icons.plus}/>"Then a new rhythm"
    </button>
    if @draft.stages.size > 1 {
      <button type="button" class="ghost small end" on.click={_ = @draft.stages.pop()}>
        "Drop the last"
      </button>
    }
  </div>
}

fn flaw_in_draft(piece: Piece, id: Int, draft: RuleDraft) -> Text? {
  flaw_words(piece.rules_with(id, try draft.rule()))
}

fn flaw_words(rules: Map<Int, Rule>) -> Text? {
  match try flaw_in(rules) {
    :no_leader(followers) => "{names(rules, followers)} would have no rule to follow."
    :no_last_turn(leader, followers) => "{names(rules, followers)} can't follow {words.rule_name(rules, leader)}'s last turn if that rule goes on to the end."
    :circle(members) => "{names(rules, members)} would wait for each other in a circle."
  }
}

fn names(rules: Map<Int, Rule>, ids: [Int]) -> Text {
  words.list(ids.map(id => words.rule_name(rules, id)))
}
