// The form for a new rule or a change to one, which spells out the rows as she types.
import icons { Icon }
import ../knitting/forecast { rows_by_rhythm }
import ../knitting/piece { Piece }
import ../knitting/rule { RowNumber, Rule }
import ../store
import ../words
import ./rule_draft { RuleDraft, StageDraft }
import ./slip { Slip }
import ./start_fields { StartDraft }
import ./work_fields { WorkFields }

const rows_spelled_out = 16

// `id` is none for a new rule.
pub view RuleForm(piece: Piece, id: Int?, on.close) {
  var draft = first_draft(piece, id)

  fn save() {
    rule = @draft.rule() else return
    is_saved = if id is some(known) {
      store.change_piece("the change to {rule.name}", it => it.change_rule(known, rule))
    } else {
      store.change_piece("adding {rule.name}", it => it.add_rule(rule))
    }

    if is_saved { on.close() }
  }

  fn remove(known: Int) {
    if store.change_piece("removing a rule", it => it.remove_rule(known)) { on.close() }
  }

  <Slip title={if id is none { "New rule" } else { "Change a rule" }} on.close={on.close()}>
    <form on.submit={save()}>
      <label>
        "Name"
        <input
          required={@draft.work.choice == :reminder}
          maxlength="60"
          placeholder="Armhole, neck, buttonhole…"
          value={edit @draft.name}
        />
      </label>
      <WorkFields draft={edit @draft.work}/>
      <div class="pair">
        <label>
          "First on row" <input required inputmode="numeric" value={edit @draft.start.row}/>
        </label>
        if @draft.can_repeat() {
          <label class="repeats">
            <input type="checkbox" checked={edit @draft.repeats}/> "Repeats"
          </label>
        }
      </div>
      if @draft.has_rhythm() { <StageFields stages={edit @draft.stages}/> }
      <div class="preview" role="status">
        if @draft.rule() is some(rule) {
          <Preview piece={piece} id={id} rule={rule}/>
        } else {
          <p>"Fill in the numbers to see which rows it falls on."</p>
        }
      </div>
      <div class="actions">
        if id is some(known) {
          <button type="button" on.click={remove(known)}>"Remove rule"</button>
        }
        <button class="primary">"Save rule"</button>
      </div>
    </form>
  </Slip>
}

fn first_draft(piece: Piece, id: Int?) -> RuleDraft {
  if id is some(known) and piece.rules.get(known) is some(rule) { return RuleDraft.of(rule) }
  RuleDraft { start: StartDraft { row: RowNumber.of(piece.current_row()) } }
}

view StageFields(edit stages: List<StageDraft>) {
  for index in 0..@stages.size {
    is_last = index == @stages.size - 1
    <div class="pair stage">
      <label>
        if index == 0 { "Every … rows" } else { "Then every … rows" }
        <input required inputmode="numeric" value={edit @stages[index].gap}/>
      </label>
      <label>
        if index == 0 { "Times, with the first" } else { "More times" }
        <input
          required={not is_last}
          inputmode="numeric"
          placeholder={if is_last { "To the end" }}
          value={edit @stages[index].times}
        />
      </label>
    </div>
  }
  <div class="row">
    <button type="button" class="ghost small" on.click={@stages.push(StageDraft { gap: none })}>
      <Icon name={icons.plus}/>"Then a new rhythm"
    </button>
    if @stages.size > 1 {
      <button type="button" class="ghost small end" on.click={_ = @stages.pop()}>
        "Drop the last"
      </button>
    }
  </div>
}

// Returns the piece as it would be with the rule saved.
fn with_rule(take piece: Piece, id: Int?, rule: Rule) -> Piece {
  if id is some(known) { piece.change_rule(known, rule) } else { piece.add_rule(rule) }
  piece
}

view Preview(piece: Piece, id: Int?, rule: Rule) {
  (tried, saved_as) = (with_rule(piece, id, rule), id else piece.unused_rule_id())
  progress = tried.progress(saved_as)
  rows = rows_by_rhythm(tried, saved_as, rows_spelled_out + 1)

  if rows.is_empty() {
    <p>"It has had all its turns, and won't fall due again."</p>
  } else {
    <p>"It will fall on {spell_out(rows)}{sides(piece, rows)}."</p>
  }
  if progress.last_row is some(last) {
    <small>
      "It has had {progress.turns.with_noun("turn", "turns")}, the last on row {last}. Rows that you've knitted stay as they are."
    </small>
  } else if rule.start is :row(row) and row < piece.current_row() {
    <small>"Row {row} is already knitted and stays as it is, so the rule starts later."</small>
  }
}

fn spell_out(rows: [Int]) -> Text {
  if rows.size <= rows_spelled_out { return words.row_list(rows) }
  "rows {rows[..rows_spelled_out].map(row => "{row}").join(", ")} and so on"
}

fn sides(piece: Piece, rows: [Int]) -> Text {
  side = piece.method.side_of(rows[0])
  if piece.method == :round { return "" }
  if rows.all(row => piece.method.side_of(row) == side) {
    ", on the {side.name} side"
  } else {
    ", on both sides"
  }
}
