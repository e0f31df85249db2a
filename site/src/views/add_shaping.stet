// Shaping that she decides on as she goes, for the current row alone.
import ../knitting/piece { Piece }
import ../store
import ./slip { Slip }
import ./work_fields { WorkDraft, WorkFields }

pub view AddShaping(piece: Piece, on.close) {
  var draft = WorkDraft {}
  var reason = ""

  fn add() {
    work = @draft.work() else return
    name: Text = if @reason.is_blank() { "Extra" } else { @reason.trim() }
    description = "adding to row {piece.current_row()}"
    if store.change_piece(description, it => it.add_by_hand(name, work)) { on.close() }
  }

  <Slip title="Add shaping" on.close={on.close()}>
    <form on.submit={add()}>
      <WorkFields draft={edit @draft}/>
      <label>
        "Note"
        <input
          required={@draft.choice == :reminder}
          maxlength="60"
          placeholder="A little wider"
          value={edit @reason}
        />
      </label>
      <div class="actions"><button class="primary">"Add to row {piece.current_row()}"</button></div>
    </form>
  </Slip>
}
