// The screen that stays open while she knits.
import widgets/relative_time { RelativeTime }
import ../knitting/piece { Piece }
import ../store
import ./add_shaping { AddShaping }
import ./due_list { DueList }
import ./timetable { Timetable }
import ./undo_button { UndoButton }

pub view RowScreen(piece: Piece) {
  var is_adding = false

  <div class="leaf">
    <Figures piece={piece}/>
    <DueList piece={piece}/>
    <div class="tools">
      <button on.click={@is_adding = true}>"Add shaping"</button>
    </div>
    <Timetable piece={piece}/>
  </div>
  <footer class="dock">
    <UndoButton/>
    <RowButton piece={piece}/>
  </footer>
  if @is_adding {
    <AddShaping piece={piece} on.close={@is_adding = false}/>
  }
}

view Figures(piece: Piece) {
  <dl class="figures" aria-live="polite" aria-atomic="true">
    <div><dt>"Row"</dt><dd class="row-number">{piece.current_row()}</dd></div>
    <div class="facing-{piece.side().name}">
      <dt>"Facing you"</dt><dd class="facing">{piece.side().label}</dd>
    </div>
    <div><dt>"Stitches now"</dt><dd class="count-now">{piece.stitches()}</dd></div>
  </dl>
}

// A thumb can bounce, and no row is knitted this quickly.
const bounce_time = 400ms

action count_row(description: Text) {
  skip if running

  now = Clock.now()
  store.change_piece(description, piece => piece.knit(now))
  await sleep(bounce_time)
}

view RowButton(piece: Piece) {
  <button
    class="primary thumb"
    aria-label="Row {piece.current_row()} done"
    disabled={piece.planned_row() is none}
    on.click={count_row("row {piece.current_row()} of {piece.name}")}
  >
    <strong>"Row {piece.current_row()} done"</strong>
    // This answers the question that every counter raises: did I tap for the last row?
    if piece.register.rows.last()?.knitted_at is some(moment) {
      <small>
        "Row {piece.rows_done()} was entered " <RelativeTime at={moment} is_past={true}/>
      </small>
    } else {
      <small>"Tap at the end of the row"</small>
    }
  </button>
}
