// The screen that stays open while she knits.
import widgets/relative_time { RelativeTime }
import ../knitting/piece { Piece }
import ../store
import ./add_shaping { AddShaping }
import ./check_count { CheckCount }
import ./due_list { DueList }
import ./figures { Figures }
import ./measurements { Measurements }
import ./rip_back { RipBack }
import ./timetable { Timetable }
import ./undo_button { UndoButton }

type OpenSlip = add_shaping | check_count | rip_back(row: Int)

pub view RowScreen(piece: Piece) {
  var slip: OpenSlip? = none

  <div class="leaf">
    if store.is_first_visit {
      <p class="welcome">"This cardigan is a sample. Start your own in Pieces."</p>
    }
    <Figures piece={piece} count_caption="Stitches now"/>
    <DueList piece={piece}/>
    <Measurements piece={piece}/>
    <div class="pair tools">
      <button on.click={@slip = :add_shaping}>"Add shaping"</button>
      <button on.click={@slip = :check_count}>"Check count"</button>
      <button disabled={piece.rows_done() == 0} on.click={@slip = :rip_back(piece.rows_done())}>
        "Rip back"
      </button>
    </div>
    <Timetable piece={piece}/>
    if piece.rows_done() > 0 {
      <button
        class="link"
        on.click={store.change_piece("finishing {piece.name}", it => it.put_away())}
      >
        "Finish here, with the stitches on hold"
      </button>
    }
  </div>
  <footer class="dock">
    <UndoButton/>
    <RowButton piece={piece}/>
  </footer>
  match @slip {
    none => {}
    some(:add_shaping) => <AddShaping piece={piece} on.close={@slip = none}/>
    some(:check_count) => <CheckCount
      piece={piece}
      on.close={@slip = none}
      on.rip={@slip = :rip_back(value)}
      on.count_row={
        count_row()
        @slip = none
      }
    />
    some(:rip_back(row)) => <RipBack piece={piece} suggested_row={row} on.close={@slip = none}/>
  }
}

// A thumb can bounce, and no row is knitted this quickly.
const bounce_time = 400ms

action count_row() {
  skip if running

  piece = store.piece else return
  (description, now) = ("row {piece.current_row()} of {piece.name}", Clock.now())
  store.change_piece(description, it => it.knit(now))
  await sleep(bounce_time)
}

view RowButton(piece: Piece) {
  <button
    class="primary thumb"
    aria-label="Row {piece.current_row()} done"
    disabled={piece.planned_row() is none}
    on.click={count_row()}
  >
    <strong>"Row {piece.current_row()} done"</strong>
    // This answers the question that every counter raises: did I tap for the last row?
    if piece.register.rows.last()?.knitted_at is some(moment) {
      <small>
        "Row {piece.rows_done()} was entered " <RelativeTime at={moment} is_past={true}/>
      </small>
    } else {
      <small>"Tap at the end of the row"</small>
    }
  </button>
}
