// This takes the counter's place once a piece is finished.
import ../knitting/piece { Piece }
import ../store
import ../words
import ./drawing { Drawing }
import ./partner_form { PartnerForm }
import ./rip_back { RipBack }
import ./undo_button { UndoButton }

pub view FinishedScreen(piece: Piece) {
  var is_pairing = false
  var is_ripping = false

  <div class="leaf">
    <div class="finished">
      <Drawing piece={piece} rows_on_needle={piece.rows_done()}/>
      <h2 class="stamp">"Finished"</h2>
    </div>
    <p class="remark" role="status">
      "{piece.name} took {words.rows(piece.rows_done())}, and "
      if piece.stitches() == 0 {
        "is bound off."
      } else {
        "has {words.stitches(piece.stitches())} on hold."
      }
    </p>
    <div class="pair">
      if piece.stitches() > 0 {
        <button on.click={store.change_piece("taking up {piece.name}", it => it.take_up())}>
          "Keep knitting"
        </button>
      }
      <button on.click={@is_ripping = true}>"Rip back"</button>
    </div>
  </div>
  <footer class="dock">
    <UndoButton/>
    <button class="primary" on.click={@is_pairing = true}>"Make its partner"</button>
  </footer>
  if @is_pairing {
    <PartnerForm original={piece} on.close={@is_pairing = false}/>
  }
  if @is_ripping {
    <RipBack piece={piece} suggested_row={piece.rows_done()} on.close={@is_ripping = false}/>
  }
}
