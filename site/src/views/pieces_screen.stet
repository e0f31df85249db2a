// Every piece in the basket.
import icons { Icon }
import widgets/dialog
import widgets/menus
import ../knitting/forecast { as_planned }
import ../knitting/piece { Piece }
import ../screens
import ../store
import ../words
import ./drawing { Drawing }
import ./housekeeping { Housekeeping }
import ./piece_form { PieceForm }
import ./undo_button { UndoButton }

pub view PiecesScreen() {
  var is_adding = false

  // Its form isn't on its card, since it has to outlast a piece that another tab deletes.
  var editing: Int? = none

  <div class="leaf">
    if store.basket.pieces.size == 0 {
      <p class="remark">"Nothing is on the needles. Start a piece, and then enter its rules."</p>
    }
    <ul class="pieces" tabindex="-1">
      for id, piece in store.basket.pieces key id {
        <PieceCard id={id} piece={piece} on.choose={@editing = id}/>
      }
    </ul>
    <Housekeeping/>
  </div>
  <footer class="dock">
    <UndoButton/>
    <button class="primary" on.click={@is_adding = true}>"Start a piece"</button>
  </footer>
  if @is_adding { <PieceForm id={none} on.close={@is_adding = false}/> }
  if @editing is some(id) { <PieceForm id={id} on.close={@editing = none}/> }
}

view PieceCard(id: Int, piece: Piece, on.choose) {
  live planned = as_planned(piece)

  fn pick_up() {
    store.pick_up(id)
    screens.show(:row)
  }

  <li class.in-hand={store.basket.in_hand == id}>
    <button class="plain" aria-label="Open {piece.name}" on.click={pick_up()}>
      <span class="sketch"><Drawing piece={@planned} rows_on_needle={piece.rows_done()}/></span>
      <strong>{piece.name}</strong>
      <small>{standing(piece)}</small>
    </button>
    <menus.Menu class="ghost icon more" aria-label="More for {piece.name}">
      view label() { <Icon name={icons.ellipsis_vertical}/> }
      <menus.MenuItem on.click={on.choose()}>"Change particulars"</menus.MenuItem>
      <menus.MenuItem on.click={delete(id, piece)}>"Delete piece"</menus.MenuItem>
    </menus.Menu>
  </li>
}

fn standing(piece: Piece) -> Text {
  if piece.is_finished() { return "Finished, {words.rows(piece.rows_done())}" }
  "Row {piece.current_row()}, {words.stitches(piece.stitches())}"
}

action delete(id: Int, piece: Piece) {
  skip if running

  detail = "Its rules and its register will go too."
  if await dialog.confirm(
    "Delete {piece.name}?",
    detail: detail,
    accept: "Delete",
    is_destructive: true,
  ) {
    store.remove_piece("deleting {piece.name}", id, piece)
  }
}
