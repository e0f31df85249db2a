// The form for casting on a new piece, or changing the particulars of one.
import ../knitting/piece { Method, Piece }
import ../knitting/work { Stitches }
import ../screens
import ../store
import ./slip { Slip }

// `id` is none for a new piece.
pub view PieceForm(id: Int?, on.close) {
  live piece: Piece? = if id is some(known) { store.basket.pieces.get(known) } else { none }
  live is_begun = (@piece?.rows_done() else 0) > 0
  var name: Text = @piece?.name else ""
  var method: Method = @piece?.method else :flat_from_right_side
  var cast_on: Stitches? = @piece?.register.cast_on

  fn save() {
    (stitches, chosen_method) = (@cast_on else return, @method)
    title: Text = if @name.is_blank() { "Untitled piece" } else { @name.trim() }
    if id is some(known) {
      seen = copy @piece else return
      is_saved = store.change_piece_by_id("the change to {title}", known, seen, it => {
        it.name = title
        it.cast_on_again(chosen_method, stitches)
      })

      if not is_saved { return }
    } else {
      store.add_piece("casting on {title}", Piece(title, chosen_method, stitches))
      screens.show(:rules)
    }

    on.close()
  }

  <Slip title={if id is none { "New piece" } else { "Particulars" }} on.close={on.close()}>
    <form on.submit={save()}>
      <label>"Name" <input required maxlength="40" placeholder="Collar" value={edit @name}/></label>
      <label>
        "Stitches cast on"
        <input required inputmode="numeric" disabled={@is_begun} value={edit @cast_on}/>
      </label>
      <label>
        "Knitted"
        <select disabled={@is_begun} value={edit @method}>
          for choice in Method.all { <option value={choice.name}>{choice.label}</option> }
        </select>
      </label>
      if @is_begun {
        <small>"To change how it was cast on, rip back to row 1."</small>
      }
      <div class="actions">
        <button class="primary">
          if id is none { "Cast on" } else { "Save" }
        </button>
      </div>
    </form>
  </Slip>
}
