// The form for casting on a new piece, or changing the particulars of one.
import ../knitting/method { Method }
import ../knitting/piece { Piece }
import ../knitting/work { Stitches }
import ../screens
import ../store
import ../words
import ./slip { Slip }

// `id` is none for a new piece.
pub view PieceForm(id: Int?, on.close) {
  live piece: Piece? = if id is some(known) { store.basket.pieces.get(known) } else { none }
  live is_begun = (@piece?.rows_done() else 0) > 0
  var name: Text = @piece?.name else ""
  var method: Method = @piece?.method else :flat_from_right_side
  var cast_on: Stitches? = @piece?.register.cast_on
  var is_refused = false
  var opened_with = @piece.map(it => particulars(it))
  live outcome = @opened_with.map(it => outcome_of(it, @piece, @cast_on))

  fn save() {
    (stitches, chosen_method) = (@cast_on else return, @method)
    title: Text = if @name.is_blank() { "Untitled piece" } else { @name.trim() }
    if id is some(known) {
      @is_refused = @outcome is some(:refused(_))
      if @is_refused { return }
      seen = copy @piece else return
      if not store.change_particulars(known, seen, title, chosen_method, stitches) { return }
    } else {
      store.add_piece("casting on {title}", Piece(title, chosen_method, stitches))
      screens.show(:rules)
    }

    on.close()
  }

  <Slip title={if id is none { "New piece" } else { "Particulars" }} on.close={on.close()}>
    <form on.submit={save()}>
      <label>"Name" <input required maxlength="40" placeholder="Collar" value={edit @name}/></label>
      <label>
        "Stitches cast on"
        <input required inputmode="numeric" value={edit @cast_on} on.input={@is_refused = false}/>
      </label>
      if @outcome is some(outcome) and (@is_begun or outcome is :refused(_)) {
        if @is_refused and outcome is :refused(reason) {
          <p class="alert danger" role="alert">"It can't be saved. {reason}"</p>
        } else {
          <p class="remark" role="status">
            match outcome {
              :remark(text) | :refused(text) => "{text}"
            }
          </p>
        }
      }
      <label>
        "Knitted"
        <select disabled={@is_begun} value={edit @method}>
          for choice in Method.all { <option value={choice.name}>{choice.label}</option> }
        </select>
      </label>
      if @is_begun {
        <small>"To change this, rip back to row 1."</small>
      }
      <div class="actions">
        <button class="primary">
          if id is none { "Cast on" } else { "Save" }
        </button>
      </div>
    </form>
  </Slip>
}

data Particulars { name: Text, method: Method, cast_on: Stitches }

fn particulars(piece: Piece) -> Particulars {
  Particulars { name: piece.name, method: piece.method, cast_on: piece.register.cast_on }
}

// What the form has to say about saving the cast-on that she has typed.
type Outcome = remark(Text) | refused(reason: Text)

fn outcome_of(opened_with: Particulars, saved: Piece?, typed: Stitches?) -> Outcome {
  piece = saved else return :refused(words.piece_deleted)
  if particulars(piece) != opened_with {
    return :refused(words.changed_elsewhere("these particulars"))
  }

  cast_on = typed else return :remark("Enter a number of stitches from 1 to 9999.")
  had = piece.stitches()
  if cast_on == piece.register.cast_on { return :remark("You have {words.stitches(had)} now.") }
  corrected = piece.register.with_cast_on(cast_on) catch shortage {
    return :refused("That leaves too few stitches for row {shortage.row}, which you've knitted.")
  }

  :remark("You'll have {words.stitches(corrected.stitches())}, where you had {had.with_commas()}.")
}
