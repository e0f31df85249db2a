// The form for casting on a new piece, or changing the particulars of one.
import ../knitting/method { Method }
import ../knitting/piece { Piece }
import ../knitting/work { Stitches }
import ../screens
import ../store
import ../words
import ./clash { particulars_of, refusal_to_save }
import ./slip { Slip }

// `id` is none for a new piece.
pub view PieceForm(id: Int?, on.close) {
  live saved: Piece? = if id is some(known) { store.basket.pieces.get(known) } else { none }
  live is_begun = (@saved?.rows_done() else 0) > 0
  var name: Text = @saved?.name else ""
  var method: Method = @saved?.method else :flat_from_right_side
  var cast_on: Stitches? = @saved?.register.cast_on
  live new_count = @saved.map(piece => count_from(piece, @cast_on))

  var opened = @saved.map(piece => particulars_of(piece))
  live clash = @opened?.clash(@saved)
  live objection: Text? = @clash else @new_count?.flaw()

  // The refusal takes the status's place, so it follows the objection until she types a cast-on.
  var has_been_refused = false
  live refusal: Text? = if @has_been_refused { refusal_to_save(@objection) } else { none }
  live remark: Text? = if @is_begun { @new_count?.remark() } else { none }

  fn save() {
    (stitches, chosen_method) = (@cast_on else return, @method)
    title: Text = if @name.is_blank() { "Untitled piece" } else { @name.trim() }
    if id is some(known) {
      @has_been_refused = @objection is not none
      if @has_been_refused { return }
      seen = copy @saved else return
      if not store.change_particulars(known, seen, title, chosen_method, stitches) { return }
    } else {
      store.add_piece("casting on {title}", Piece(title, chosen_method, stitches))
      screens.show(:rules)
    }

    on.close()
  }

  <Slip title={if id is none { "New piece" } else { "Particulars" }} on.close={on.close()}>
    <form on.submit={save()}>
      <label>"Name" <input required maxlength="40" placeholder="Collar" value={edit @name}/></label>
      <label>
        "Stitches cast on"
        <input
          required
          inputmode="numeric"
          value={edit @cast_on}
          on.input={@has_been_refused = false}
        />
      </label>
      if @refusal is some(reason) {
        <p class="alert danger" role="alert">{reason}</p>
      } else if (@objection else @remark) is some(status) {
        <p class="remark" role="status">{status}</p>
      }
      <label>
        "Knitted"
        <select disabled={@is_begun} value={edit @method}>
          for choice in Method.all { <option value={choice.name}>{choice.label}</option> }
        </select>
      </label>
      if @is_begun {
        <small>"To change this, rip back to row 1."</small>
      }
      <div class="actions">
        <button class="primary">
          if id is none { "Cast on" } else { "Save" }
        </button>
      </div>
    </form>
  </Slip>
}

// What her count would be on the cast-on that she has typed.
type NewCount = unknown | same(Int) | changed(from: Int, to: Int) | too_few(row: Int)

fn count_from(piece: Piece, typed: Stitches?) -> NewCount {
  cast_on = typed else return :unknown
  if cast_on == piece.register.cast_on { return :same(piece.stitches()) }
  corrected = piece.register.with_cast_on(cast_on) catch shortage { return :too_few(shortage.row) }
  :changed(piece.stitches(), corrected.stitches())
}

fn NewCount.flaw(self) -> Text? {
  :too_few(row) = self else return none
  "That leaves too few stitches for row {row}, which you've knitted."
}

fn NewCount.remark(self) -> Text? {
  match self {
    :unknown => "Enter a number of stitches from 1 to 9999."
    :same(count) => "You have {words.stitches(count)} now."
    :changed(from, to) => "You'll have {words.stitches(to)}, where you had {from.with_commas()}."
    :too_few(_) => none
  }
}
