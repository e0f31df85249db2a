// The form that starts a finished piece's partner, and shows the two side by side.
import ../knitting/forecast { as_planned }
import ../knitting/piece { Piece }
import ../store
import ./drawing { Drawing }
import ./slip { Slip }

pub view PartnerForm(original: Piece, on.close) {
  var name = suggested_name(original.name)
  var is_mirrored = false
  live preview = as_planned(original.partner("its partner", @is_mirrored))

  fn cast_on() {
    title: Text = if @name.is_blank() { suggested_name(original.name) } else { @name.trim() }
    partner = original.partner(title, @is_mirrored)
    store.add_piece("casting on {title}", partner)
    on.close()
  }

  <Slip title="Make its partner" on.close={on.close()}>
    <form on.submit={cast_on()}>
      <p class="remark">
        "It will repeat what you really knitted, with everything that you added and nothing that you skipped."
      </p>
      <div class="pair twins">
        <Drawing piece={original} rows_on_needle={original.rows_done()}/>
        <Drawing piece={@preview} rows_on_needle={@preview.rows_done()}/>
      </div>
      <label>"Name" <input maxlength="40" value={edit @name}/></label>
      <label><input type="checkbox" role="switch" checked={edit @is_mirrored}/> "Mirror it"</label>
      <small>
        "Mirroring swaps left and right in shaping and cables. A flat piece's bind-off may move by a row."
      </small>
      <div class="actions">
        <button class="primary">"Cast on {original.register.cast_on}"</button>
      </div>
    </form>
  </Slip>
}

fn suggested_name(original: Str) -> Text {
  swapped = original.split(' ').list().map(word => opposite(word)).join(" ")
  if swapped == original { "{original} 2" } else { swapped }
}

fn opposite(word: Str) -> Text {
  match word {
    "Left" => "Right"
    "Right" => "Left"
    "left" => "right"
    "right" => "left"
    "First" => "Second"
    else => word
  }
}

expect suggested_name("Sleeve, right") == "Sleeve, left"
expect suggested_name("Bright sock") == "Bright sock 2"
