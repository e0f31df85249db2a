// She counts the stitches on her needle, and is shown what could explain any difference.
import ../knitting/count_check/recount { accept_count }
import ../knitting/count_check/search { explain, may_have_tapped_too_soon }
import ../knitting/piece { Piece }
import ../knitting/work { Stitches }
import ../store
import ./explanations { Explanations }
import ./slip { Slip }
import ./withdrawn { Withdrawn }

// `on.rip` has the row that she wants to go back to.
pub view CheckCount(piece: Piece, on.close, on.rip: Int, on.count_row) {
  var typed: Stitches? = none
  var counted: Stitches? = none

  <Slip title="Check the count" on.close={on.close()}>
    <form class="count" on.submit={@counted = @typed}>
      <label>
        "Stitches on your needle"
        <input
          required
          autofocus
          inputmode="numeric"
          value={edit @typed}
          on.input={@counted = none}
        />
      </label>
      <button class.primary={@counted is none}>"Check"</button>
    </form>
    match @counted {
      none => <p class="remark">"Count them before you begin row {piece.current_row()}."</p>
      some(count) if count == piece.stitches() => <p class="verdict" role="status">
        "That agrees with the register."
      </p>
      some(count) => <Disagreement
        piece={piece}
        counted={count}
        on.close={on.close()}
        on.rip={on.rip(value)}
        on.count_row={on.count_row()}
      />
    }
  </Slip>
}

view Disagreement(piece: Piece, counted: Stitches, on.close, on.rip: Int, on.count_row) {
  live difference = counted - piece.stitches()
  live comparison = if @difference > 0 { "more" } else { "fewer" }
  live explanations = explain(piece, counted)

  fn accept(count: Stitches) {
    if store.rewrite_piece("the recount", it => accept_count(edit it, count)) { on.close() }
  }

  <p class="verdict wrong" role="status">
    "That's {@difference.abs()} {@comparison} than the {piece.stitches()} you should have."
  </p>
  if piece.planned_row()?.stitches == counted {
    <p class="untapped">
      "It's the right count for after row {piece.current_row()}. Did you knit it without tapping?"
      <button on.click={on.count_row()}>"Yes, count it"</button>
    </p>
  }
  if may_have_tapped_too_soon(piece, counted) {
    <p class="too-soon">
      <span>
        "It's the right count for before row {piece.rows_done()}. Did you tap for that row too soon?"
      </span>
      <button on.click={on.rip(piece.rows_done())}>"Yes, go back…"</button>
    </p>
  }
  if @explanations.is_empty() {
    <p class="remark">"No likely slip in the recent shaping explains that."</p>
  } else {
    <Explanations
      piece={piece}
      explanations={@explanations}
      on.close={on.close()}
      on.rip={on.rip(value)}
    />
  }
  <Withdrawn choice="Carrying on" make_ups={piece.make_ups()} row={piece.current_row()}/>
  <button class="link accept" on.click={accept(counted)}>"Just carry on from {counted}"</button>
}
