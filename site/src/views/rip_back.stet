// Ripping back, with a preview of the row that she'll land on. Nothing changes until she confirms.
import icons { Icon }
import ../knitting/piece { Piece }
import ../screens
import ../store
import ../words
import ./drawing { Drawing }
import ./figures { Figures }
import ./slip { Slip }

pub view RipBack(piece: Piece, suggested_row: Int, on.close) {
  var chosen: Int? = suggested_row
  live landing_row: Int? = if @chosen is some(row) and 1 <= row <= piece.rows_done() {
    row
  } else {
    none
  }

  live slider_row = @landing_row else piece.rows_done()

  fn rip() {
    row = @landing_row else return
    if not store.rewrite_piece("ripping back {piece.name}", it => it.rip_back(row - 1)) { return }
    screens.show(:row)
    on.close()
  }

  <Slip title="Rip back" on.close={on.close()}>
    <div class="stepper">
      <label for="landing-row">"Land on row"</label>
      <button
        class="icon"
        aria-label="One row earlier"
        disabled={@slider_row <= 1}
        on.click={@chosen = @slider_row - 1}
      >
        <Icon name={icons.minus}/>
      </button>
      <input id="landing-row" inputmode="numeric" value={edit @chosen}/>
      <button
        class="icon"
        aria-label="One row later"
        disabled={@slider_row >= piece.rows_done()}
        on.click={@chosen = @slider_row + 1}
      >
        <Icon name={icons.plus}/>
      </button>
    </div>
    <input
      type="range"
      aria-label="Slide to a row"
      min="1"
      max={piece.rows_done()}
      value={@slider_row}
      on.input={@chosen = value}
    />
    <div class="landing">
      if @landing_row is some(row) {
        <Preview piece={piece} landed={piece.ripped_to(row - 1)}/>
      } else {
        <p class="remark" role="status">"Choose a row from 1 to {piece.rows_done()}."</p>
      }
    </div>
    <div class="actions">
      <button class="danger" disabled={@landing_row is none} on.click={rip()}>
        if @landing_row is some(row) {
          "Rip out {words.rows(piece.current_row() - row)}"
        } else {
          "Rip out"
        }
      </button>
    </div>
  </Slip>
}

view Preview(piece: Piece, landed: Piece) {
  due = landed.due().map(entry => "{entry.name}: {words.describe(entry.work)}")
  forgotten = piece.reached.keys().filter(measurement => not landed.reached.has(measurement))

  <Figures piece={landed} count_caption="Stitches then"/>
  <p class="remark">
    if landed.rows_done() == 0 { "Only the cast-on" } else { "Row {landed.rows_done()}" }
    " stays, and you'll knit row {landed.current_row()} next."
  </p>
  if not forgotten.is_empty() {
    <p class="remark forgotten">"Reaching {words.quoted(forgotten)} will be forgotten."</p>
  }
  <div class="details">
    <div>
      <Lines class="then-due" title="Due on that row" lines={due}/>
      <Lines class="rewound" title="Rewound" lines={rewound(piece, landed)}/>
    </div>
    <div class="sketch">
      <Drawing piece={piece} rows_on_needle={landed.rows_done()} is_ripping={true}/>
    </div>
  </div>
}

view Lines(title: Str, lines: [Text], ...section) {
  <section ...>
    <h3>{title}</h3>
    <ul>
      for index, line in lines key index { <li>{line}</li> }
      if lines.is_empty() { <li class="muted">"Nothing"</li> }
    </ul>
  </section>
}

// Counts the turns that each instruction will get back, and the changes by hand that will be lost.
fn rewound(piece: Piece, landed: Piece) -> List<Text> {
  var turns = Map<Text, Int>(), removed = Set<Text>()
  var by_hand = piece.departures.added.size + piece.departures.skipped.size
  for row in piece.register.rows[landed.rows_done()..] {
    for entry in row.entries {
      is_planned = entry.source is :rule(_) | :script(_)
      if entry.is_skipped or entry.is_corrected or not is_planned { by_hand += 1 }
      match entry.source {
        :rule(id) if piece.rules.get(id) is some(rule) => turns.get_or_insert(rule.name, 0) += 1
        :rule(_) => removed.add(entry.name)
        :script(_) => turns.get_or_insert(entry.name, 0) += 1
        :by_hand(_) | :recount => {}
      }
    }
  }

  var lines = List<Text>()
  for name, count in turns { lines.push("{name}, by {count.with_noun("turn", "turns")}") }
  for name in removed {
    lines.push("{name} won't come back, since you removed its rule")
  }

  if by_hand > 0 {
    lines.push("{by_hand.with_noun("change", "changes")} of yours, forgotten")
  }

  lines
}
