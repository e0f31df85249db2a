// The history of a piece, with the newest row first, under the sum that gives its count.
import fields
import extra/data_table
import ../knitting/piece { Piece }
import ../knitting/register { Register }
import ../knitting/row { Entry }
import ../words
import ./rip_back { RipBack }

data Line { number: Int, side: Text, entries: List<Text>, change: Int, stitches: Int }
pub Line is fields.Fields

pub view RegisterScreen(piece: Piece) {
  var hides_plain_rows = false
  var ripping_to: Int? = none
  live lines = lines_of(piece).filter(line => not (@hides_plain_rows and line.entries.is_empty()))
  live columns = [
    data_table.column("number", "Row", width: 64),
    data_table.column("worked", "Worked", cell_class: "wrap", has_data: false),
    data_table.column("change", "±", sortable: false, width: 48),
    data_table.column("stitches", "Count", sortable: false, width: 52),
  ]
  live table = data_table.table(
    @lines,
    line => "{line.number}",
    @columns,
    default_sort: "-number",
    is_paged: false,
  )

  <div class="leaf register">
    <Account register={piece.register}/>
    <div class="row">
      <label><input type="checkbox" checked={edit @hides_plain_rows}/> "Hide plain rows"</label>
      <small class="muted end">"Tap a number to rip back."</small>
    </div>
    <data_table.Table
      class="lines"
      table={@table}
      label="Rows knitted"
      empty="There are no rows to show yet."
      cards={false}
    >
      view cell(line, field) {
        match field {
          "number" => <RowLink line={line} on.choose={@ripping_to = line.number}/>
          "worked" => for index, entry in line.entries key index { <p>{entry}</p> }
          "change" => "{words.signed(line.change)}"
          else => "{@table.cell_text(line, field)}"
        }
      }
    </data_table.Table>
  </div>
  if @ripping_to is some(row) {
    <RipBack piece={piece} suggested_row={row} on.close={@ripping_to = none}/>
  }
}

view RowLink(line: Line, on.choose) {
  <button class="link" aria-label="Rip back to row {line.number}" on.click={on.choose()}>
    {line.number}
  </button>
  <small>" {line.side}"</small>
}

view Account(register: Register) {
  <dl class="account">
    <div><dt>"Cast on"</dt><dd>{register.cast_on}</dd></div>
    <div><dt>"Increased"</dt><dd>"+{register.total(:increase)}"</dd></div>
    <div><dt>"Decreased"</dt><dd>"−{register.total(:decrease)}"</dd></div>
    <div><dt>"Bound off"</dt><dd>"−{register.total(:bind_off)}"</dd></div>
    <div><dt>"Stitches"</dt><dd>"={register.stitches()}"</dd></div>
  </dl>
}

fn lines_of(piece: Piece) -> List<Line> {
  var lines = List<Line>(), before: Int = piece.register.cast_on
  for index, row in piece.register.rows {
    reached = piece.reached_on(index + 1).map(measurement => "Reached “{measurement}”")
    lines.push(Line {
      number: index + 1,
      side: piece.method.side_of(index + 1).initials,
      entries: reached + row.entries.map(entry => entry_words(entry)),
      change: row.stitches - before,
      stitches: row.stitches,
    })

    before = row.stitches
  }

  lines
}

fn entry_words(entry: Entry) -> Text {
  var text = copy entry.name
  if entry.is_skipped {
    text += ": not worked"
  } else if entry.work != :reminder {
    text += ": {words.describe(entry.work).lower_ascii()}"
  }

  if entry.source is :by_hand(_) { text += " (added)" }
  if entry.is_corrected { text += " (corrected)" }
  text
}
