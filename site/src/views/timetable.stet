// A chart of the next few rows, with a lane for each instruction, which shows where they coincide.
import ../knitting/forecast { Lane, timetable }
import ../knitting/piece { Piece }
import ../knitting/work { Work }
import ../words

const rows_shown = 10

pub view Timetable(piece: Piece) {
  live lanes = timetable(piece, rows_shown)

  <section class="timetable">
    <h2>"Coming up"</h2>
    if @lanes.is_empty() {
      <p class="muted">"Nothing to show for the next {rows_shown} rows."</p>
    } else {
      <div class="chart">
        <div class="lane numbers" aria-hidden="true">
          <span>"Row"</span>
          for column in 0..rows_shown { <b><span>{piece.current_row() + column}</span></b> }
        </div>
        for lane in @lanes key lane.name {
          <div class="lane" role="img" aria-label={spoken(lane, piece.current_row())}>
            <span>{lane.name}</span>
            for column, works in lane.cells key column {
              <b><span>{works.map(it => symbol(it)).join("")}</span></b>
            }
          </div>
        }
      </div>
    }
  </section>
}

fn symbol(work: Work) -> Text {
  match work {
    :shape(_) => words.signed(work.change())
    :cable(_) => "×"
    :reminder => "•"
    :bind_off_all => "off"
  }
}

fn spoken(lane: Lane, first_row: Int) -> Text {
  var numbers = List<Int>()
  for column, works in lane.cells {
    if not works.is_empty() { numbers.push(first_row + column) }
  }

  "{lane.name} on {words.row_list(numbers)}"
}
