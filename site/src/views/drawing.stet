// A scale drawing of a piece, made from its rows.
import ../knitting/outline { Span, outline }
import ../knitting/piece { Piece }

// A stitch is about a third wider than it's tall.
const half_stitch = 2
const row_height = 3
const margin = 14

// Draws the first `rows_on_needle` rows as fabric, and the rest as a dashed outline. Those are rows
// to come, unless `is_ripping` says that they're about to go.
pub view Drawing(piece: Piece, rows_on_needle: Size, is_ripping: Bool = false) {
  spans = outline(piece)
  left = half_stitch * (spans.map(span => span.left).min() else 0) - margin
  right = half_stitch * (spans.map(span => span.right).max() else 0) + margin
  top = y_of(piece.rows_done()) - margin
  is_done = piece.is_finished() and rows_on_needle == piece.rows_done()

  <svg
    class="drawing"
    viewBox="{left} {top} {right - left} {margin - top}"
    role="img"
    aria-label="The shape of {piece.name}"
  >
    <polygon
      class="rest"
      class.ripping={is_ripping}
      points={points(spans, rows_on_needle, piece.rows_done())}
    />
    <polygon class="fabric" points={points(spans, 0, rows_on_needle)}/>
    for index, row in piece.register.rows[..rows_on_needle] key index {
      span = spans[index + 1]
      x = half_stitch * Int(piece.register.cast_on).clamp(span.left, span.right)
      for position, entry in row.worked_entries() key position {
        :cable(lean) = entry.work else continue
        reach = if lean == :left { -7 } else { 7 }
        <line
          class="cable"
          x1={x - reach}
          y1={y_of(index) + 5}
          x2={x + reach}
          y2={y_of(index) - 5}
        />
      }
    }
    if not is_done {
      <Needle span={spans[rows_on_needle]} y={y_of(rows_on_needle)}/>
    }
  </svg>
}

view Needle(span: Span, y: Int) {
  knob = half_stitch * span.left - 10

  <line class="needle" x1={knob} y1={y} x2={half_stitch * span.right + 12} y2={y}/>
  <circle cx={knob} cy={y} r="2.5"/>
}

// The texture that fills every drawing. The page draws this once.
pub view Stockinette() {
  <svg class="texture" width="0" height="0" aria-hidden="true">
    <pattern id="stockinette" width="4" height="3" patternUnits="userSpaceOnUse">
      <rect width="4" height="3"/>
      <path d="M0.4 0.2 2 2.8 3.6 0.2"/>
    </pattern>
  </svg>
}

fn y_of(rows: Int) -> Int { -rows * row_height }

// Goes up the left edge from one row to another, and back down the right edge.
fn points(spans: [Span], from: Size, to: Size) -> Text {
  var corners = List<Text>()
  for row in from..=to { corners.push("{half_stitch * spans[row].left},{y_of(row)}") }
  for row in reverse from..=to { corners.push("{half_stitch * spans[row].right},{y_of(row)}") }
  corners.join(" ")
}
