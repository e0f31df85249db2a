// The shape of a piece, seen from the right side with its cast-on at the bottom.
import ./method { Side }
import ./piece { Piece }
import ./row { Entry }

// Where a row begins and ends. The unit is half a stitch, so that any change can be shared between
// the two edges.
pub data Span { left: Int, right: Int }

// Returns the cast-on's span, and then each row's.
pub fn outline(piece: Piece) -> List<Span> {
  var span = Span { left: 0, right: 2 * piece.register.cast_on }
  var spans: List<Span> = [span]
  for index, row in piece.register.rows {
    for entry in row.entries {
      at_left = share_at_left(entry, piece.method.side_of(index + 1))
      span.left -= at_left * entry.change()
      span.right += (2 - at_left) * entry.change()
    }

    spans.push(span)
  }

  spans
}

// Returns how many halves of an entry's change are at the left edge. A right-side row is worked
// from right to left, and a wrong-side row comes back.
fn share_at_left(entry: Entry, side: Side) -> Int {
  :shape(shaping) = entry.work else return 1
  match shaping.place {
    :start => if side == :right { 0 } else { 2 }
    :end => if side == :right { 2 } else { 0 }
    :each_end | :middle | :across => 1
  }
}
