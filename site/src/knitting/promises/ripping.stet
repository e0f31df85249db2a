// Ripping back puts her just where she was, and where the preview said.
import ../piece { Piece, if_kept }
import ../timing { alike_pieces_time_alike, timing }

// Whatever has been knitted since, ripping back puts every rule where it was at that row.
pub proof fn ripping_rewinds_every_rule(earlier: Piece, later: Piece, id: Int) {
  require identical(later.rules, earlier.rules)
    and later.register.cast_on == earlier.register.cast_on
  require earlier.rows_done() < later.rows_done()
  require later.register.rows[..earlier.rows_done()] == earlier.register.rows
  require later.method == earlier.method

  // A row has no make-ups when she first comes to it.
  require every added in earlier.departures.added { added.makes_up is none }
  require every words: Text {
    earlier.reached.get(words) == if_kept(later.reached.get(words), earlier.rows_done())
  }

  require every other: Int {
    earlier.stopped.get(other) == if_kept(later.stopped.get(other), earlier.rows_done())
  }

  spec landed = later.ripped_to(earlier.rows_done())
  claim landed.progress(id) == earlier.progress(id)
  claim landed.next_turn(id) == earlier.next_turn(id)
  claim timing(landed, id) == timing(earlier, id)
  claim landed.stitches() == earlier.stitches()

  alike_pieces_time_alike(landed, earlier, id, earlier.rules.size)
}

pub fn she_lands_where_the_preview_showed(take piece: Piece, rows_kept: Size) -> Bool {
  claim result

  preview = piece.ripped_to(rows_kept)
  piece.rip_back(rows_kept)
  piece == preview
}
