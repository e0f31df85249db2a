// This folder has the promises that span several steps. The page calls none of its functions. Each
// takes the steps with the real code, so that its claims can say how they end, for every input.
import ../piece { Piece }
import ../rule { Progress }

// A turn never slips away as she knits towards it, and the row that it's on uses up just that one.
pub fn knitting_keeps_every_turn(take piece: Piece, id: Int, now: Moment?) -> Bool {
  claim result

  (promised, before, row) = (piece.next_turn(id), piece.progress(id), piece.current_row())
  spec was = piece
  if not piece.knit(now) { return true }
  prove piece.register.rows == was.register.rows + [piece.register.rows[row - 1]]
  prove piece.register.rows[row - 1].has(:rule(id)) == (promised == row)
  prove identical(piece.rules, was.rules)
  prove piece.progress(id).turns == before.turns + (if promised == row { 1 } else { 0 })
  prove if promised == row { piece.progress(id).last_row == row }
  prove if promised != row { piece.progress(id).last_row == before.last_row }

  if promised == row {
    piece.progress(id) == Progress { turns: before.turns + 1, last_row: row }
  } else {
    piece.progress(id) == before and piece.next_turn(id) == promised
  }
}

pub fn she_lands_where_the_preview_showed(take piece: Piece, rows_kept: Size) -> Bool {
  claim result

  preview = piece.ripped_to(rows_kept)
  piece.rip_back(rows_kept)
  piece == preview
}
