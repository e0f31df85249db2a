// Ripping back. What that does to the rules is proved in promises/ripping.stet.
part of piece

// Undoes all but the first `rows_kept` rows, along with what was added, skipped or reached on them.
pub fn Piece.rip_back(edit self, rows_kept: Size) {
  claim @register.rows == (old @register.rows)[..min(rows_kept, old @rows_done())]
  claim @register.cast_on == old @register.cast_on and identical(@rules, old @rules)
  claim if rows_kept < old @rows_done() {
    @departures == Departures {} and not @is_put_away
  } else {
    identical(self, old self)
  }

  // It forgets just the measurements and the stops that were on those rows, or on the current one.
  claim @method == old @method
  claim if rows_kept < old @rows_done() {
    (every words: Text {
      @reached.get(words) == if_kept((old @reached).get(words), rows_kept)
    })
      and (every id: Int {
        @stopped.get(id) == if_kept((old @stopped).get(id), rows_kept)
      })
  }

  if rows_kept >= @rows_done() { return }
  @register.keep_first(rows_kept)
  @reached.retain((_, row) => row <= rows_kept)
  @stopped.retain((_, row) => row <= rows_kept)
  @departures = Departures {}
  @is_put_away = false
}

// Returns the row on which something was noted, unless that row is ripped out.
internal spec fn if_kept(noted: Size?, rows_kept: Size) -> Size? {
  if noted is some(row) and row <= rows_kept { row } else { none }
}

// Returns the piece as it would be after ripping back, for a preview.
pub fn Piece.ripped_to(self, rows_kept: Size) -> Piece {
  var piece = self
  piece.rip_back(rows_kept)
  piece
}
