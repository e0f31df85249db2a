// Putting right what the register says: the entries of knitted rows, or the cast-on.
part of piece

// Records that the rows were knitted with these entries, and removes any make-up that this
// withdraws. Returns false if a row would then run short.
pub fn Piece.correct_rows(edit self, entries: [List<Entry>]) -> Bool {
  require entries.size == @register.rows.size

  spec was = old @register
  claim identical(self, Piece { ..old self, register: @register, departures: @departures })
  claim result or @register == was
  claim @departures.skipped == old @departures.skipped
  claim @departures.added
    == (old @departures.added).filter(added => not added.is_withdrawn(was, @register))
  claim if result {
    @rows_done() == was.rows.size and every i, row in @register.rows { row.entries == entries[i] }
  }

  claim every i in 0..entries.size {
    if was.differs_only_on(i, entries) and was.has_room_for(i, entries[i]) {
      result and @stitches() == was.stitches() + was.shift(i, entries[i])
    }
  }

  corrected = @register.reworked(@register.cast_on, entries) catch _ { return false }
  @departures.added.retain(added => not added.is_withdrawn(@register, corrected))
  @register = corrected
  true
}

// The method stays as it is once a row has been knitted. Returns false, and changes nothing, if the
// cast-on is too few for those rows.
pub fn Piece.change_particulars(
  edit self,
  name: Str,
  method: Method,
  cast_on: Stitches,
) -> ignorable Bool {
  spec was = old @register
  claim if result {
    @name == name and @register.cast_on == cast_on
  } else {
    identical(self, old self)
  }

  claim if result and was.rows.size == 0 { @method == method }

  // Nothing that she worked, skipped, added or measured changes, on a knitted row or on this one.
  claim identical(self, Piece { ..old self, name: @name, method: @method, register: @register })
  claim @rows_done() == was.rows.size and every i, row in @register.rows {
    row.entries == was.rows[i].entries and row.knitted_at == was.rows[i].knitted_at
  }

  // Any number that she could have knitted those rows on is taken, and every count moves with it.
  claim if was.is_unbroken() {
    result == was.can_start_from(cast_on) and @register.is_shifted_from(was)
  }

  @register = @register.with_cast_on(cast_on) catch _ { return false }
  @name = name
  if @rows_done() == 0 { @method = method }
  true
}

// The count check uses this before row 1, and it does nothing once a row has been knitted.
// `change_particulars` would do, but can also change the cast-on under knitted rows, so app.stet
// lets only the form for particulars reach that.
pub fn Piece.cast_on_again(edit self, cast_on: Stitches) {
  claim if old @rows_done() > 0 { identical(self, old self) }
  claim if old @rows_done() == 0 { @register == Register(cast_on) }
  claim identical(self, Piece { ..old self, register: @register })

  if @rows_done() == 0 { @register = Register(cast_on) }
}
