// A make-up is an addition that makes up for a miss in an earlier entry. Unlike her own additions,
// it counts towards a rule that goes until a count, and it goes if its miss is withdrawn.
part of piece

pub fn Piece.make_ups(self) -> List<Addition> {
  @departures.added.filter(added => added.makes_up is not none)
}

pub fn Piece.add_make_up(edit self, name: Str, work: Work, makes_up: EntryIndex) {
  claim identical(self, Piece { ..old self, departures: @departures })
  claim @departures.skipped == old @departures.skipped
  claim @departures.added == old @departures.added + [Addition { name, work, makes_up }]

  @departures.added.push(Addition { name, work, makes_up })
}

// A rule that goes until a count goes by this one, which she'd have if she had missed nothing.
pub fn Piece.stitches_once_made_up(self) -> Int {
  claim result == @stitches() + @make_ups().sum(added => added.work.change())

  @stitches() + @departures.added.sum(it => if it.makes_up is none { 0 } else { it.work.change() })
}

// A correction withdraws a make-up by saying that more of its entry was worked.
pub fn Addition.is_withdrawn(self, before: Register, corrected: Register) -> Bool {
  @makes_up is some(missed)
    and corrected.stitches_worked_at(missed) > before.stitches_worked_at(missed)
}

pub fn Piece.remove_make_ups(edit self) {
  claim identical(self, Piece { ..old self, departures: @departures })
  claim @departures.skipped == old @departures.skipped
  claim @departures.added == (old @departures.added).filter(added => added.makes_up is none)

  @departures.added.retain(added => added.makes_up is none)
}
