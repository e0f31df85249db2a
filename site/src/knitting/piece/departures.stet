// Skipping and adding on the current row.
part of piece

// What the knitter has chosen to do differently on the current row.
pub data Departures is Json { skipped: List<Source> = [], added: List<Addition> = [] }

// It's her own, unless it's a make-up (make_ups.stet).
pub data Addition is Json { name: Text, work: Work, makes_up: EntryIndex? = none }

pub fn Piece.set_skipped(edit self, source: Source, is_skipped: Bool) {
  claim identical(self, Piece { ..old self, departures: @departures })
  claim @departures.added == old @departures.added
  claim every other: Source {
    @departures.skipped.has(other)
      == if other == source { is_skipped } else { (old @departures.skipped).has(other) }
  }

  @departures.skipped.retain(other => other != source)
  if is_skipped { @departures.skipped.push(source) }
}

pub fn Piece.add_by_hand(edit self, name: Str, work: Work) {
  claim identical(self, Piece { ..old self, departures: @departures })
  claim @departures.skipped == old @departures.skipped
  claim @departures.added == old @departures.added + [Addition { name, work }]

  @departures.added.push(Addition { name, work })
}

pub fn Piece.remove_added(edit self, position: Int) {
  spec added = old @departures.added
  claim identical(self, Piece { ..old self, departures: @departures })
  claim @departures.skipped == old @departures.skipped
  claim @departures.added
    == if 0 <= position < added.size { added[..position] + added[position + 1..] } else { added }

  if 0 <= position < @departures.added.size { _ = @departures.added.remove(position) }
}
