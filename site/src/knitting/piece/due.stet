// What falls due on the current row, from the script, the rules and her additions.
part of piece

// Returns everything that falls due on the current row, including what's been marked as skipped.
pub fn Piece.due(self) -> List<Entry> {
  // However many rules coincide, none is left out, and none appears before its row.
  claim every id: Int {
    result.any(entry => entry.source == :rule(id)) == (timing(self, id).next == @current_row())
  }

  // It lists just what's asked for, in the same words, and nothing twice.
  claim every entry in result { @asked_by(entry.source) == entry.instruction() }
  claim has_distinct_sources(result)

  // The script's row comes first and her additions last, both whole and in order.
  spec scripted = @scripted()
  spec extra = @departures.added
  claim result.size
    == scripted.size + @rules.keys().count(id => @next_turn(id) == @current_row()) + extra.size
  claim every at in 0..scripted.size { result[at].source == :script(at) }
  claim every at in 0..extra.size { result[result.size - extra.size + at].source == :by_hand(at) }

  // It adds up to what the script and the rules ask for, and what she has added.
  claim if @skips_no_addition() {
    result.sum(entry => entry.change()) == @change_asked() + @change_added()
  }

  // Just what she skipped is marked as skipped.
  claim every entry in result {
    entry.is_skipped == @departures.skipped.has(entry.source) and not entry.is_corrected
  }

  var entries = List<Entry>()
  if @script is some(script) and script.rows.get(@rows_done()) is some(instructions) {
    for position, repeated in instructions {
      invariant entries.size == position
        and every at in 0..position { entries[at].source == :script(at) }
      invariant entries.sum(entry => entry.change())
        == range_list(0, position).sum(at => @change_from(:script(at)))

      entries.push(@entry(:script(position), repeated.name, repeated.work))
    }
  }

  for id, rule in @rules {
    invariant has_distinct_sources(entries)
    invariant every entry in entries {
      entry.source is :script(_) or (entry.source is :rule(listed) and not _rest.has(listed))
    }

    invariant entries.sum(entry => entry.change()) + _rest.keys().sum(it => @change_from(:rule(it)))
      == @change_asked()

    if @next_turn(id) == @current_row() { entries.push(@entry(:rule(id), rule.name, rule.work)) }
  }

  for position, added in @departures.added {
    invariant every entry in entries {
      if entry.source is :by_hand(listed) { listed < position }
    }

    invariant if @skips_no_addition() {
      entries.sum(entry => entry.change())
        == @change_asked() + extra[..position].sum(it => it.work.change())
    }

    entries.push(@entry(:by_hand(position), added.name, added.work))
  }

  entries
}

fn Piece.entry(self, source: Source, name: Str, work: Work) -> Entry {
  Entry { source, name, work, is_skipped: @departures.skipped.has(source) }
}

// Returns the current row as it would be recorded, or none if it takes more stitches than there
// are.
pub fn Piece.planned_row(self) -> Row? { work_row(@stitches(), @due(), none) }

// What a source asks for on the current row, if anything.
pub spec fn Piece.asked_by(self, source: Source) -> Instruction? {
  match source {
    :script(position) => @scripted().get(position)
    :by_hand(position) => {
      added = try @departures.added.get(position)
      Instruction { name: added.name, work: added.work }
    }
    :rule(id) if timing(self, id).next == @current_row() => {
      rule = try @rules.get(id)
      Instruction { name: rule.name, work: rule.work }
    }
    :rule(_) | :recount => none
  }
}

pub spec fn Piece.scripted(self) -> [Instruction] {
  if @script is some(script) and @rows_done() < script.rows.size {
    script.rows[@rows_done()]
  } else {
    []
  }
}

// What the script and the rules do to the count on the current row, apart from what she skips.
pub spec fn Piece.change_asked(self) -> Int {
  range_list(0, @scripted().size).sum(at => @change_from(:script(at)))
    + @rules.keys().sum(id => @change_from(:rule(id)))
}

spec fn Piece.change_from(self, source: Source) -> Int {
  asked = @asked_by(source) else return 0
  if @departures.skipped.has(source) { 0 } else { asked.work.change() }
}

pub spec fn Piece.change_added(self) -> Int { @departures.added.sum(added => added.work.change()) }

pub spec fn Piece.skips_no_addition(self) -> Bool {
  every source in @departures.skipped { source is not :by_hand(_) }
}

spec fn has_distinct_sources(entries: [Entry]) -> Bool {
  every later in 0..entries.size {
    every earlier in 0..later { entries[earlier].source != entries[later].source }
  }
}
