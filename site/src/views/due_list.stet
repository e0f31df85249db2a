// What falls due on the current row, laid out as a sum that ends in the count she should have.
import ../knitting/piece { Piece }
import ../knitting/row { Entry }
import ../store
import ../words

pub view DueList(piece: Piece) {
  live entries = piece.due()

  <section class="due">
    <h2>"Due on this row"</h2>
    <ul tabindex="-1">
      // Removing an addition moves the next one up. With a new key, its button ignores a bounce.
      for entry in @entries key (entry.source, piece.departures.added.size) {
        <DueEntry piece={piece} entry={entry}/>
      }
      if @entries.is_empty() {
        <li class="nothing">"Nothing falls due. Work the row as set."</li>
      }
    </ul>
    if piece.planned_row() is some(row) {
      <p class="balance">
        <span>"Stitches after this row"</span><b class="count-after">{row.stitches}</b>
      </p>
    } else {
      <p class="alert danger" role="alert">
        "This row takes away more than the {words.stitches(piece.stitches())} that you have. Skip something, or change its rule."
      </p>
    }
  </section>
}

view DueEntry(piece: Piece, entry: Entry) {
  // A reminder's name is all that it has to say.
  (heading, instruction) = if entry.work == :reminder {
    (words.describe(entry.work), entry.name)
  } else {
    (entry.name, words.describe(entry.work))
  }

  <li class.skipped={entry.is_skipped}>
    <div>
      <small>"{heading} · {origin(piece, entry)}"</small>
      <strong>{instruction}</strong>
    </div>
    <SkipButton entry={entry}/>
    <b class="change">{words.signed(entry.change())}</b>
  </li>
}

view SkipButton(entry: Entry) {
  live verb = if entry.source is :by_hand(_) {
    "Remove"
  } else if entry.is_skipped {
    "Restore"
  } else {
    "Skip"
  }

  fn press() {
    (source, skips) = (entry.source, not entry.is_skipped)
    store.change_piece("“{@verb} {entry.name}”", piece => {
      if source is :by_hand(position) {
        piece.remove_added(position)
      } else {
        piece.set_skipped(source, skips)
      }
    })
  }

  <button class="ghost" aria-label="{@verb} {entry.name}" on.click={press()}>{@verb}</button>
}

fn origin(piece: Piece, entry: Entry) -> Text {
  match entry.source {
    :rule(id) => {
      turn = piece.progress(id).turns + 1
      if piece.rules[id].total_turns() is some(total) { "{turn} of {total}" } else { "no. {turn}" }
    }
    :script(_) => {
      script = piece.script else panic("only a partner has entries from a script")
      if script.is_mirrored { "mirrors {script.original}" } else { "as on {script.original}" }
    }
    :by_hand(_) | :recount => "added"
  }
}
