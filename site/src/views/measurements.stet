// The measurements that rules are waiting for, and those that she has reached on this row.
import ../knitting/piece { Piece }
import ../store

pub view Measurements(piece: Piece) {
  // Sorting keeps each in its place when it's reached.
  live listed = (piece.awaited() + piece.reached_on(piece.current_row())).sorted()

  if @listed.is_empty() { return }

  <section class="measurements">
    <h2>"To measure"</h2>
    <ul tabindex="-1">
      // With a new key, "Take back" ignores a thumb that bounces.
      for words in @listed key (words, piece.reached.has(words)) {
        <li class="clause"><Measurement words={words} is_reached={piece.reached.has(words)}/></li>
      }
    </ul>
  </section>
}

view Measurement(words: Text, is_reached: Bool) {
  live verb = if is_reached { "Take back" } else { "I've reached" }

  fn press() {
    (measurement, takes_back) = (copy words, is_reached)
    store.change_piece("“{@verb} {words}”", piece => {
      if takes_back { piece.take_back(measurement) } else { piece.reach(measurement) }
    })
  }

  <div>
    <strong>{words}</strong>
    <small>
      if is_reached { "Reached on this row" } else { "Awaited" }
    </small>
  </div>
  <button aria-label="{@verb} {words}" on.click={press()}>
    if is_reached { "Take it back" } else { "I've reached it" }
  </button>
}
