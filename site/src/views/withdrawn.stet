// Warns that a choice in the count check will take make-ups off the current row.
import ../knitting/piece { Addition }
import ../words

pub view Withdrawn(choice: Str, make_ups: [Addition], row: Int) {
  if make_ups.is_empty() { return }

  what: Text = if make_ups.size == 1 { "make-up" } else { "{make_ups.size} make-ups" }
  names = Set.of(make_ups.map(it => it.name)).keys()

  <p class="withdrawn" role="status">
    "{choice} also removes the {what} for {words.list(names)} from row {row}."
  </p>
}
