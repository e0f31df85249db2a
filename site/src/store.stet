// The basket as it's saved in this browser. Every change to it goes through this file.
import storage
import extra/undo
import widgets/toasts
import ./knitting/basket { Basket }
import ./knitting/method { Method }
import ./knitting/piece { Piece, keeps_knitting }
import ./knitting/sample
import ./knitting/work { Stitches }

// The basket at one time, and the words for the change that had left it so.
data Version { basket: Basket, last_change: Text? }

const key = "basket"

// `:unsent` keeps the latest taps even if the phone kills the browser.
live slot = storage.slot(
  key,
  sample.cardigan(),
  area: :unsent,
  shows_notice: false,
  on.outside_change: forget_history(),
)

var history = undo.History<Version>.new(max_steps: 30)

// What Undo would take back, such as "row 79 of Left front".
pub var last_change: Text? = none

// Undo is offered just when there's a step to go back to.
tested claim (@last_change is not none) == @history.can_undo()

pub live basket = @slot.value

pub live piece: Piece? = if not @is_unreadable and @basket.in_hand is some(id) {
  @basket.pieces.get(id)
} else {
  none
}

pub live is_first_visit = @slot.found is none and not @slot.is_unreadable
pub live has_save_failed = @slot.has_failed
pub live is_unreadable = @slot.is_unreadable

// A tab that was frozen has missed what the others saved, so this looks again.
fn is_still_readable() -> Bool {
  @slot.read_again()
  not @is_unreadable
}

task catch_up {
  loop {
    await Window.wait_for(["visibilitychange"])
    @slot.read_again()
  }
}

// She decided by what she saw, so she's asked to look again if another tab has changed it since.
fn is_still_as_seen(id: Int, seen: Piece) -> Bool {
  if not is_still_readable() { return false }
  if @basket.pieces.get(id) == seen { return true }
  toasts.show("Nothing was done, since another tab has changed this piece. Look again.")
  false
}

fn save(make_change: pure fn(edit Basket)) { @slot.change(saved => make_change(edit saved)) }

fn change(description: Str, make_change: pure fn(edit Basket)) {
  if not is_still_readable() { return }
  before = Version { basket: @basket, last_change: @last_change }
  save(make_change)
  if @basket == before.basket { return }
  @history.record(before)
  @last_change = description
}

// Changes the piece that's in hand. Returns false if it's no longer as this tab showed it.
pub fn change_piece(description: Str, make_change: pure fn(edit Piece)) -> ignorable Bool {
  proved require keeps_knitting(make_change)

  seen = copy @piece else return false
  change_if_as_seen(description, @basket.in_hand else return false, seen, make_change)
}

// This is the only change that can be made to a piece that isn't in hand.
pub fn change_particulars(
  id: Int,
  seen: Piece,
  name: Str,
  method: Method,
  cast_on: Stitches,
) -> Bool {
  change_if_as_seen(
    "the change to {name}",
    id,
    seen,
    it => it.change_particulars(name, method, cast_on),
  )
}

// This is like `change_piece`, but may rip out or correct rows.
pub fn rewrite_piece(description: Str, make_change: pure fn(edit Piece)) -> Bool {
  seen = copy @piece else return false
  change_if_as_seen(description, @basket.in_hand else return false, seen, make_change)
}

fn change_if_as_seen(
  description: Str,
  id: Int,
  seen: Piece,
  make_change: pure fn(edit Piece),
) -> Bool {
  if not is_still_as_seen(id, seen) { return false }
  change(description, (edit saved) => {
    claim saved.keeps_others(old saved, id)

    saved.change(id, make_change)
  })

  true
}

pub fn add_piece(description: Str, added: Piece) {
  change(description, (edit saved) => {
    claim saved.keeps_others(old saved, none)

    saved.add(added)
  })
}

pub fn remove_piece(description: Str, id: Int, seen: Piece) {
  if not is_still_as_seen(id, seen) { return }
  change(description, (edit saved) => {
    claim saved.keeps_others(old saved, id)

    saved.remove(id)
  })
}

// This isn't confirmed, so it mustn't replace a piece that another tab has just added.
pub fn bring_back_sample() {
  change("bringing back the sample", (edit saved) => {
    claim saved.keeps_others(old saved, none)

    if saved.pieces.size == 0 { saved = sample.cardigan() }
  })
}

pub fn replace_basket(description: Str, replacement: Basket) {
  change(description, saved => saved = replacement)
}

// Picking up a piece changes no knitting, so it isn't a step for Undo.
pub fn pick_up(id: Int) {
  if is_still_readable() { save(saved => saved.pick_up(id)) }
}

// Returns false if there turns out to be nothing to undo.
pub fn undo_last_change() -> Bool {
  if not is_still_readable() { return false }
  var version = Version { basket: @basket, last_change: @last_change }
  if not @history.undo(edit version) { return false }
  save(saved => saved = copy version.basket)

  // The history forgets its oldest steps, but the versions that it keeps still name them.
  @last_change = if @history.can_undo() { version.last_change } else { none }
  true
}

pub fn latest_basket() -> Basket? {
  if is_still_readable() { @basket } else { none }
}

pub fn saved_text() -> Text? { Storage.get(:unsent, key) }

// It saves an empty basket, since the slot already has the sample, and would see nothing to save.
pub fn discard_unreadable() {
  if not is_still_readable() { @slot.set(Basket()) }
}

// Otherwise Undo would erase what another tab has done.
fn forget_history() {
  @history.clear()
  @last_change = none
}
