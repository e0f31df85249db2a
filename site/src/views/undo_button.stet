import icons { Icon }
import widgets/toasts
import ../store

pub view UndoButton() {
  fn undo() {
    description = copy store.last_change else return
    if store.undo_last_change() {
      toasts.show("Undid {description}.", duration: 3s)
    } else {
      toasts.show("Nothing was undone, since another tab has changed your knitting.")
    }
  }

  <button class="undo" disabled={store.last_change is none} on.click={undo()}>
    <Icon name={icons.undo_2}/>"Undo"
  </button>
}
