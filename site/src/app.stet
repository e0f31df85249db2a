// At the Same Time is a row counter for knitting instructions that overlap.
import widgets/toasts
import ./store
import ./views/row_screen { RowScreen }

view Page() {
  <div class="book">
    <header class="masthead">
      <h1>"At the Same Time"</h1>
    </header>
    <StorageProblems/>
    <main>
      if store.basket.in_hand is some(id) and store.basket.pieces.get(id) is some(piece) {
        <RowScreen key={id} piece={piece}/>
      }
    </main>
    <toasts.ToastList/>
  </div>
}

view StorageProblems() {
  if store.has_save_failed {
    <p class="alert danger" role="alert">
      "This browser couldn't save your rows. Note where you are before you close the page."
    </p>
  }
  if store.is_unreadable {
    <p class="alert danger" role="alert">
      "Your saved knitting couldn't be read, so this is the sample cardigan."
    </p>
  }
}
