// What's done to the whole basket: keeping a copy, and starting afresh.
import browser
import json
import uploads
import widgets/dialog
import widgets/toasts
import ../device
import ../knitting/basket { Basket }
import ../knitting/sample
import ../store

pub view Housekeeping() {
  <section class="stack">
    <h2>"On this device"</h2>
    <label>
      <input
        type="checkbox"
        role="switch"
        checked={device.keeps_screen_on}
        on.change={device.keep_screen_on(checked)}
      />
      "Keep the screen on while I knit"
    </label>
    <small class="muted">"Your knitting is kept in this browser, and nowhere else."</small>
    <div class="pair">
      <button on.click={save_copy()}>"Save a copy"</button>
      <uploads.FileButton
        accept=".json"
        multiple={false}
        on.files={for file in value { open_copy(file) }}
      >
        "Open a copy"
      </uploads.FileButton>
    </div>
    if store.basket.pieces.size == 0 {
      <button on.click={store.bring_back_sample()}>"Bring back the sample cardigan"</button>
    } else {
      <button on.click={clear()}>"Clear all, for a new project"</button>
    }
  </section>
}

fn save_copy() {
  basket = store.latest_basket() else return
  Files.download(File([json.encode(basket)], "knitting.json"))
}

action clear() {
  skip if running

  if await dialog.confirm("Delete every piece?", accept: "Delete", is_destructive: true) {
    store.replace_basket("clearing all the pieces", Basket())
  }
}

action open_copy(file: File) {
  skip if running

  text = (await Files.read_text(file)) else ""
  opened = json.try_decode<Basket>(text) else Basket()
  if opened.pieces.size == 0 {
    toasts.show("That file has no knitting that this page can read.", kind: :error)
  } else if await dialog.confirm(
    "Replace your pieces with this copy?",
    accept: "Replace",
    is_destructive: true,
  ) {
    store.replace_basket("opening a copy", opened)
  }
}
