// This takes the place of every screen while what's saved can't be read, so no tap saves over it.
import browser
import widgets/dialog
import ../store

pub view UnreadableScreen() {
  <main>
    <div class="leaf">
      <p class="alert danger" role="alert">"Your saved knitting couldn't be read."</p>
      <p class="remark">
        "It's still in this browser, untouched. If a newer version of this page saved it, reloading may bring it back. If not, save it as a file, which someone may be able to mend. You can open a copy in Pieces once you've started again."
      </p>
      <button class="primary" on.click={download()}>"Save it as a file"</button>
      <button on.click={start_again()}>"Start again"</button>
    </div>
  </main>
}

fn download() {
  text = store.saved_text() else return
  Files.download(File([text], "unreadable-knitting.json"))
}

action start_again() {
  skip if running

  if await dialog.confirm(
    "Discard the knitting that can't be read?",
    accept: "Discard",
    is_destructive: true,
  ) {
    store.discard_unreadable()
  }
}
