// A slip is a dialog with a title. A stray touch outside it doesn't throw away a half-filled form.
import icons { Icon }
import widgets/dialog

pub view Slip(title: Str, on.close, children: view()) {
  <dialog.AlertDialog class="slip" aria-label={title} on.close={on.close()}>
    <header>
      <h2>{title}</h2>
      <button type="button" class="ghost icon" aria-label="Close" on.click={on.close()}>
        <Icon name={icons.x}/>
      </button>
    </header>
    children()
  </dialog.AlertDialog>
}
