// At the Same Time is a row counter for knitting instructions that overlap.
import site
import widgets/dialog
import widgets/tabs
import widgets/toasts
import ./device
import ./screens { Screen }
import ./store
import ./views/drawing { Stockinette }
import ./views/finished_screen { FinishedScreen }
import ./views/pieces_screen { PiecesScreen }
import ./views/plate { Plate }
import ./views/register_screen { RegisterScreen }
import ./views/row_screen { RowScreen }
import ./views/rules_screen { RulesScreen }

const config = site.Config {
  offline: site.Offline { files: ["icon.png"] },
  install: site.Install {
    name: "At the Same Time",
    icon: "icon.png",
    short_name: "Same Time",
    theme_color: "#1f3350",
  },
}

view Page() {
  <div class="desk">
    <Book/>
    if device.is_wide and store.piece is some(piece) { <Plate piece={piece}/> }
    <Stockinette/>
    <dialog.ConfirmDialog/>
    <toasts.ToastList/>
  </div>
}

view Book() {
  <div class="book">
    <header class="masthead">
      <p class="piece-name">{store.piece?.name else "No pieces yet"}</p>
      <h1>"At the Same Time"</h1>
    </header>
    <tabs.Tabs
      id="screens"
      aria-label="Screens"
      items={Screen.all}
      selected={screens.showing}
      on.select={screens.show(value)}
    >
      view label(screen) { {screen.label} }
    </tabs.Tabs>
    <StorageProblems/>
    <main>
      // The key closes any form if another tab picks up a different piece.
      <tabs.Panel id="screens"><CurrentScreen key={store.basket.in_hand}/></tabs.Panel>
    </main>
  </div>
}

view CurrentScreen() {
  if store.piece is some(piece) {
    match screens.showing {
      :row if piece.is_finished() => <FinishedScreen piece={piece}/>
      :row => <RowScreen piece={piece}/>
      :rules => <RulesScreen piece={piece}/>
      :register => <RegisterScreen piece={piece}/>
      :pieces => <PiecesScreen/>
    }
  } else {
    <PiecesScreen/>
  }
}

view StorageProblems() {
  if store.has_save_failed {
    <p class="alert danger" role="alert">
      "This browser couldn't save your rows. Note where you are before you close the page."
    </p>
  }
  if store.is_unreadable {
    <p class="alert danger" role="alert">
      "Your saved knitting couldn't be read, so this is the sample cardigan."
    </p>
  }
}
