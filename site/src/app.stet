// At the Same Time is a row counter for knitting instructions that overlap.
import site
import widgets/dialog
import widgets/tabs
import widgets/toasts
import ./device
import ./knitting/basket { Basket }
import ./knitting/piece { Piece }
import ./screens { Screen }
import ./store
import ./views/check_count { CheckCount }
import ./views/drawing { Stockinette }
import ./views/finished_screen { FinishedScreen }
import ./views/piece_form { PieceForm }
import ./views/pieces_screen { PiecesScreen }
import ./views/plate { Plate }
import ./views/register_screen { RegisterScreen }
import ./views/rip_back { RipBack }
import ./views/row_screen { RowScreen }
import ./views/rule_form { RuleForm }
import ./views/rules_screen { RulesScreen }
import ./views/unreadable_screen { UnreadableScreen }

const config = site.Config {
  offline: site.Offline { files: ["icon.png"] },
  install: site.Install {
    name: "At the Same Time",
    icon: "icon.png",
    short_name: "Same Time",
    theme_color: "#1f3350",
  },
}

// These cover every handler, including any that's added later. A piece is only changed, deleted or
// replaced through the store's function for that, and only deleted or replaced once she has agreed.
claim never uses Storage.set except [store.save, store.discard_unreadable, device.keep_screen_on]
claim never uses store.save except [store.change, store.pick_up, store.undo_last_change]

claim never uses store.change except [
  store.change_if_as_seen,
  store.add_piece,
  store.remove_piece,
  store.bring_back_sample,
  store.replace_basket,
]

claim before store.remove_piece { dialog.confirm returned true }
claim before store.replace_basket { dialog.confirm returned true }

// Nothing saves over knitting that can't be read, until she has agreed to discard it.
claim before store.save { store.is_still_readable returned true }
claim before store.discard_unreadable { dialog.confirm returned true }

// A piece is only changed or deleted if it's still as she saw it.
claim before Basket.change(_, id, _) { store.is_still_as_seen(id, _) returned true }
claim before Basket.remove(_, id) { store.is_still_as_seen(id, _) returned true }

// Apart from Pieces, a screen can only change the piece that's in hand.
claim never uses store.change_particulars except [PiecesScreen]
claim never uses store.pick_up except [PiecesScreen]

// Outside these three forms, a change to a piece has to be proved to keep its knitted rows.
claim never uses store.rewrite_piece except [RipBack, CheckCount]
claim never uses store.change_particulars except [PieceForm]

claim never uses store.change_if_as_seen except [
  store.change_piece,
  store.change_particulars,
  store.rewrite_piece,
]

// No other form, such as a rule's, can reach the calls that rewrite a knitted row or its count.
claim never uses Piece.rip_back except [RipBack]
claim never uses Piece.correct_rows except [CheckCount]
claim never uses Piece.change_particulars except [PieceForm]

view Page() {
  <div class="desk">
    <Book/>
    if device.is_wide and store.piece is some(piece) { <Plate piece={piece}/> }
    <Stockinette/>
    <dialog.ConfirmDialog/>
    <toasts.ToastList/>
  </div>
}

view Book() {
  <div class="book">
    <header class="masthead">
      <p class="piece-name">
        if store.is_unreadable { "Your knitting" } else { {store.piece?.name else "No pieces yet"} }
      </p>
      <h1>"At the Same Time"</h1>
    </header>
    if store.is_unreadable {
      <SaveFailure/>
      <UnreadableScreen/>
    } else {
      <Screens/>
    }
  </div>
}

view Screens() {
  <tabs.Tabs
    id="screens"
    aria-label="Screens"
    items={Screen.all}
    selected={screens.showing}
    on.select={screens.show(value)}
  >
    view label(screen) { {screen.label} }
  </tabs.Tabs>
  <SaveFailure/>
  <main>
    <tabs.Panel id="screens"><CurrentScreen/></tabs.Panel>
  </main>
}

view CurrentScreen() {
  // The form for changing a rule isn't on Rules, since it has to outlast a piece that another tab
  // deletes, and say so. That takes Rules away, and this view stays.
  var changing_rule: Int? = none

  // If another tab picks up a different piece, the key closes the forms on a piece's screen. The
  // form for changing a rule then closes itself, and those in Pieces stay open.
  id = store.basket.in_hand

  match (screens.showing, store.piece) {
    (:pieces, _) | (_, none) => <PiecesScreen/>
    (:row, some(piece)) if piece.is_finished() => <FinishedScreen key={id} piece={piece}/>
    (:row, some(piece)) => <RowScreen key={id} piece={piece}/>
    (:rules, some(piece)) => <RulesScreen
      key={id}
      piece={piece}
      on.choose={@changing_rule = value}
    />
    (:register, some(piece)) => <RegisterScreen key={id} piece={piece}/>
  }
  if @changing_rule is some(rule_id) {
    <RuleForm id={rule_id} on.close={@changing_rule = none}/>
  }
}

view SaveFailure() {
  if store.has_save_failed {
    <p class="alert danger" role="alert">
      "This browser couldn't save your rows. Note where you are before you close the page."
    </p>
  }
}
