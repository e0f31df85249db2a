// The steps and readings that the page tests share.
import json
import test_tabs { BrowserTab, css, open_tab, wait }
import ./knitting/basket { Basket }
import ./knitting/examples { id_of }
import ./knitting/piece { Piece }
import ./knitting/sample

// Writes to the browser's storage as another tab would. A frozen tab wouldn't hear of it.
pub fn store_text(tab: BrowserTab, text: Str, is_heard: Bool = true) {
  tab.store(:unsent, "basket", text, is_heard: is_heard)
}

pub fn store_basket(tab: BrowserTab, basket: Basket, is_heard: Bool = true) {
  store_text(tab, json.encode(basket), is_heard: is_heard)
}

pub fn stored_text(tab: BrowserTab) -> Text? { tab.stored(:unsent, "basket") }

pub fn stored_basket(tab: BrowserTab) -> Basket {
  json.decode<Basket>(stored_text(tab) else panic("nothing is saved"))
}

pub fn open_basket(basket: Basket) -> BrowserTab {
  tab = open_tab("/")
  store_basket(tab, basket)
  tab
}

// Opens a basket that has just this piece.
pub fn open_with(piece: Piece) -> BrowserTab {
  var basket = Basket()
  basket.add(piece)
  open_basket(basket)
}

// Opens the sample with one piece knitted on to a row, which is quicker than tapping for each.
pub fn open_on_row(name: Str, row: Int) -> BrowserTab {
  var basket = sample.cardigan()
  id = id_of(basket, name)
  for _ in basket.pieces[id].current_row()..row { basket.change(id, it => it.knit(none)) }
  basket.pick_up(id)
  open_basket(basket)
}

// Loads the page on this saved text, whatever it holds.
pub fn open_on_text(text: Str) -> BrowserTab {
  tab = open_tab("/")
  store_text(tab, text)
  tab.reload()
  tab
}

// Opens a sleeve whose underarm, armhole and top all hang on the measurement "38 cm".
pub fn open_unmeasured_sleeve() -> BrowserTab {
  tab = open_with(Piece("Sleeve", :flat_from_right_side, 40))
  enter(tab, "Rules|Add a rule|Name=Underarm|What to do=Bind off some|Stitches=3")
  enter(tab, "Starts=At a measurement|Measurement=38 cm|Side to start on=Right side")
  enter(tab, "Every … rows=1|Times, with the first=2|Save rule")
  enter(
    tab,
    "Add a rule|Name=Armhole|Where in the row=at each end|Until a count|Until … stitches=28",
  )
  enter(tab, "Starts=After a rule's last turn|Which rule=Underarm|Rows after it=1|Save rule")
  enter(tab, "Add a rule|Name=Top|What to do=Bind off all, and finish")
  enter(tab, "Starts=After a rule's last turn|Which rule=Armhole|Rows after it=4|Save rule")
  tab.click("This row")
  tab
}

// Takes steps such as "Add a rule|Name=Neck", which clicks a control and then fills in a field.
pub fn enter(tab: BrowserTab, steps: Str) {
  for step in steps.split('|') {
    (control, typed) = step.cut('=')
    if typed is some(text) { tab.type(control, text) } else { tab.click(control) }
  }
}

pub fn knit(tab: BrowserTab, rows: Int) {
  for _ in 0..rows {
    tab.click(css(".thumb"))
    wait(500ms)
  }
}

pub fn open_piece(tab: BrowserTab, name: Str) { enter(tab, "Pieces|Open {name}") }

pub fn check_count(tab: BrowserTab, count: Int) {
  enter(tab, "Check count|Stitches on your needle={count}|Check")
}

pub fn type_cast_on(tab: BrowserTab, name: Str, typed: Str) {
  enter(tab, "Pieces|More for {name}|Change particulars|Stitches cast on={typed}")
}

// Gives a file to "Open a copy", in Pieces.
pub fn choose_copy(tab: BrowserTab, contents: [u8]) {
  tab.add_file("copy.json", "application/json", contents)
  tab.type(css("input[type=file]"), "copy.json")
}

// Returns the row, the side, and the counts before and after the row.
pub fn figures(tab: BrowserTab) -> List<Text> { tab.texts(css(".figures dd, .count-after")) }

pub fn due(tab: BrowserTab) -> List<Text> { tab.texts(css(".due strong")) }

// Returns where each thing that's due comes from, such as "Neck · 5 of 13".
pub fn origins(tab: BrowserTab) -> List<Text> { tab.texts(css(".due small")) }

// Returns each line of "Coming up", with a bar between its cells.
pub fn lanes(tab: BrowserTab) -> List<Text> {
  tab.texts(css(".lane > *")).chunks(11).map(cells => cells.join("|"))
}

// Returns the register's cast-on, increases, decreases, bind-offs and count.
pub fn sum(tab: BrowserTab) -> List<Text> { tab.texts(css(".account dd")) }

// Returns the row, side, change and count from each of the register's top lines.
pub fn newest_lines(tab: BrowserTab, count: Size) -> List<Text> {
  cells = tab.texts(css("tr:has(td button) td:not(.wrap)"))
  cells[..3 * count].chunks(3).map(line => line.join(" "))
}

// Returns what the rule form foresees.
pub fn preview(tab: BrowserTab) -> List<Text> { tab.texts(css(".preview > *")) }

// Returns what Rules says is next for each rule.
pub fn next_up(tab: BrowserTab) -> List<Text> { tab.texts(css(".standing small")) }

// Returns all that an open form has to say.
pub fn remarks(tab: BrowserTab) -> List<Text> { tab.texts(css("dialog p")) }

// Returns the name of the piece that's in hand and where it has got to, from its card in Pieces.
pub fn card_in_hand(tab: BrowserTab) -> List<Text> {
  tab.texts(css(".in-hand strong, .in-hand small"))
}
