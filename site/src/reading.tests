// Steps and readings that the page tests share.
import json
import test_tabs { BrowserTab, css, open_tab, wait }
import ./knitting/basket { Basket }
import ./knitting/piece { Piece }
import ./knitting/sample

// Opens the sample with one piece knitted on to a row, which is quicker than tapping for each.
pub fn open_on_row(name: Str, row: Int) -> BrowserTab {
  var basket = sample.cardigan()
  id = basket.pieces.keys().first_where(id => basket.pieces[id].name == name) else panic("no piece")
  for _ in basket.pieces[id].current_row()..row { basket.change(id, it => it.knit(none)) }
  basket.pick_up(id)
  tab = open_tab("/")
  tab.store(:unsent, "basket", json.encode(basket))
  tab
}

pub fn knit(tab: BrowserTab, rows: Int) {
  for _ in 0..rows {
    tab.click(css(".thumb"))
    wait(500ms)
  }
}

// Returns the row, the side, and the counts before and after the row.
pub fn figures(tab: BrowserTab) -> List<Text> { tab.texts(css(".figures dd, .count-after")) }

pub fn due(tab: BrowserTab) -> List<Text> { tab.texts(css(".due strong")) }

pub fn open_piece(tab: BrowserTab, name: Str) {
  tab.click("Pieces")
  tab.click("Open {name}")
}

// Returns the row, side, change and count from each of the register's top lines.
pub fn newest_lines(tab: BrowserTab, count: Size) -> List<Text> {
  cells = tab.texts(css("tr:has(td button) td:not(.wrap)"))
  cells[..3 * count].chunks(3).map(line => line.join(" "))
}

pub fn open_with(piece: Piece) -> BrowserTab {
  var basket = Basket()
  basket.add(piece)
  tab = open_tab("/")
  tab.store(:unsent, "basket", json.encode(basket))
  tab
}

// Takes steps such as "Add a rule|Name=Neck", which clicks a control and then fills in a field.
pub fn enter(tab: BrowserTab, steps: Str) {
  for step in steps.split('|') {
    (control, typed) = step.cut('=')
    if typed is some(text) { tab.type(control, text) } else { tab.click(control) }
  }
}

// Returns what the rule form foresees.
pub fn preview(tab: BrowserTab) -> List<Text> { tab.texts(css(".preview > *")) }

// Returns what Rules says is next for each rule.
pub fn next_up(tab: BrowserTab) -> List<Text> { tab.texts(css(".standing small")) }
