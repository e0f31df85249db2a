// Steps and readings that the page tests share.
import json
import test_tabs { BrowserTab, css, open_tab, wait }
import ./knitting/sample

// Opens the sample with one piece knitted on to a row, which is quicker than tapping for each.
pub fn open_on_row(name: Str, row: Int) -> BrowserTab {
  var basket = sample.cardigan()
  id = basket.pieces.keys().first_where(id => basket.pieces[id].name == name) else panic("no piece")
  for _ in basket.pieces[id].current_row()..row { basket.change(id, it => it.knit(none)) }
  basket.pick_up(id)
  tab = open_tab("/")
  tab.store(:unsent, "basket", json.encode(basket))
  tab
}

pub fn knit(tab: BrowserTab, rows: Int) {
  for _ in 0..rows {
    tab.click(css(".thumb"))
    wait(500ms)
  }
}

// Returns the row, the side, and the counts before and after the row.
pub fn figures(tab: BrowserTab) -> List<Text> { tab.texts(css(".figures dd, .count-after")) }

pub fn due(tab: BrowserTab) -> List<Text> { tab.texts(css(".due strong")) }

pub fn open_piece(tab: BrowserTab, name: Str) {
  tab.click("Pieces")
  tab.click("Open {name}")
}

// Returns the row, side, change and count from each of the register's top lines.
pub fn newest_lines(tab: BrowserTab, count: Size) -> List<Text> {
  cells = tab.texts(css("tr:has(td button) td:not(.wrap)"))
  cells[..3 * count].chunks(3).map(line => line.join(" "))
}
