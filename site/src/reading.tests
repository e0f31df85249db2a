// Steps and readings that the page tests share.
import test_tabs { BrowserTab, css, wait }

pub fn knit(tab: BrowserTab, rows: Int) {
  for _ in 0..rows {
    tab.click(css(".thumb"))
    wait(500ms)
  }
}

// Returns the row, the side, and the counts before and after the row.
pub fn figures(tab: BrowserTab) -> List<Text> { tab.texts(css(".figures dd, .count-after")) }

pub fn due(tab: BrowserTab) -> List<Text> { tab.texts(css(".due strong")) }

pub fn open_piece(tab: BrowserTab, name: Str) {
  tab.click("Pieces")
  tab.click("Open {name}")
}

// Returns the row, side, change and count from each of the register's top lines.
pub fn newest_lines(tab: BrowserTab, count: Size) -> List<Text> {
  cells = tab.texts(css("tr:has(td button) td:not(.wrap)"))
  cells[..3 * count].chunks(3).map(line => line.join(" "))
}
