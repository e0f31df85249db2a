// "Coming up" has to fit ten rows across a phone.
import test_tabs { BrowserTab, css }
import ./helpers { open_on_row, open_with }
import ./knitting/examples { knit_rows, repeating }
import ./knitting/piece { Piece }
import ./knitting/work { shape }

with test_tabs

// Returns what can be seen in a lane's cells, and fails if any of them is cut short.
fn seen_in(tab: BrowserTab, lane: Str) -> List<Text> {
  var seen = List<Text>()
  cells = tab.bounding_boxes(css("{lane} b"))
  for index, text in tab.texts(css("{lane} b")) {
    content = css("{lane} b:nth-of-type({index + 1}) span")
    is_out_of_sight = text != "" and not tab.bounding_box(content).overlaps(cells[index])
    expect text == "" or is_out_of_sight or not tab.overflows_horizontally(content)
    seen.push(if is_out_of_sight { "…" } else { text })
  }

  seen
}

test "the sample's numbers are all shown on a small phone" {
  tab = open_on_row("Left front", 111)
  for width in [320, 360, 375] {
    tab.resize(width, 640)
    expect seen_in(tab, ".numbers") == List.filled_by(10, column => "{111 + column}")
    expect seen_in(tab, "[aria-label^=Neck]").join("|") == "−1|||||||||"
    expect seen_in(tab, "[aria-label^=Shoulder]").join("|") == "||||||−10||−10|"
  }
}

test "numbers that can't all fit give way to a mark" {
  var piece = Piece("Ruffle", :round, 10)
  piece.add_rule(repeating("Gather", shape(:increase, 120, :across), 1, 1, none))
  tab = open_with(piece)
  for (width, shown) in [(320, "…"), (600, "+120")] {
    tab.resize(width, 640)
    expect seen_in(tab, ".lane:last-child") == List<Text>.filled(10, shown)
  }
}

test "a large number is shown whole on a small phone" {
  (work, number) =
    each((shape(:decrease, 120, :across), "−120"), (shape(:increase, 9999, :each_end), "+19998"))
  var yoke = Piece("Yoke", :round, 360)
  yoke.add_rule(repeating("Yoke", work, 3, 2, 1))
  tab = open_with(yoke)
  cell = css(".lane:last-child b:nth-of-type(3)")
  for width in [320, 360, 375] {
    tab.resize(width, 640)
    expect tab.texts(cell) == [number] and not tab.overflows_horizontally(cell)
    expect seen_in(tab, ".lane:last-child")[2] == number
  }
}

test "no cell shows part of what it holds, be that a row's number or several instructions" {
  set_time_limit(120s)
  (row, stitches, gap) = (each(1, 95, 995), each(1, 10, 9999), each(1, 9))
  var piece = Piece("Shawl", :round, 10)
  knit_rows(edit piece, row - 1)
  piece.add_rule(repeating("Edge", shape(:increase, stitches, :start), row, gap, none))
  piece.add_rule(repeating("Edge", shape(:increase, stitches, :end), row, 4, none))
  tab = open_with(piece)
  for width in [320, 375, 600] {
    tab.resize(width, 640)
    expect not tab.overflows_horizontally(css(".leaf"))
    expect not tab.overflows_horizontally(css(".lane b"))
    for lane in [".numbers", ".lane:last-child"] { _ = seen_in(tab, lane) }
  }
}
