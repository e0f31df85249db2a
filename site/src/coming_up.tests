// "Coming up" has to fit ten rows across a phone.
import test_tabs { css }
import ./knitting/examples { knit_rows, repeating }
import ./knitting/piece { Piece }
import ./knitting/work { shape }
import ./reading { open_with }

with test_tabs

test "a large number is shown whole on a small phone" {
  (work, number) =
    each((shape(:decrease, 120, :across), "−120"), (shape(:increase, 9999, :each_end), "+19998"))
  var yoke = Piece("Yoke", :round, 360)
  yoke.add_rule(repeating("Yoke", work, 3, 2, 1))
  tab = open_with(yoke)
  cell = css(".lane:last-child b:nth-of-type(3)")
  for width in [320, 360, 375] {
    tab.resize(width, 640)
    expect tab.texts(cell) == [number] and not tab.overflows_horizontally(cell)
  }
}

test "no cell shows part of what it holds, be that a row's number or several instructions" {
  set_time_limit(120s)
  (row, stitches, gap) = (each(1, 95, 995), each(1, 10, 9999), each(1, 9))
  var piece = Piece("Shawl", :round, 10)
  knit_rows(edit piece, row - 1)
  piece.add_rule(repeating("Edge", shape(:increase, stitches, :start), row, gap, none))
  piece.add_rule(repeating("Edge", shape(:increase, stitches, :end), row, 4, none))
  tab = open_with(piece)
  for width in [320, 375, 600] {
    tab.resize(width, 640)
    expect not tab.overflows_horizontally(css(".leaf"))
    expect not tab.overflows_horizontally(css(".lane b"))
  }
}
