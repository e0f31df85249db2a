// "Coming up" has to fit ten rows across a phone.
import test_tabs { css }
import ./knitting/examples { repeating }
import ./knitting/piece { Piece }
import ./knitting/work { shape }
import ./reading { open_with }

with test_tabs

test "a large number is shown whole on a small phone" {
  (work, number) =
    each((shape(:decrease, 120, :across), "−120"), (shape(:increase, 9999, :each_end), "+19998"))
  var yoke = Piece("Yoke", :round, 360)
  yoke.add_rule(repeating("Yoke", work, 3, 2, 1))
  tab = open_with(yoke)
  cell = css(".lane:last-child b:nth-of-type(3)")
  for width in [320, 360, 375] {
    tab.resize(width, 640)
    expect tab.texts(cell) == [number] and not tab.overflows_horizontally(cell)
  }
}
