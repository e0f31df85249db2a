// Rules that go on until a count.
import test_tabs { css, open_tab }
import ./helpers { enter, knit, next_up, open_with, preview }
import ./knitting/examples { knit_rows, reminder, until }
import ./knitting/piece { Piece }
import ./knitting/work { shape }

with test_tabs

test "the form gives the count that a rule ends on, and warns but saves if that's past its own" {
  tab = open_with(Piece("Crown", :round, 21))
  enter(tab, "Rules|Add a rule|Name=A|Stitches=2|Where in the row=evenly across")
  enter(tab, "Times, with the first=1|Until a count|Until … stitches=17")
  expect preview(tab) == ["It will fall on rows 1 and 3.", "It ends on 17 stitches."]
  tab.type("Until … stitches", "21")
  expect preview(tab)
    == ["It has no turn, since the count is there before it starts.", "It ends on 21 stitches."]
  tab.type("Until … stitches", "16")
  expect preview(tab)
    == ["It will fall on rows 1, 3 and 5.", "It ends on 15 stitches, which is past 16."]
  tab.click("Save rule")
  expect tab.is_visible("From row 1, every 2 rows until 16 stitches")
  expect tab.is_visible("As things stand, you'll have 15 stitches left after row 5.")
  expect tab.has_text(css(".plate"), "with 0 rows knitted and 5 more planned.")

  tab.click("This row")
  knit(tab, 6)
  tab.reload()
  tab.click("Rules")
  expect tab.texts(css("section h2, .standing")) == ["Completed", "3 in all"]
  tab.click("Change A")
  expect preview(tab)[1]
    == "It has been over since row 6. To bring it back, change the count that it stops at."
}

test "the form warns but saves if the forecast never gets there" {
  tab = open_tab("/")
  enter(
    tab,
    "Rules|Add a rule|What to do=Increase|Every … rows=50|Until a count|Until … stitches=99",
  )
  expect preview(tab)[1]
    == "It never gets to 99 stitches in the forecast, which stops before row 1079."
  tab.click("Save rule")
  expect tab.is_visible("From row 79, every 50 rows until 99 stitches")
}

test "only shaping that repeats can stop at a count" {
  tab = open_with(Piece("Crown", :round, 21))
  enter(tab, "Rules|Add a rule|Until a count|Until … stitches=16")
  (step, rhythm) = each(
    ("Repeats", "On row 1"),
    ("What to do=Bind off all, and finish", "On row 1"),
    ("What to do=Cross a cable to the left", "From row 1, every 2 rows to the end"),
  )
  enter(tab, step)
  expect not tab.is_visible("Until a count")
  tab.click("Save rule")
  expect tab.texts(css(".rhythm")) == [rhythm]
}

test "what's foreseen follows the shaping that she adds" {
  var piece = Piece("Edge", :flat_from_right_side, 20)
  piece.add_rule(until("A", shape(:decrease, 1, :start), :row(1), 6, 17))
  piece.add_rule(reminder("B", :after_last(1, 2)))
  knit_rows(edit piece, 9)
  tab = open_with(piece)
  enter(tab, "Rules|Change B")
  expect preview(tab) == ["It will fall on row 15, on the right side."]
  enter(tab, "Close|This row|Add shaping|Add to row 10|Rules")
  expect next_up(tab) == ["no turn foreseen", "next: row 11"]
}

test "the form foresees a chain of thirty rules, on a shawl of three thousand rows" {
  set_time_limit(120s)
  var piece = Piece("Shawl", :round, 3)
  piece.add_rule(until("Edge", shape(:increase, 1, :start), :row(1), 1, 3503))
  for link in 1..=30 {
    piece.add_rule(reminder("Band {link}", :after_last(link, 8), times: 2))
  }

  knit_rows(edit piece, 3000)
  tab = open_with(piece)
  enter(tab, "Rules|Change Band 30")
  expect preview(tab) == ["It will fall on rows 3798 and 3800."]
}
