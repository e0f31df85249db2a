// Finishing a piece, and knitting its partner.
import test_tabs { css, open_tab, role }
import ./helpers { due, enter, figures, knit, open_piece, open_with, origins }
import ./knitting/examples { repeating }
import ./knitting/piece { Piece }
import ./knitting/work { shape }

with test_tabs

test "the second sleeve repeats the first's late increase, even once the first is ripped" {
  tab = open_tab("/")
  open_piece(tab, "Left sleeve")
  expect tab.is_visible("Left sleeve took 127 rows, and is bound off.")
  tab.click("Rip back")
  tab.type("Land on row", "30")
  tab.click("Rip out 98 rows")
  expect figures(tab) == ["30", "Wrong side", "48", "48"]

  open_piece(tab, "Right sleeve")
  expect figures(tab) == ["49", "Right side", "50", "52"]
  expect origins(tab) == ["Widen · as on Left sleeve"]
  tab.click("Rules")
  expect tab.is_visible("On rows 13, 21, 29, 37, 49, 53, 61, 69 and 77")
  expect tab.is_visible("The script ends with row 127.")
}

test "the left front is finished, and mirrored for the right" {
  set_time_limit(120s)
  tab = open_tab("/")
  knit(tab, 41)
  tab.click("Make its partner")
  expect tab.value("Name") == "Right front"

  // The last stitch is bound off 13 stitches from the left edge, or from the right one if mirrored.
  twin = css(".twins svg:last-child .fabric")
  expect (tab.attribute(twin, "points") else "").contains(" 52,-357 52,-357 ")
  tab.click("Mirror it")
  expect (tab.attribute(twin, "points") else "").contains(" 124,-360 124,-360 ")
  tab.click("Cast on 44")

  knit(tab, 70)
  expect due(tab) == ["Decrease 1 at the start"]
  knit(tab, 1)
  expect due(tab) == ["Bind off 5 at the start"]
    and figures(tab) == ["72", "Wrong side", "43", "38"]
  knit(tab, 1)
  expect due(tab) == ["Decrease 1 at the end", "Decrease 1 at the start", "Cross to the right"]
  expect origins(tab)[0] == "Armhole · mirrors Left front"
}

test "a piece can be finished with live stitches, and taken up again" {
  tab = open_tab("/")
  tab.click("Finish here, with the stitches on hold")
  expect tab.is_visible("Left front took 78 rows, and has 32 stitches on hold.")
  tab.click("Keep knitting")
  expect figures(tab) == ["79", "Right side", "32", "30"]
}

test "a mirrored sleeve has its underarm on the same two rows" {
  tab = open_tab("/")
  open_piece(tab, "Left sleeve")
  tab.click("Make its partner")
  expect tab.texts(css("dialog small")) == [
    "Mirroring swaps left and right in shaping and cables. A flat piece's bind-off may move by a row.",
  ]
  enter(tab, "Mirror it|Cast on 42|Rules")
  expect tab.is_visible("On rows 97 and 98")
}

test "a lone bind-off comes a row later each time that it's mirrored" {
  var piece = Piece("Strap", :flat_from_right_side, 20)
  piece.add_rule(repeating("Notch", shape(:bind_off, 5, :start), 3, 2, 1))
  tab = open_with(piece)
  knit(tab, 6)
  tab.click("Finish here, with the stitches on hold")
  for (name, bind_off_row) in [("Second", 4), ("Third", 5)] {
    enter(tab, "Make its partner|Name={name}|Mirror it|Cast on 20")
    for row in 1..=6 {
      expect due(tab).join("|") == if row == bind_off_row { "Bind off 5 at the start" } else { "" }
      knit(tab, 1)
    }

    expect tab.is_visible("{name} took 6 rows, and has 15 stitches on hold.")
  }
}

test "a script doesn't adapt to her decrease, so she skips its last bind-off and adds her own" {
  var piece = Piece("Tab", :flat_from_right_side, 10)
  piece.add_rule(repeating("Top", shape(:bind_off, 10, :start), 2, 2, 1))
  tab = open_with(piece)
  knit(tab, 2)
  enter(tab, "Make its partner|Cast on 10|Add shaping|Add to row 1")
  knit(tab, 1)
  expect tab.has_text(role(:alert), "This row takes away more than the 9 stitches that you have.")
  expect tab.is_disabled("Row 2 done")
  enter(tab, "Skip Top|Add shaping|What to do=Bind off all, and finish|Add to row 2")
  knit(tab, 1)
  expect tab.is_visible("Tab 2 took 2 rows, and is bound off.")
}
