import test_tabs { css, open_tab }
import ./reading { due, figures, knit, open_piece }

with test_tabs

test "the second sleeve repeats the first's late increase, even once the first is ripped" {
  tab = open_tab("/")
  open_piece(tab, "Left sleeve")
  expect tab.is_visible("Left sleeve took 127 rows, and is bound off.")
  tab.click("Rip back")
  tab.type("Land on row", "30")
  tab.click("Rip out 98 rows")
  expect figures(tab) == ["30", "Wrong side", "48", "48"]

  open_piece(tab, "Right sleeve")
  expect figures(tab) == ["49", "Right side", "50", "52"]
  expect tab.texts(css(".due small")) == ["Widen · as on Left sleeve"]
  tab.click("Rules")
  expect tab.is_visible("On rows 13, 21, 29, 37, 49, 53, 61, 69 and 77")
  expect tab.is_visible("The script ends with row 127.")
}

test "the left front is finished, and mirrored for the right" {
  set_time_limit(120s)
  tab = open_tab("/")
  knit(tab, 41)
  tab.click("Make its partner")
  expect tab.value("Name") == "Right front"

  // The last stitch is bound off 13 stitches from the left edge, or from the right one if mirrored.
  twin = css(".twins svg:last-child .fabric")
  expect (tab.attribute(twin, "points") else "").contains(" 52,-357 52,-357 ")
  tab.click("Mirror it")
  expect (tab.attribute(twin, "points") else "").contains(" 124,-360 124,-360 ")
  tab.click("Cast on 44")

  knit(tab, 70)
  expect due(tab) == ["Decrease 1 at the start"]
  knit(tab, 1)
  expect due(tab) == ["Bind off 5 at the start"]
    and figures(tab) == ["72", "Wrong side", "43", "38"]
  knit(tab, 1)
  expect due(tab) == ["Decrease 1 at the end", "Decrease 1 at the start", "Cross to the right"]
  expect tab.texts(css(".due small"))[0] == "Armhole · mirrors Left front"
}

test "a piece can be finished with live stitches, and taken up again" {
  tab = open_tab("/")
  tab.click("Finish here, with the stitches on hold")
  expect tab.is_visible("Left front took 78 rows, and has 32 stitches on hold.")
  tab.click("Keep knitting")
  expect figures(tab) == ["79", "Right side", "32", "30"]
}

test "a mirrored sleeve has its underarm on the same two rows" {
  tab = open_tab("/")
  open_piece(tab, "Left sleeve")
  tab.click("Make its partner")
  expect tab.texts(css("dialog small")) == [
    "Mirroring swaps left and right in shaping and cables. A flat piece's bind-off may move by a row.",
  ]
  for control in ["Mirror it", "Cast on 42", "Rules"] { tab.click(control) }
  expect tab.is_visible("On rows 97 and 98")
}
