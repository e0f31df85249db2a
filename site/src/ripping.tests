// Ripping back, and its preview.
import test_tabs { css, open_tab }
import ./helpers { due, figures, knit, origins }

with test_tabs

test "she lands on the row that the preview showed" {
  tab = open_tab("/")
  tab.click("Rip back")
  tab.type("Land on row", "74")
  expect tab.texts(css("dialog .figures dd")) == ["74", "Wrong side", "36"]
  tab.click("One row earlier")
  expect tab.texts(css("dialog .figures dd")) == ["73", "Right side", "38"]
  expect tab.texts(css(".then-due li")) == [
    "Armhole: Decrease 1 at the start",
    "Neck: Decrease 1 at the end",
    "Cable: Cross to the left",
  ]
  expect tab.texts(css(".rewound li"))
    == ["Armhole, by 3 turns", "Neck, by 3 turns", "Cable, by 1 turn"]
  expect (tab.attribute(css(".ripping"), "points") else "").starts_with("4,-216 8,-219 ")

  tab.click("Rip out 6 rows")
  expect figures(tab) == ["73", "Right side", "38", "36"]
  expect origins(tab) == ["Armhole · 1 of 6", "Neck · 2 of 13", "Cable · no. 11"]
  tab.click("Undo")
  expect figures(tab)[0] == "79"
}

test "a preview changes nothing, and only a knitted row can be chosen" {
  tab = open_tab("/")
  tab.click("Rip back")
  for typed in ["0", "79", ""] {
    tab.type("Land on row", typed)
    expect tab.is_visible("Choose a row from 1 to 78.") and tab.is_disabled("Rip out")
  }

  tab.type("Slide to a row", "1")
  expect tab.texts(css("dialog .figures dd")) == ["1", "Right side", "44"]
  tab.click("Close")
  expect figures(tab)[0] == "79"
}

test "shaping that was skipped on a ripped row falls due again" {
  tab = open_tab("/")
  tab.click("Skip Neck")
  knit(tab, 1)
  tab.click("Rip back")
  expect tab.is_visible("1 change of yours, forgotten")
  tab.click("Rip out 1 row")
  expect due(tab).size == 3 and figures(tab) == ["79", "Right side", "32", "30"]
}

test "the preview warns that a removed rule won't fall due again" {
  tab = open_tab("/")
  tab.click("Rules")
  tab.click("Change Armhole")
  tab.click("Remove rule")
  tab.click("This row")
  tab.click("Rip back")
  tab.type("Land on row", "70")
  expect tab.texts(css(".rewound li")) == [
    "Underarm, by 1 turn",
    "Neck, by 4 turns",
    "Cable, by 1 turn",
    "Armhole won't come back, since you removed its rule",
  ]
}
