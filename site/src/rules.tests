// Listing, adding and changing rules.
import test_tabs { css, open_tab }
import ./helpers { due, figures, knit, next_up }

with test_tabs

test "each rule shows its rhythm and how far it has got" {
  tab = open_tab("/")
  tab.click("Rules")
  expect tab.texts(css(".rule strong"))[..5]
    == ["Armhole", "Neck", "Cable", "Shoulder", "Work in 2×2 rib"]
  expect tab.texts(css(".rhythm"))[..3] == [
    "Starts 2 rows after Underarm's first turn, every 2 rows 4 times, then every 4 rows twice",
    "Starts on the row of Underarm's first turn, every 2 rows 5 times, then every 4 rows 8 times",
    "From row 13, every 6 rows to the end",
  ]
  expect tab.texts(css(".standing b"))[..5]
    == ["3 of 6", "4 of 13", "11 so far", "0 of 2", "10 of 10"]
  expect next_up(tab)[2..] == ["next: row 79", "next: row 117"]
  expect tab.is_visible("As things stand, you'll have 0 stitches left after row 119.")
}

test "a rule with two rhythms falls on the rows that its form promised" {
  tab = open_tab("/")
  tab.click("Rules")
  tab.click("Add a rule")
  tab.type("Name", "Collar")
  tab.type("What to do", "Increase")
  tab.type("Stitches", "2")
  tab.type("First on row", "80")
  tab.click("Then a new rhythm")
  tab.type("Then every … rows", "4")
  tab.type("More times", "1")

  // The first rhythm has no end yet, so the form stays open.
  tab.click("Save rule")
  expect tab.is_visible("Fill in the numbers to see which rows it falls on.")
  tab.type("Times, with the first", "2")
  expect tab.is_visible("It will fall on rows 80, 82 and 86, on the wrong side.")
  tab.click("Save rule")
  expect tab.is_visible("As things stand, you'll have 6 stitches left after row 119.")

  tab.click("This row")
  for row in 79..=90 {
    expect due(tab).has("Increase 2 at the start") == (row is 80 | 82 | 86)
    knit(tab, 1)
  }
}

test "a changed rule applies from the current row on" {
  tab = open_tab("/")
  tab.click("Rules")
  tab.click("Change Armhole")
  expect tab.is_visible("It will fall on rows 79, 83 and 87, on the right side.")
  tab.type("Stitches", "3")
  tab.click("Save rule")
  expect tab.is_visible("Row 119 would take away more than the 4 stitches left by then.")
  tab.click("This row")
  expect figures(tab) == ["79", "Right side", "32", "28"]
}

test "a form that's closed changes nothing, and a removal can be undone" {
  tab = open_tab("/")
  tab.click("Rules")
  tab.click("Change Neck")
  tab.type("Stitches", "9")
  tab.press("escape")
  tab.click("Change Neck")
  expect tab.value("Stitches") == "1"
  tab.click("Remove rule")
  tab.click("This row")
  expect figures(tab) == ["79", "Right side", "32", "31"]
  tab.click("Undo")
  expect figures(tab) == ["79", "Right side", "32", "30"]
}

test "a single turn whose row has gone by waits for the same side" {
  tab = open_tab("/")
  tab.click("Rules")
  tab.click("Add a rule")
  tab.click("Repeats")
  tab.type("First on row", "60")
  expect tab.is_visible("It will fall on row 80, on the wrong side.")
  expect tab.has_text(css(".preview"), "Row 60 is already knitted")
}

test "the form points out a rhythm that changes sides" {
  tab = open_tab("/")
  tab.click("Rules")
  tab.click("Add a rule")
  tab.type("Every … rows", "3")
  expect tab.has_text(css(".preview"), "118, 121, 124 and so on, on both sides.")
}
