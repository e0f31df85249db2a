// Starting, opening and deleting pieces.
import test_tabs { css, open_tab }
import ./helpers { card_in_hand, figures, knit, open_piece }

with test_tabs

test "each piece keeps its own place, even when another is ripped back" {
  tab = open_tab("/")
  open_piece(tab, "Right sleeve")
  knit(tab, 2)
  open_piece(tab, "Left front")
  tab.click("Rip back")
  tab.type("Land on row", "20")
  tab.click("Rip out 59 rows")
  tab.click("Pieces")
  expect tab.texts(css(".pieces strong")) == ["Back", "Left front", "Left sleeve", "Right sleeve"]
  expect tab.texts(css(".pieces small"))
    == ["Finished, 121 rows", "Row 20, 43 stitches", "Finished, 127 rows", "Row 51, 52 stitches"]
  expect tab.attribute(css(".in-hand .needle"), "y1") == "-57"
}

test "how a new piece is knitted can be changed until it has a row" {
  tab = open_tab("/")
  tab.click("Pieces")
  tab.click("Start a piece")
  tab.type("Name", "Collar")
  tab.click("Cast on")
  tab.type("Stitches cast on", "12")
  tab.type("Knitted", "Flat, row 1 on the wrong side")
  tab.click("Cast on")
  expect tab.has_text(css(".leaf"), "There are no rules yet.")

  tab.click("Pieces")
  tab.click("More for Collar")
  tab.click("Change particulars")
  tab.type("Stitches cast on", "120")
  tab.click("Save")
  tab.click("This row")
  expect figures(tab) == ["1", "Wrong side", "120", "120"] and tab.is_disabled("Rip back")

  knit(tab, 1)
  tab.click("Pieces")
  tab.click("More for Collar")
  tab.click("Change particulars")
  expect tab.is_disabled("Knitted")
  tab.type("Name", "Band")
  tab.click("Save")
  expect card_in_hand(tab) == ["Band", "Row 2, 120 stitches"]
}

test "deleting a piece leaves the others as they were, even its partner" {
  tab = open_tab("/")
  tab.click("Pieces")
  tab.click("More for Left sleeve")
  tab.click("Delete piece")
  tab.click("Delete")
  expect tab.texts(css(".pieces small"))
    == ["Finished, 121 rows", "Row 79, 32 stitches", "Row 49, 50 stitches"]
  expect tab.texts(css(".in-hand strong")) == ["Left front"]
  open_piece(tab, "Right sleeve")
  expect figures(tab) == ["49", "Right side", "50", "52"]
}

test "deleting asks first, and can empty the basket" {
  tab = open_tab("/")
  tab.click("Pieces")
  for name in ["Back", "Left front", "Left sleeve", "Right sleeve"] {
    for answer in ["Cancel", "Delete"] {
      tab.click("More for {name}")
      tab.click("Delete piece")
      tab.click(answer)
    }
  }

  tab.reload()
  expect tab.has_text(css(".leaf"), "Nothing is on the needles.")
    and tab.is_visible("Start a piece")
}

test "the choice to keep the screen on is remembered, and rows still count" {
  tab = open_tab("/")
  tab.click("Pieces")
  tab.click("Keep the screen on while I knit")
  tab.reload()
  tab.hide()
  tab.show()
  knit(tab, 1)
  expect figures(tab)[0] == "80"
  tab.click("Pieces")
  expect tab.is_checked("Keep the screen on while I knit")
}
