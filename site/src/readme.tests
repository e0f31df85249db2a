// The example in README.md, step by step. Change the two together.
import test_tabs { open_tab }
import ./helpers { due, enter, figures, knit, origins, preview }

with test_tabs

test "the README's example runs as shown" {
  tab = open_tab("/")
  enter(tab, "Pieces|Start a piece|Name=Left yoke|Stitches cast on=20|Cast on")

  enter(tab, "Add a rule|Name=Armhole|Times, with the first=3")
  expect preview(tab) == ["It will fall on rows 1, 3 and 5, on the right side."]
  tab.click("Save rule")

  enter(tab, "Add a rule|Name=Neck|Where in the row=at the end|First on row=3")
  enter(tab, "Every … rows=4|Times, with the first=2|Save rule")

  tab.click("This row")
  knit(tab, 2)
  expect figures(tab) == ["3", "Right side", "19", "17"]
  expect origins(tab) == ["Armhole · 2 of 3", "Neck · 1 of 2"]
  expect due(tab) == ["Decrease 1 at the start", "Decrease 1 at the end"]

  knit(tab, 6)
  tab.click("Finish here, with the stitches on hold")
  expect tab.is_visible("Left yoke took 8 rows, and has 15 stitches on hold.")

  tab.click("Make its partner")
  expect tab.value("Name") == "Right yoke"
  enter(tab, "Mirror it|Cast on 20")
  expect origins(tab) == ["Armhole · mirrors Left yoke"] and due(tab) == ["Decrease 1 at the end"]
}
