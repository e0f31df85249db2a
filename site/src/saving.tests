// Storage that's full, saved copies, and knitting that was saved earlier or edited by hand.
import json
import test_tabs { css, open_tab, role }
import ./helpers { choose_copy, figures, knit, origins, store_text }
import ./knitting/sample

with test_tabs

test "she's told if a row couldn't be saved" {
  tab = open_tab("/")
  tab.set_storage_full(true)
  knit(tab, 1)
  expect tab.has_text(role(:alert), "couldn't save your rows")
}

test "rows that couldn't be saved still count, and are saved once there's room" {
  tab = open_tab("/")
  knit(tab, 1)
  tab.set_storage_full(true)
  knit(tab, 3)
  expect figures(tab)[0] == "83"
  tab.click("Undo")
  tab.set_storage_full(false)
  knit(tab, 2)
  tab.reload()
  expect figures(tab)[0] == "84"
}

test "a saved copy brings the knitting back after it's been cleared" {
  tab = open_tab("/")
  knit(tab, 2)
  tab.click("Pieces")
  tab.click("Save a copy")
  tab.click("Clear all, for a new project")
  tab.click("Delete")
  expect tab.count(css(".pieces li")) == 0
  tab.click("Bring back the sample cardigan")
  expect tab.texts(css(".in-hand small")) == ["Row 79, 32 stitches"]

  choose_copy(tab, tab.downloads()[0].body)
  tab.click("Replace")
  expect tab.texts(css(".in-hand small")) == ["Row 81, 30 stitches"]
}

test "some other file replaces nothing" {
  tab = open_tab("/")
  tab.click("Pieces")
  choose_copy(tab, each(`{"a":1}`, "knit 2").bytes)
  expect tab.is_visible("That file has no knitting that this page can read.")
  expect tab.count(css(".pieces li")) == 4
}

// This was saved when a rule could only start on a row.
const numbered_front: Str = embed "knitting/golden/numbered_front.json"

test "knitting that an earlier version saved opens unchanged, from the browser or a copy" {
  tab = open_tab("/")
  if each(true, false) {
    store_text(tab, numbered_front)
  } else {
    tab.click("Pieces")
    choose_copy(tab, numbered_front.bytes)
    tab.click("Replace")
  }

  tab.reload()
  expect figures(tab) == ["79", "Right side", "32", "30"]
  tab.click("Rules")
  expect tab.texts(css(".rhythm"))[..4] == [
    "From row 73, every 2 rows 4 times, then every 4 rows twice",
    "From row 71, every 2 rows 5 times, then every 4 rows 8 times",
    "From row 13, every 6 rows to the end",
    "From row 117, every 2 rows twice",
  ]
  expect tab.is_visible("As things stand, you'll have 0 stitches left after row 119.")
}

test "a new rule replaces none, even if the saved counter of rules has been lowered" {
  saved = json.encode(sample.cardigan())
  lowered = saved.replace(`"next_rule_id":9`, `"next_rule_id":6`)
  expect lowered != saved

  tab = open_tab("/")
  store_text(tab, lowered)
  tab.click("Rules")
  tab.click("Add a rule")
  tab.type("Name", "Pocket")
  tab.click("Save rule")
  tab.click("This row")
  expect origins(tab) == ["Armhole · 4 of 6", "Neck · 5 of 13", "Cable · no. 12", "Pocket · no. 1"]
}
