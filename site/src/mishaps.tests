import json
import test_tabs { BrowserTab, css, open_tab, wait }
import ./helpers {
  check_count, enter, figures, knit, open_piece, open_with, origins, store_basket, store_text,
  stored_text,
}
import ./knitting/basket { Basket }
import ./knitting/examples { id_of, knit_rows, piece_named, repeating }
import ./knitting/piece { Piece }
import ./knitting/sample
import ./knitting/work { shape }

with test_tabs

test "a new rule replaces none, even if the saved counter of rules has been lowered" {
  saved = json.encode(sample.cardigan())
  lowered = saved.replace(`"next_rule_id":9`, `"next_rule_id":6`)
  expect lowered != saved

  tab = open_tab("/")
  store_text(tab, lowered)
  tab.click("Rules")
  tab.click("Add a rule")
  tab.type("Name", "Pocket")
  tab.click("Save rule")
  tab.click("This row")
  expect origins(tab) == ["Armhole · 4 of 6", "Neck · 5 of 13", "Cable · no. 12", "Pocket · no. 1"]
}

test "a form closes if another tab picks up a different piece" {
  (first, second) = (open_tab("/"), open_tab("/"))
  first.click("Rip back")
  expect first.count(css("dialog")) == 1
  open_piece(second, "Right sleeve")
  wait(1s)
  expect first.count(css("dialog")) == 0 and figures(first)[0] == "49"
}

test "bringing back the sample spares a piece that this tab hasn't heard of" {
  tab = open_tab("/")
  var basket = Basket()
  store_basket(tab, basket)
  basket.add(Piece("Hat", :round, 80))
  store_basket(tab, basket, is_heard: false)
  tab.click("Bring back the sample cardigan")
  expect stored_text(tab) == json.encode(basket)
}

// A tab that the phone has frozen doesn't hear what another saves.
fn knit_to_row_89_unheard(tab: BrowserTab) {
  var basket = sample.cardigan()
  for _ in 79..89 {
    basket.change(id_of(basket, "Left front"), it => it.knit(none))
  }

  store_basket(tab, basket, is_heard: false)
}

test "Undo spares rows that this tab hasn't heard of" {
  tab = open_tab("/")
  knit(tab, 1)
  knit_to_row_89_unheard(tab)
  tab.click("Undo")
  expect figures(tab)[0] == "89" and tab.is_disabled("Undo")
  expect tab.is_visible("Nothing was undone, since another tab has changed your knitting.")
}

test "a tap that follows such rows is undone by itself" {
  tab = open_tab("/")
  knit(tab, 1)
  knit_to_row_89_unheard(tab)
  knit(tab, 1)
  expect figures(tab)[0] == "89"
  knit(tab, 1)
  expect figures(tab)[0] == "90"
  tab.click("Undo")
  expect figures(tab)[0] == "89" and tab.is_disabled("Undo")
}

test "no control changes a piece that isn't as she saw it, and her form stays open" {
  (steps, button) = each(
    ("This row", "Row 79 done"),
    ("This row", "Skip Neck"),
    ("This row", "Finish here, with the stitches on hold"),
    ("Add shaping", "Add to row 79"),
    ("Rip back", "Rip out 1 row"),
    ("Check count|Stitches on your needle=33|Check", "Just carry on from 33"),
    ("Check count|Stitches on your needle=33|Check", "Record it as it is"),
    ("Rules|Add a rule", "Save rule"),
    ("Rules|Change Neck|Repeats", "Save rule"),
    ("Rules|Change Neck", "Remove rule"),
    ("Pieces|More for Left front|Change particulars", "Save"),
  )
  tab = open_tab("/")
  enter(tab, steps)
  knit_to_row_89_unheard(tab)
  (saved, forms) = (stored_text(tab), tab.count(css("dialog")))
  tab.click(button)
  expect stored_text(tab) == saved and tab.count(css("dialog")) == forms
  expect tab.is_visible("Nothing was done, since another tab has changed this piece. Look again.")
}

test "ripping out one row spares ten that this tab hasn't heard of" {
  tab = open_tab("/")
  tab.click("Rip back")
  knit_to_row_89_unheard(tab)
  tab.click("Rip out 1 row")
  expect figures(tab)[0] == "89" and tab.is_visible("Rip out 11 rows")
}

test "deleting a piece spares another that has taken its id meanwhile" {
  tab = open_tab("/")
  enter(tab, "Pieces|More for Back|Delete piece")
  var basket = Basket()
  basket.add(Piece("Hat", :round, 80))
  store_basket(tab, basket, is_heard: each(true, false))
  tab.click("Delete")
  expect tab.texts(css(".pieces strong")) == ["Hat"]
}

test "a saved copy has the rows that this tab hasn't heard of" {
  tab = open_tab("/")
  tab.click("Pieces")
  knit_to_row_89_unheard(tab)
  tab.click("Save a copy")
  copied = json.decode<Basket>(tab.downloads()[0].body)
  expect piece_named(copied, "Left front").current_row() == 89
}

test "a tab catches up as soon as she comes back to it" {
  tab = open_tab("/")
  tab.hide()
  knit_to_row_89_unheard(tab)
  tab.show()
  expect figures(tab)[0] == "89"
}

test "a shawl of a thousand rows keeps count" {
  set_time_limit(120s)
  var shawl = Piece("Shawl", :flat_from_right_side, 3)
  shawl.add_rule(repeating("Edges", shape(:increase, 1, :each_end), 1, 2, 999))
  for gap in 3..=8 {
    shawl.add_rule(repeating("Cable {gap}", :cable(:left), 1, gap, none))
  }

  knit_rows(edit shawl, 1000)
  tab = open_with(shawl)
  knit(tab, 2)
  expect figures(tab) == ["1003", "Right side", "1005", "1007"]

  check_count(tab, 3)
  expect tab.is_visible("Edges was missed on its 501 turns from row 1 to row 1001.")
  tab.click("Record it as it is")
  expect figures(tab) == ["1003", "Right side", "3", "5"]
}

test "no run of random steps breaks the page" {
  set_time_limit(5m)
  simulate(only: [], () => open_tab("/").run_random_steps(30))
}
