// Two tabs share her knitting, and one that the phone has frozen may not hear of the other's
// changes. What an open form does about those that it hears of is in two_tabs_forms.tests.
import json
import test_tabs { BrowserTab, css, open_tab, wait }
import ./helpers {
  enter, figures, knit, open_on_text, open_unmeasured_sleeve, remarks, store_basket, store_text,
  stored_basket, stored_text, type_cast_on,
}
import ./knitting/basket { Basket }
import ./knitting/examples { id_of, piece_named }
import ./knitting/piece { Piece }
import ./knitting/sample

with test_tabs

test "two tabs share one count, and neither can undo the other's rows" {
  (first, second) = (open_tab("/"), open_tab("/"))
  first.click(css(".thumb"))
  second.click(css(".thumb"))
  wait(1s)
  expect figures(first)[0] == "81" and figures(second)[0] == "81"
  expect first.is_disabled("Undo")
}

test "bringing back the sample spares a piece that this tab hasn't heard of" {
  tab = open_tab("/")
  var basket = Basket()
  store_basket(tab, basket)
  basket.add(Piece("Hat", :round, 80))
  store_basket(tab, basket, is_heard: false)
  tab.click("Bring back the sample cardigan")
  expect stored_text(tab) == json.encode(basket)
}

fn knit_to_row_89_unheard(tab: BrowserTab) {
  var basket = sample.cardigan()
  for _ in 79..89 {
    basket.change(id_of(basket, "Left front"), it => it.knit(none))
  }

  store_basket(tab, basket, is_heard: false)
}

test "Undo spares rows that this tab hasn't heard of" {
  tab = open_tab("/")
  knit(tab, 1)
  knit_to_row_89_unheard(tab)
  tab.click("Undo")
  expect figures(tab)[0] == "89" and tab.is_disabled("Undo")
  expect tab.is_visible("Nothing was undone, since another tab has changed your knitting.")
}

test "a tap that follows such rows is undone by itself" {
  tab = open_tab("/")
  knit(tab, 1)
  knit_to_row_89_unheard(tab)
  knit(tab, 1)
  expect figures(tab)[0] == "89"
  knit(tab, 1)
  expect figures(tab)[0] == "90"
  tab.click("Undo")
  expect figures(tab)[0] == "89" and tab.is_disabled("Undo")
}

test "no control changes a piece that isn't as she saw it, and her form stays open" {
  (steps, button) = each(
    ("This row", "Row 79 done"),
    ("This row", "Skip Neck"),
    ("This row", "Finish here, with the stitches on hold"),
    ("Add shaping", "Add to row 79"),
    ("Rip back", "Rip out 1 row"),
    ("Check count|Stitches on your needle=33|Check", "Just carry on from 33"),
    ("Check count|Stitches on your needle=33|Check", "Record it as it is"),
    ("Rules|Add a rule", "Save rule"),
    ("Rules|Change Neck|Repeats", "Save rule"),
    ("Rules|Change Neck", "Remove rule"),
    ("Pieces|More for Left front|Change particulars", "Save"),
  )
  tab = open_tab("/")
  enter(tab, steps)
  knit_to_row_89_unheard(tab)
  (saved, forms) = (stored_text(tab), tab.count(css("dialog")))
  tab.click(button)
  expect stored_text(tab) == saved and tab.count(css("dialog")) == forms
  expect tab.is_visible("Nothing was done, since another tab has changed this piece. Look again.")
}

test "ripping out one row spares ten that this tab hasn't heard of" {
  tab = open_tab("/")
  tab.click("Rip back")
  knit_to_row_89_unheard(tab)
  tab.click("Rip out 1 row")
  expect figures(tab)[0] == "89" and tab.is_visible("Rip out 11 rows")
}

test "deleting a piece spares another that has taken its id meanwhile" {
  tab = open_tab("/")
  enter(tab, "Pieces|More for Back|Delete piece")
  var basket = Basket()
  basket.add(Piece("Hat", :round, 80))
  store_basket(tab, basket, is_heard: each(true, false))
  tab.click("Delete")
  expect tab.texts(css(".pieces strong")) == ["Hat"]
}

test "a saved copy has the rows that this tab hasn't heard of" {
  tab = open_tab("/")
  tab.click("Pieces")
  knit_to_row_89_unheard(tab)
  tab.click("Save a copy")
  copied = json.decode<Basket>(tab.downloads()[0].body)
  expect piece_named(copied, "Left front").current_row() == 89
}

test "a tab catches up as soon as she comes back to it" {
  tab = open_tab("/")
  tab.hide()
  knit_to_row_89_unheard(tab)
  tab.show()
  expect figures(tab)[0] == "89"
}

test "a cast-on isn't saved over rows that this tab hasn't heard of, until she has looked again" {
  tab = open_tab("/")
  type_cast_on(tab, "Left front", "46")
  var basket = sample.cardigan()
  basket.change(id_of(basket, "Left front"), it => it.knit(none))
  store_basket(tab, basket, is_heard: false)
  tab.click("Save")
  expect stored_text(tab) == json.encode(basket)
  expect remarks(tab) == ["You'll have 32 stitches, where you had 30."]
  tab.click("Save")
  expect tab.texts(css(".in-hand small")) == ["Row 80, 32 stitches"]
}

test "a tab that's out of date reaches no measurement on a row that she hasn't seen" {
  tab = open_unmeasured_sleeve()
  var basket = stored_basket(tab)
  basket.change(id_of(basket, "Sleeve"), it => it.knit(none))
  store_basket(tab, basket, is_heard: false)
  tab.click("I've reached 38 cm")
  expect stored_text(tab) == json.encode(basket) and figures(tab)[0] == "2"
}

test "a tap doesn't save over what can't be read, even if this tab hasn't heard of it" {
  tab = open_tab("/")
  knit(tab, 1)
  (screen, button) =
    each(("This row", "Row 80 done"), ("This row", "Undo"), ("Pieces", "Open Back"))
  tab.click(screen)
  store_text(tab, "tangled", is_heard: false)
  tab.click(button)
  expect stored_text(tab) == "tangled"
  expect tab.is_visible("Your saved knitting couldn't be read.")
}

test "discarding spares knitting that another tab has put back meanwhile" {
  tab = open_on_text("tangled")
  tab.click("Start again")
  var basket = sample.cardigan()
  basket.change(id_of(basket, "Left front"), it => it.rip_back(9))
  store_basket(tab, basket, is_heard: each(true, false))
  tab.click("Discard")
  expect figures(tab)[0] == "10"
}
