import json
import test_tabs { css, open_tab, role }
import ./helpers { figures, knit, open_on_text, store_basket, store_text, stored_text }
import ./knitting/examples { id_of }
import ./knitting/sample

with test_tabs

test "she's told if her saved knitting can't be read, and it's kept for her to take away" {
  whole = json.encode(sample.cardigan())
  damaged: Text = match each(0..4) {
    0 => "tangled"
    1 => whole.first_bytes(whole.size / 2)
    2 => whole.replace(`"cast_on":44`, `"cast_on":4`)
    else => whole.replace(`"next_id":5`, `"next_id":2`)
  }

  tab = open_on_text(damaged)
  expect tab.has_text(role(:alert), "couldn't be read")
  expect tab.texts(css("button")) == ["Save it as a file", "Start again"]
  expect tab.count(css(".plate")) == 0 and not tab.is_visible("Left front")
  tab.click("Save it as a file")
  expect tab.downloads()[0].text() == damaged

  tab.click("Start again")
  tab.click("Cancel")
  tab.reload()
  expect tab.has_text(role(:alert), "couldn't be read") and stored_text(tab) == damaged
}

test "once she discards it, rows are saved again" {
  tab = open_on_text("tangled")
  tab.click("Start again")
  tab.click("Discard")
  expect tab.is_visible("Open a copy") and tab.stored(:unsent, "basket.unread") == "tangled"
  tab.click("Bring back the sample cardigan")
  knit(tab, 1)
  tab.reload()
  expect figures(tab)[0] == "80" and tab.count(css(".alert")) == 0
}

test "a tap doesn't save over what can't be read, even if this tab hasn't heard of it" {
  tab = open_tab("/")
  knit(tab, 1)
  (screen, button) =
    each(("This row", "Row 80 done"), ("This row", "Undo"), ("Pieces", "Open Back"))
  tab.click(screen)
  store_text(tab, "tangled", is_heard: false)
  tab.click(button)
  expect stored_text(tab) == "tangled"
  expect tab.is_visible("Your saved knitting couldn't be read.")
}

test "discarding spares knitting that another tab has put back meanwhile" {
  tab = open_on_text("tangled")
  tab.click("Start again")
  var basket = sample.cardigan()
  basket.change(id_of(basket, "Left front"), it => it.rip_back(9))
  store_basket(tab, basket, is_heard: each(true, false))
  tab.click("Discard")
  expect figures(tab)[0] == "10"
}
