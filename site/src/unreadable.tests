// Saved knitting that can't be read.
import json
import test_tabs { css, role }
import ./helpers { figures, knit, open_on_text, stored_text }
import ./knitting/sample

with test_tabs

test "she's told if her saved knitting can't be read, and it's kept for her to take away" {
  whole = json.encode(sample.cardigan())
  damaged: Text = match each(0..4) {
    0 => "tangled"
    1 => whole.first_bytes(whole.size / 2)
    2 => whole.replace(`"cast_on":44`, `"cast_on":4`)
    else => whole.replace(`"next_id":5`, `"next_id":2`)
  }

  tab = open_on_text(damaged)
  expect tab.has_text(role(:alert), "couldn't be read")
  expect tab.texts(css("button")) == ["Save it as a file", "Start again"]
  expect tab.count(css(".plate")) == 0 and not tab.is_visible("Left front")
  tab.click("Save it as a file")
  expect tab.downloads()[0].text() == damaged

  tab.click("Start again")
  tab.click("Cancel")
  tab.reload()
  expect tab.has_text(role(:alert), "couldn't be read") and stored_text(tab) == damaged
}

test "once she discards it, rows are saved again" {
  tab = open_on_text("tangled")
  tab.click("Start again")
  tab.click("Discard")
  expect tab.is_visible("Open a copy") and tab.stored(:unsent, "basket.unread") == "tangled"
  tab.click("Bring back the sample cardigan")
  knit(tab, 1)
  tab.reload()
  expect figures(tab)[0] == "80" and tab.count(css(".alert")) == 0
}
