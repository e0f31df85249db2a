// A form that's open while another tab changes her knitting.
import test_tabs { BrowserTab, css, open_tab, wait }
import ./reading { enter, knit }

with test_tabs

fn refusals(tab: BrowserTab) -> List<Text> { tab.texts(css("dialog [role=alert]")) }

fn cable_rhythms(tab: BrowserTab) -> List<Text> {
  tab.texts(css(".rhythm")).filter(it => it.starts_with("From row 13"))
}

const look_again = "Close this form and open it again to see what's saved."

test "a rule's form doesn't undo another tab's change to it, and shows that once it's reopened" {
  (first, second) = (open_tab("/"), open_tab("/"))
  enter(first, "Rules|Change Cable|Name=Rope")
  enter(second, "Rules|Change Cable|Every … rows=8|Save rule")
  wait(1s)
  (button, verb) = each(("Save rule", "saved"), ("Remove rule", "removed"))
  first.click(button)
  wait(1s)
  for tab in [first, second] {
    expect cable_rhythms(tab) == ["From row 13, every 8 rows to the end"]
  }

  expect refusals(first) == ["It can't be {verb}. Another tab has changed this rule. {look_again}"]
  expect first.value("Name") == "Rope"
  enter(first, "Close|Change Cable")
  expect first.value("Name") == "Cable" and first.value("Every … rows") == "8"
  enter(first, "Name=Rope|Save rule")
  expect first.is_visible("Change Rope") and first.count(css("dialog")) == 0
}

test "a rule's form says if another tab has removed the rule, or its piece" {
  (first, second) = (open_tab("/"), open_tab("/"))
  enter(first, "Rules|Change Cable|Name=Rope")
  (steps, reason) = each(
    ("Rules|Change Cable|Remove rule", "removed this rule"),
    ("Pieces|More for Left front|Delete piece|Delete", "deleted this piece"),
    ("Pieces|Clear all, for a new project|Delete", "deleted this piece"),
  )
  enter(second, steps)
  wait(1s)
  saved = second.stored(:unsent, "basket")
  first.click("Save rule")
  expect refusals(first) == ["It can't be saved. Another tab has {reason}."]
  expect first.stored(:unsent, "basket") == saved
}

test "a row or another rule is no reason to refuse" {
  (first, second) = (open_tab("/"), open_tab("/"))
  enter(first, "Rules|Change Cable|Name=Rope")
  knit(second, 1)
  enter(second, "Rules|Change Neck|Name=V-neck|Save rule")
  wait(1s)
  first.click("Save rule")
  wait(1s)
  expect first.count(css("dialog")) == 0
  expect second.is_visible("Change Rope") and second.is_visible("Change V-neck")
}

test "renaming a piece doesn't put back its old cast-on" {
  (first, second) = (open_tab("/"), open_tab("/"))
  enter(first, "Pieces|More for Left front|Change particulars|Name=Front")
  enter(second, "Pieces|More for Left front|Change particulars|Stitches cast on=46|Save")
  wait(1s)
  first.click("Save")
  wait(1s)
  for tab in [first, second] {
    expect tab.texts(css(".in-hand strong, .in-hand small"))
      == ["Left front", "Row 79, 34 stitches"]
  }

  expect refusals(first)
    == ["It can't be saved. Another tab has changed these particulars. {look_again}"]
  enter(first, "Close|More for Left front|Change particulars")
  expect first.value("Name") == "Left front" and first.value("Stitches cast on") == "46"
}

test "a piece's form says if another tab has deleted it, in hand or not" {
  (first, second) = (open_tab("/"), open_tab("/"))
  name = each("Left front", "Back")
  enter(first, "Pieces|More for {name}|Change particulars|Name=Front")
  enter(second, "Pieces|More for {name}|Delete piece|Delete")
  wait(1s)
  first.click("Save")
  expect refusals(first) == ["It can't be saved. Another tab has deleted this piece."]
  expect first.count(css(".pieces strong")) == 3 and first.value("Name") == "Front"
}
