import test_tabs { css, role }
import ./knitting/examples { front, reminder }
import ./reading { enter, next_up, open_with, preview }

with test_tabs

test "a rule can be started after another, and Rules says so" {
  tab = open_with(front())
  enter(tab, "Rules|Add a rule|Name=Dart|Repeats|Starts=After a rule's first turn")
  enter(tab, "Which rule=Armhole|Rows after it=0")
  expect preview(tab) == ["It will fall on row 3, on the right side."]
  enter(tab, "Save rule")
  expect tab.is_visible("Once, on the row of Armhole's first turn")

  enter(tab, "Change Dart|Starts=After a rule's last turn|Rows after it=1|Save rule")
  expect tab.is_visible("Once, 1 row after Armhole's last turn")
    and next_up(tab)[3] == "next: row 8"
}

test "a delay that's out of range isn't saved" {
  (turn, rows) = each(("first", -1), ("first", 1000), ("last", 0), ("last", 1000))
  tab = open_with(front())
  enter(tab, "Rules|Add a rule|Starts=After a rule's {turn} turn|Which rule=Neck")
  enter(tab, "Rows after it=999|Rows after it={rows}|Save rule")
  expect tab.count(css("dialog")) == 1 and tab.count(css(".rule")) == 3
  expect tab.is_visible("It has to start at least 1 row after a last turn.") == (rows == 0)
}

test "a rule can follow any other, and those that are alike are told apart" {
  var piece = front()
  for row in 1..=2 { piece.add_rule(reminder("Neck", :row(row))) }
  tab = open_with(piece)
  enter(tab, "Rules|Change Cable|Starts=After a rule's first turn")
  expect tab.texts(css("select[required] option")) == [
    "Choose…",
    "Armhole",
    "Neck (decrease 1 at the end)",
    "Neck (reminder), on row 1",
    "Neck (reminder), on row 2",
  ]
}

test "a rule can't follow one that another tab has just removed" {
  (tab, other) = (open_with(front()), open_with(front()))
  enter(tab, "Rules|Change Cable|Starts=After a rule's first turn|Which rule=Neck|Rows after it=1")
  enter(other, "Rules|Change Neck|Remove rule")
  expect preview(tab) == ["Cable would have no rule to follow."]
  saved = tab.stored(:unsent, "basket")
  tab.click("Save rule")
  expect tab.stored(:unsent, "basket") == saved and tab.count(css("dialog")) == 1
}
