// Rules that start after another rule's first or last turn.
import test_tabs { BrowserTab, css, open_tab, role }
import ./helpers { enter, next_up, open_piece, open_with, preview, stored_text }
import ./knitting/examples { front, reminder }

with test_tabs

test "a rule can be started after another, and Rules says so" {
  tab = open_with(front())
  enter(tab, "Rules|Add a rule|Name=Dart|Repeats|Starts=After a rule's first turn")
  enter(tab, "Which rule=Armhole|Rows after it=0")
  expect preview(tab) == ["It will fall on row 3, on the right side."]
  enter(tab, "Save rule")
  expect tab.is_visible("Once, on the row of Armhole's first turn")

  enter(tab, "Change Dart|Starts=After a rule's last turn|Rows after it=1|Save rule")
  expect tab.is_visible("Once, 1 row after Armhole's last turn")
    and next_up(tab)[3] == "next: row 8"
}

test "a delay that's out of range isn't saved" {
  (turn, rows) = each(("first", -1), ("first", 1000), ("last", 0), ("last", 1000))
  tab = open_with(front())
  enter(tab, "Rules|Add a rule|Starts=After a rule's {turn} turn|Which rule=Neck")
  enter(tab, "Rows after it=999|Rows after it={rows}|Save rule")
  expect tab.count(css("dialog")) == 1 and tab.count(css(".rule")) == 3
  expect tab.is_visible("It has to start at least 1 row after a last turn.") == (rows == 0)
}

test "a rule can follow any other, and those that are alike are told apart" {
  var piece = front()
  for row in 1..=2 { piece.add_rule(reminder("Neck", :row(row))) }
  tab = open_with(piece)
  enter(tab, "Rules|Change Cable|Starts=After a rule's first turn")
  expect tab.texts(css("select[required] option")) == [
    "Choose…",
    "Armhole",
    "Neck (decrease 1 at the end)",
    "Neck (reminder), on row 1",
    "Neck (reminder), on row 2",
  ]
}

test "the sample's armhole, neck and shoulder move with its underarm" {
  tab = open_tab("/")
  tab.click("Rules")
  expect tab.is_visible("Starts 46 rows after Underarm's first turn, every 2 rows twice")
  expect next_up(tab)[3] == "next: row 117"
  enter(tab, "This row|Rip back|Land on row=69|Rip out 10 rows")
  enter(tab, "Rules|Change Underarm|First on row=81|Save rule")
  expect tab.texts(css(".rule strong"))[..5] == ["Underarm", "Armhole", "Neck", "Cable", "Shoulder"]
  expect next_up(tab) == [81, 83, 81, 73, 127].map(row => "next: row {row}")
  expect tab.is_visible("As things stand, you'll have 0 stitches left after row 129.")
}

fn expect_refusal(tab: BrowserTab, steps: Str, reason: Str) {
  saved = stored_text(tab)
  enter(tab, steps)
  expect tab.texts(css("dialog .alert")) == [reason] and stored_text(tab) == saved
  tab.click("Close")
}

test "a refusal names the rules, changes nothing and leaves the form open" {
  tab = open_tab("/")
  tab.click("Rules")
  expect_refusal(
    tab,
    "Change Underarm|Remove rule",
    "Underarm can't be removed. Armhole, Neck and Shoulder would have no rule to follow.",
  )
  expect_refusal(
    tab,
    "Change Underarm|Starts=After a rule's first turn|Which rule=Shoulder|Rows after it=2|Save rule",
    "It can't be saved. Underarm and Shoulder would wait for each other in a circle.",
  )
  expect_refusal(
    tab,
    "Change Shoulder|Starts=After a rule's last turn|Which rule=Cable|Save rule",
    "It can't be saved. Shoulder can't follow Cable's last turn if that rule goes on to the end.",
  )

  enter(tab, "Change Shoulder|Starts=After a rule's last turn|Which rule=Neck|Rows after it=6")
  expect preview(tab) == ["It will fall on rows 117 and 119, on the right side."]
  tab.click("Save rule")
  expect_refusal(
    tab,
    "Change Neck|More times=|Save rule",
    "It can't be saved. Shoulder can't follow Neck's last turn if that rule goes on to the end.",
  )
}

test "a refusal goes once she changes the form" {
  tab = open_tab("/")
  enter(tab, "Rules|Change Underarm|Remove rule")
  expect tab.has_text(role(:alert), "can't be removed")
  tab.type("Stitches", "4")
  expect tab.count(css("dialog .alert")) == 0
}

test "a partner's own rules can follow each other, but not its script" {
  tab = open_tab("/")
  open_piece(tab, "Right sleeve")
  enter(tab, "Rules|Add a rule|Name=Dart|First on row=60|Repeats|Save rule")
  enter(tab, "Add a rule|Repeats|Starts=After a rule's last turn")
  expect tab.texts(css("select[required] option")) == ["Choose…", "Dart"]
  enter(tab, "Which rule=Dart|Rows after it=3|Save rule")
  expect next_up(tab) == ["next: row 60", "next: row 63"]
}
