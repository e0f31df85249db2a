// The register, and that no change to the rules rewrites it.
import test_tabs { css, open_tab }
import ./helpers {
  due, enter, figures, knit, newest_lines, open_piece, stored_basket, stored_text, sum,
}
import ./knitting/examples { piece_named, sample_piece }
import ./knitting/sample

with test_tabs

test "the register shows each row, under a sum that gives the count" {
  tab = open_tab("/")
  tab.click("Skip Neck")
  knit(tab, 1)
  tab.click("Register")
  expect sum(tab) == ["44", "+3", "−11", "−5", "=31"]
  expect newest_lines(tab, 3) == ["79 RS −1 31", "78 WS  32", "77 RS −2 32"]
  expect tab.texts(css("td p"))[..3]
    == ["Armhole: decrease 1 at the start", "Neck: not worked", "Cable: cross to the left"]
  tab.click("Hide plain rows")
  expect newest_lines(tab, 5)[1..] == ["77 RS −2 32", "75 RS −2 34", "73 RS −2 36", "71 RS −6 38"]
}

test "a finished piece's sum comes to nothing" {
  tab = open_tab("/")
  open_piece(tab, "Left sleeve")
  tab.click("Register")
  expect sum(tab) == ["42", "+18", "−28", "−32", "=0"]
  expect newest_lines(tab, 1) == ["127 RS −22 0"]
}

test "changing and removing rules leaves the register as it was" {
  tab = open_tab("/")
  tab.click("Register")
  before = tab.texts(css("td"))
  tab.click("Rules")
  tab.click("Change Armhole")
  tab.type("Name", "Raglan")
  tab.type("What to do", "Increase")
  tab.click("Save rule")
  tab.click("Change Neck")
  tab.click("Remove rule")
  tab.click("Register")
  expect tab.texts(css("td")) == before
}

test "changing a partner's rule leaves its rows and its script as they were" {
  tab = open_tab("/")
  open_piece(tab, "Right sleeve")
  tab.click("Register")
  before = tab.texts(css("td"))
  tab.click("Rules")
  tab.click("Add a rule")
  tab.type("Name", "Stripe")
  tab.type("What to do", "Just remind me")
  tab.type("First on row", "51")
  tab.click("Save rule")
  tab.click("Change Stripe")
  tab.type("First on row", "53")
  tab.click("Save rule")
  expect tab.is_visible("next: row 53")

  tab.click("This row")
  expect figures(tab) == ["49", "Right side", "50", "52"] and due(tab) == ["Increase 1 at each end"]
  tab.click("Register")
  expect tab.texts(css("td")) == before
  register = piece_named(stored_basket(tab), "Right sleeve").register
  expect register.rows.size == 48 and register == sample_piece("Right sleeve").register
}

test "no rule, skip, addition or new name changes what's saved of any piece's rows or script" {
  set_time_limit(120s)
  (name, due_now) = each(("Left front", "Neck"), ("Right sleeve", "Widen"))
  knitted = sample.cardigan().pieces.values().map(piece => (piece.register, piece.script))
  tab = open_tab("/")
  open_piece(tab, name)
  for steps in [
    "Rules|Add a rule|Save rule",
    "Change Decreases|Repeats|Save rule",
    "Change Decreases|Remove rule",
    "This row|Skip {due_now}",
    "Restore {due_now}",
    "Add shaping|Add to row {figures(tab)[0]}",
    "Remove Extra",
    "Pieces|More for {name}|Change particulars|Name=Renamed|Save",
  ] {
    before = stored_text(tab)
    enter(tab, steps)
    expect stored_text(tab) != before
    expect stored_basket(tab).pieces.values().map(piece => (piece.register, piece.script))
      == knitted
  }
}

test "a row's number opens the preview for ripping back to it" {
  tab = open_tab("/")
  tab.click("Register")
  tab.click("Rip back to row 75")
  tab.click("Rip out 4 rows")
  expect figures(tab) == ["75", "Right side", "36", "34"]
}
