// Checking the count, and what she can do if it disagrees. Make-ups are in making_up.tests.
import test_tabs { css, open_tab }
import ./helpers {
  check_count, due, enter, figures, knit, newest_lines, open_on_row, open_piece, open_with,
  stored_text, sum,
}
import ./knitting/examples { knit_rows, repeating }
import ./knitting/piece { Piece }
import ./knitting/work { shape }

with test_tabs

test "a verdict goes as soon as the number is changed" {
  tab = open_tab("/")
  check_count(tab, 32)
  expect tab.is_visible("That agrees with the register.")
  tab.type("Stitches on your needle", "33")
  expect not tab.is_visible("That agrees with the register.")
}

test "one stitch too many points to the latest decreases, and one can be recorded as missed" {
  tab = open_tab("/")
  check_count(tab, 33)
  expect tab.is_visible("That's 1 more than the 32 you should have.")
  tab.click("Show 8 more")
  expect tab.texts(css(".explanation")) == [
    "Armhole was missed on row 77.",
    "Neck was missed on row 77.",
    "Armhole was missed on row 75.",
    "Neck was missed on row 75.",
    "Armhole was missed on row 73.",
    "Neck was missed on row 73.",
    "Underarm had 4 stitches, not 5, at the start on row 71.",
    "Neck was missed on row 71.",
    "Bust had 2 stitches, not 1, at the start on row 55.",
    "Bust had 2 stitches, not 1, at the start on row 49.",
    "Bust had 2 stitches, not 1, at the start on row 43.",
    "Waist was missed on row 29.",
  ]

  tab.click("Neck was missed on row 75.")
  tab.click("Record it as it is")
  expect figures(tab) == ["79", "Right side", "33", "31"]
  tab.click("Register")
  expect newest_lines(tab, 5)
    == ["78 WS  33", "77 RS −2 33", "76 WS  35", "75 RS −1 35", "74 WS  36"]
  expect tab.is_visible("Neck: not worked (corrected)")
}

test "a missed neck decrease is made up at the neck edge, from the wrong side" {
  tab = open_tab("/")
  knit(tab, 1)
  check_count(tab, 31)
  tab.click("Neck was missed on row 79.")
  tab.click("Make it up on row 80")
  expect figures(tab) == ["80", "Wrong side", "31", "30"]
    and due(tab) == ["Decrease 1 at the start"]
}

test "an overlooked instruction offers to rip back to its first row" {
  tab = open_tab("/")
  check_count(tab, 36)
  expect tab.texts(css(".explanation")) == ["Neck was missed on rows 71, 73, 75 and 77."]
  tab.click("Rip to row 71…")
  tab.click("Rip out 8 rows")
  expect figures(tab) == ["71", "Right side", "44", "38"]
}

test "two stitches too many point first to a whole row" {
  tab = open_tab("/")
  check_count(tab, 34)
  expect tab.texts(css(".explanation")) == [
    "Armhole and Neck were missed on row 77.",
    "Armhole was missed on rows 75 and 77.",
    "Neck was missed on rows 75 and 77.",
    "Armhole and Neck were missed on row 75.",
  ]
}

test "a row that was knitted without a tap can be counted" {
  tab = open_tab("/")
  check_count(tab, 30)
  tab.click("Yes, count it")
  expect figures(tab) == ["80", "Wrong side", "30", "30"] and tab.count(css("dialog")) == 0
}

test "a count that nothing explains can be accepted, and the sum still holds" {
  tab = open_tab("/")
  check_count(tab, 20)
  expect tab.is_visible("That's 12 fewer than the 32 you should have.")
  expect tab.is_visible("No likely slip in the recent shaping explains that.")
  tab.click("Just carry on from 20")
  tab.click("Register")
  expect sum(tab) == ["44", "+3", "−22", "−5", "=20"]
}

test "the preview for ripping back warns that a correction will be forgotten" {
  tab = open_tab("/")
  check_count(tab, 31)
  expect tab.is_checked("Armhole had 2 stitches, not 1, at the start on row 77.")
  tab.click("Record it as it is")
  tab.click("Rip back")
  tab.click("One row earlier")
  expect tab.is_visible("1 change of yours, forgotten")
}

test "a count that was mistyped leaves nothing behind once it's put right" {
  tab = open_tab("/")
  for count in [23, 32] {
    check_count(tab, count)
    tab.click("Just carry on from {count}")
  }

  tab.click("Finish here, with the stitches on hold")
  tab.click("Make its partner")
  tab.click("Cast on 44")
  tab.click("Rules")
  expect tab.texts(css(".script strong"))
    == ["Work in 2×2 rib", "Cable", "Waist", "Bust", "Underarm", "Neck", "Armhole"]
}

test "a count that was mistyped can be withdrawn later, and isn't shaping to make up" {
  tab = open_tab("/")
  check_count(tab, 23)
  tab.click("Just carry on from 23")
  knit(tab, 1)
  check_count(tab, 30)
  expect tab.texts(css(".remedies button")) == ["Record it as it is", "Rip to row 78…"]
  expect tab.texts(css(".explanation")) == ["The recount after row 78 was wrong."]
  tab.click("Record it as it is")
  expect figures(tab) == ["80", "Wrong side", "30", "30"]
}

test "an increase that was missed at one end is offered for each of a sleeve's nine" {
  tab = open_tab("/")
  open_piece(tab, "Left sleeve")
  tab.click("Rip back")
  tab.type("Land on row", "79")
  tab.click("Rip out 49 rows")
  check_count(tab, 59)
  tab.click(css("dialog section .link"))
  expect tab.is_visible("Widen was missed at the start of row 13.")
  expect tab.count(css(".explanation")) == 2 * 9
}

test "two rules that she didn't name are told apart" {
  tab = open_tab("/")
  tab.click("Pieces")
  tab.click("Start a piece")
  tab.type("Name", "Front")
  tab.type("Stitches cast on", "40")
  tab.click("Cast on")
  for place in ["at the start", "at the end"] {
    tab.click("Add a rule")
    tab.type("Where in the row", place)
    tab.click("Save rule")
  }

  tab.click("This row")
  knit(tab, 6)
  (counted, rows) = each((35, "row 5"), (37, "rows 1, 3 and 5"))
  check_count(tab, counted)
  for place in ["at the start", "at the end"] {
    expect tab.texts(css(".explanation"))
      .has("Decreases (decrease 1 {place}) was missed on {rows}.")
  }
}

test "a neck that she never worked is found on row 88, and keeps its rhythm" {
  tab = open_tab("/")
  knit(tab, 9)
  expect figures(tab) == ["88", "Wrong side", "26", "26"]
  check_count(tab, 33)
  expect tab.texts(css(".explanation")) == ["Neck was missed on its 7 turns from row 71 to row 87."]
  expect tab.is_visible("Rip to row 71…")
  tab.click("Record it as it is")
  expect figures(tab) == ["88", "Wrong side", "33", "33"]
  tab.click("Rules")
  expect tab.texts(css(".rule strong, .standing small"))[..2] == ["Neck", "next: row 91"]
}

test "a neck that she never worked is found at the shoulder" {
  tab = open_on_row("Left front", 117)
  expect figures(tab)[2] == "20"
  check_count(tab, 33)
  expect tab.texts(css(".explanation"))
    == ["Neck was missed on its 13 turns from row 71 to row 111."]
}

test "a cap that she never worked is found on a partner" {
  tab = open_on_row("Right sleeve", 127)
  expect figures(tab)[2] == "22"
  check_count(tab, 50)
  expect tab.texts(css(".explanation"))
    == ["Cap was missed on its 14 turns from row 99 to row 125."]
}

test "a long run leaves out a skipped turn, and has one name though the rule was renamed" {
  tab = open_tab("/")
  tab.click("Skip Neck")
  knit(tab, 1)
  tab.click("Rules")
  tab.click("Change Neck")
  tab.type("Name", "V-neck")
  tab.click("Save rule")
  tab.click("This row")
  knit(tab, 12)
  check_count(tab, 33)
  expect tab.texts(css(".explanation"))
    == ["V-neck was missed on its 7 turns from row 71 to row 91."]
  tab.click("Make it up on row 92")
  expect figures(tab) == ["92", "Wrong side", "33", "26"]
}

test "a row that was tapped too soon is asked about, and its button only opens the preview" {
  tab = open_tab("/")
  knit(tab, 1)
  check_count(tab, 32)
  expect tab.texts(css(".too-soon span, .explanation"))[..2] == [
    "It's the right count for before row 79. Did you tap for that row too soon?",
    "Armhole and Neck were missed on row 79.",
  ]

  saved = stored_text(tab)
  tab.click("Yes, go back…")
  expect tab.texts(css("dialog .figures dd")) == ["79", "Right side", "32"]
  expect stored_text(tab) == saved
  tab.click("Rip out 1 row")
  expect figures(tab) == ["79", "Right side", "32", "30"]
}

test "she's asked about the tap for just the count that she had before it, if that disagrees" {
  set_time_limit(120s)
  (name, row) =
    each(("Left front", 79), ("Left front", 80), ("Right sleeve", 49), ("Right sleeve", 98))
  tab = open_on_row(name, row)
  before = try figures(tab)[2].to_int()
  knit(tab, 1)
  after = try figures(tab)[2].to_int()
  tab.click("Check count")
  for counted in min(before, after) - 1..=max(before, after) + 1 {
    tab.type("Stitches on your needle", "{counted}")
    tab.click("Check")
    expect tab.is_visible("Yes, go back…") == (counted == before and counted != after)
  }
}

test "the count before row 1 is the cast-on, and there's no tap to ask about until then" {
  tab = open_tab("/")
  tab.click("Rip back")
  tab.type("Land on row", "1")
  tab.click("Rip out 78 rows")
  check_count(tab, 45)
  expect not tab.is_visible("Yes, go back…")
  enter(tab, "Close|Add shaping|Add to row 1|Row 1 done")
  check_count(tab, 44)
  tab.click("Yes, go back…")
  expect tab.texts(css("dialog .figures dd")) == ["1", "Right side", "44"]
}

test "a row that holds a recount wasn't tapped too soon" {
  tab = open_tab("/")
  knit(tab, each(0, 1))
  check_count(tab, 23)
  tab.click("Just carry on from 23")
  check_count(tab, 32)
  expect tab.is_visible("That's 9 more than the 23 you should have.")
  expect not tab.is_visible("Yes, go back…")
}

test "carrying on before row 1 changes the cast-on, and keeps the side and what she added" {
  tab = open_with(Piece("Band", :flat_from_wrong_side, 40))
  enter(tab, "Add shaping|Add to row 1")
  check_count(tab, 42)
  tab.click("Just carry on from 42")
  expect figures(tab) == ["1", "Wrong side", "42", "41"] and due(tab) == ["Decrease 1 at the start"]
  tab.click("Register")
  expect sum(tab) == ["42", "+0", "−0", "−0", "=42"]
  enter(tab, "This row|Undo")
  expect figures(tab) == ["1", "Wrong side", "40", "39"]
}

test "two rules of one name are offered together, and each by itself" {
  var piece = Piece("Front", :flat_from_right_side, 40)
  for row in 1..=2 {
    piece.add_rule(repeating("Neck", shape(:decrease, 1, :start), row, 2, none))
  }

  knit_rows(edit piece, 4)
  tab = open_with(piece)
  expect figures(tab)[..3] == ["5", "Right side", "36"]
  check_count(tab, 39)
  expect tab.texts(css(".explanation")) == ["Neck was missed on rows 2 to 4."]

  enter(tab, "Stitches on your needle=38|Check|Show 2 more")
  pairs: List<Text> = ["3 and 4", "2 and 4", "1 and 3", "2 and 3", "1 and 4", "1 and 2"]
  expect tab.texts(css(".explanation")) == pairs.map(rows => "Neck was missed on rows {rows}.")
}
