// Correcting a cast-on in a piece's particulars.
import test_tabs { css, open_tab, role }
import ./helpers {
  card_in_hand, check_count, due, enter, figures, knit, newest_lines, open_piece, open_with,
  origins, remarks, stored_text, sum, type_cast_on,
}
import ./knitting/examples { knit_rows, repeating, until }
import ./knitting/piece { Piece }
import ./knitting/work { shape }

with test_tabs

test "the counts, the sum, the drawing and the outlook follow a new cast-on, and Undo takes it back" {
  tab = open_tab("/")
  type_cast_on(tab, "Left front", "44")
  expect remarks(tab) == ["You have 32 stitches now."]
  enter(tab, "Stitches cast on=46|Name=Front")
  expect remarks(tab) == ["You'll have 34 stitches, where you had 32."]
  enter(tab, "Save|This row")
  expect figures(tab) == ["79", "Right side", "34", "32"]
  expect origins(tab) == ["Armhole · 4 of 6", "Neck · 5 of 13", "Cable · no. 12"]

  // A stitch is 4 units wide, so the right edge was at 144.
  expect (tab.attribute(css(".fabric"), "points") else "").contains(" 16,-234 152,-234 ")
  tab.click("Register")
  expect sum(tab) == ["46", "+3", "−10", "−5", "=34"]
  tab.click("Rules")
  expect tab.is_visible("As things stand, you'll have 2 stitches left after row 119.")

  enter(tab, "Undo|Register")
  expect sum(tab) == ["44", "+3", "−10", "−5", "=32"]
  tab.click("Pieces")
  expect tab.texts(css(".in-hand strong")) == ["Left front"] and tab.is_disabled("Undo")
}

test "a skip stays, and the new number outlasts a reload and ripping back" {
  var piece = Piece("Cuff", :flat_from_right_side, 40)
  piece.add_rule(repeating("A", shape(:decrease, 1, :each_end), 1, 2, 3))
  tab = open_with(piece)
  knit(tab, 2)
  tab.click("Skip A")
  knit(tab, 4)
  type_cast_on(tab, "Cuff", "38")
  tab.click("Save")
  tab.reload()
  tab.click("Register")
  expect newest_lines(tab, 6)
    == ["6 WS  34", "5 RS −2 34", "4 WS  36", "3 RS  36", "2 WS  36", "1 RS −2 36"]
  expect tab.texts(css("td p"))
    == ["A: decrease 1 at each end", "A: not worked", "A: decrease 1 at each end"]
  enter(tab, "Rip back to row 3|Rip out 4 rows")
  expect figures(tab) == ["3", "Right side", "36", "34"] and due(tab) == ["Decrease 1 at each end"]
}

test "binding off all takes whatever is now there" {
  tab = open_tab("/")
  type_cast_on(tab, "Back", "92")
  expect remarks(tab) == ["You'll have 0 stitches, where you had 0."]
  enter(tab, "Save|Open Back")
  expect tab.is_visible("Back took 121 rows, and is bound off.")
  tab.click("Register")
  expect newest_lines(tab, 1) == ["121 RS −30 0"] and sum(tab) == ["92", "+6", "−18", "−80", "=0"]
}

test "a partner keeps its own cast-on, and a later one starts from the new number" {
  tab = open_tab("/")
  type_cast_on(tab, "Left sleeve", "44")
  enter(tab, "Save|Open Right sleeve")
  expect figures(tab) == ["49", "Right side", "50", "52"]
  tab.click("Register")
  expect sum(tab)[0] == "42"
  open_piece(tab, "Left sleeve")
  enter(tab, "Make its partner|Cast on 44")
  expect figures(tab) == ["1", "Right side", "44", "44"]
}

test "a partner's cast-on can be corrected, and its original keeps its own" {
  tab = open_tab("/")
  type_cast_on(tab, "Right sleeve", "40")
  enter(tab, "Save|Open Right sleeve")
  expect figures(tab) == ["49", "Right side", "48", "50"]
  open_piece(tab, "Left sleeve")
  tab.click("Register")
  expect sum(tab)[0] == "42"
}

test "a rule that goes until a count gains a turn, unless it's already over" {
  (row, count, foreseen) = each(
    (4, "28", "It will fall on rows 5 and 7."),
    (8, "26", "It has had all its turns, and won't fall due again."),
  )
  var piece = Piece("Crown", :round, 30)
  piece.add_rule(until("A", shape(:decrease, 2, :across), :row(1), 2, 24))
  knit_rows(edit piece, row - 1)
  tab = open_with(piece)
  type_cast_on(tab, "Crown", "32")
  enter(tab, "Save|This row")
  expect figures(tab) == ["{row}", "Right side", count, count]
  enter(tab, "Rules|Change A")
  expect tab.is_visible(foreseen)
}

test "an earlier recount stays, and the form counts it" {
  tab = open_with(Piece("Scarf", :flat_from_right_side, 20))
  knit(tab, 4)
  check_count(tab, 22)
  tab.click("Just carry on from 22")
  type_cast_on(tab, "Scarf", "22")
  expect remarks(tab) == ["You'll have 24 stitches, where you had 22."]
  enter(tab, "Save|Register")
  expect newest_lines(tab, 2) == ["4 WS +2 24", "3 RS  22"]
  expect tab.texts(css("td p")) == ["Recount: increase 2 evenly across"]
}

test "a piece that's left with stitches is no longer bound off" {
  var piece = Piece("Tab", :flat_from_right_side, 10)
  piece.add_rule(repeating("Top", shape(:bind_off, 5, :start), 1, 1, 2))
  knit_rows(edit piece, 2)
  tab = open_with(piece)
  expect tab.is_visible("Tab took 2 rows, and is bound off.")
  type_cast_on(tab, "Tab", "12")
  enter(tab, "Save|This row")
  expect figures(tab) == ["3", "Right side", "2", "2"]
}

test "a cast-on that's blank or out of range isn't saved, and how it's knitted is locked" {
  tab = open_tab("/")
  type_cast_on(tab, "Left front", each("", "0", "10000"))
  enter(tab, "Name=Front|Save")
  expect remarks(tab) == ["Enter a number of stitches from 1 to 9999."]
  expect tab.is_disabled("Knitted") and stored_text(tab) is none
  enter(tab, "Stitches cast on=9999|Save")
  expect card_in_hand(tab) == ["Front", "Row 79, 9,987 stitches"]
}

test "a cast-on that's too few for the knitted rows is refused, with the row" {
  // The Left front is 10 down after row 75, and 12 down after row 77.
  (typed, row) = each(("11", 77), ("12", 78), ("1", 18))
  reason = "That leaves too few stitches for row {row}, which you've knitted."
  tab = open_tab("/")
  type_cast_on(tab, "Left front", typed)
  expect remarks(tab) == [reason]
  enter(tab, "Name=Front|Save")
  expect tab.texts(role(:alert)) == ["It can't be saved. {reason}"]
  expect stored_text(tab) is none

  tab.type("Stitches cast on", "13")
  expect remarks(tab) == ["You'll have 1 stitch, where you had 32."]
  tab.click("Save")
  expect card_in_hand(tab) == ["Front", "Row 79, 1 stitch"]
}
