// Making up a miss that a count check has found.
import test_tabs { BrowserTab, css, open_tab }
import ./helpers {
  check_count, choose_copy, due, enter, figures, knit, open_piece, open_with, origins, preview,
  store_text,
}
import ./knitting/examples { knit_rows, repeating, until }
import ./knitting/piece { Piece }
import ./knitting/work { shape }

with test_tabs

fn make_up(tab: BrowserTab, count: Int, explanation: Str) {
  check_count(tab, count)
  enter(tab, "{explanation}|Make it up on row {figures(tab)[0]}")
}

// She's on row 4, and should have the 24 stitches that Cap stops at.
fn cap() -> Piece {
  var piece = Piece("Sleeve", :flat_from_right_side, 30)
  piece.add_rule(until("Cap", shape(:decrease, 1, :each_end), :row(1), 1, 24))
  knit_rows(edit piece, 3)
  piece
}

test "a make-up gives no extra turn to a rule that goes until a count" {
  (count, explanation, remedy) = each(
    (26, "Cap was missed on row 3.", "Decrease 1 at each end"),
    (25, "Cap was missed at the end of row 3.", "Decrease 1 at the start"),
  )
  tab = open_with(cap())
  make_up(tab, count, explanation)
  tab.reload()
  expect origins(tab) == ["Cap · added"] and due(tab) == [remedy]
  expect figures(tab) == ["4", "Wrong side", "{count}", "24"]
  knit(tab, 1)
  expect due(tab).is_empty() and figures(tab) == ["5", "Right side", "24", "24"]
  tab.click("Rules")
  expect tab.texts(css("section h2, .standing")) == ["Completed", "3 in all"]
}

test "a make-up that she removes no longer counts, and her own shaping never does" {
  tab = open_with(cap())
  make_up(tab, 26, "Cap was missed on row 3.")
  tab.click("Remove Cap")
  expect origins(tab) == ["Cap · no. 4"] and figures(tab) == ["4", "Wrong side", "26", "24"]
  enter(tab, "Add shaping|Where in the row=at each end|Note=Cap|Add to row 4")
  expect origins(tab) == ["Cap · no. 4", "Cap · added"] and figures(tab)[3] == "22"
}

test "making up an increase takes no turn from a rule that goes until a count" {
  var piece = Piece("Front", :flat_from_right_side, 30)
  piece.add_rule(until("Armhole", shape(:decrease, 1, :start), :row(1), 2, 28))
  piece.add_rule(repeating("Band", shape(:increase, 1, :end), 2, 2, 1))
  knit_rows(edit piece, 4)
  tab = open_with(piece)
  make_up(tab, 28, "Band was missed on row 2.")
  expect origins(tab) == ["Armhole · no. 3", "Band · added"]
  expect figures(tab) == ["5", "Right side", "28", "28"]
  knit(tab, 2)
  expect due(tab).is_empty() and figures(tab) == ["7", "Right side", "28", "28"]
}

test "a rule's form counts the make-up in the number that it ends on" {
  var piece = cap()
  if each(true, false) { piece.add_rule(repeating("Top", :bind_off_all, 9, 2, 1)) }
  tab = open_with(piece)
  make_up(tab, 26, "Cap was missed on row 3.")
  enter(tab, "Rules|Change Cap")
  expect preview(tab)[..2]
    == ["It has had all its turns, and won't fall due again.", "It ends on 24 stitches."]
}

fn warnings(tab: BrowserTab) -> List<Text> { tab.texts(css(".withdrawn")) }

const row_79: List<Text> = ["Armhole · 4 of 6", "Neck · 5 of 13", "Cable · no. 12"]

test "a make-up goes with its miss, she's told first, and one Undo brings both back" {
  tab = open_tab("/")
  check_count(tab, 33)
  expect warnings(tab).is_empty()
  tab.click("Make it up on row 79")
  tab.reload()
  check_count(tab, 32)
  expect tab.is_checked("Armhole was worked after all on row 77.")
  expect warnings(tab) == [
    "Recording this also removes the make-up for Armhole from row 79.",
    "Carrying on also removes the make-up for Armhole from row 79.",
  ]

  tab.click(each("Record it as it is", "Just carry on from 32"))
  expect origins(tab) == row_79 and figures(tab) == ["79", "Right side", "32", "30"]
  tab.click("Undo")
  expect origins(tab) == row_79 + ["Armhole · added"] and figures(tab)[2..] == ["33", "30"]
}

test "the make-up for one end goes if more was worked, and stays if the other end was missed too" {
  tab = open_tab("/")
  open_piece(tab, "Right sleeve")
  make_up(tab, 49, "Widen was missed at the end of row 37.")
  if each(true, false) {
    check_count(tab, 50)
    expect tab.texts(css(".explanation"))
      == ["Widen had 2 stitches, not 1, at the start on row 37."]
    tab.click("Record it as it is")
    expect due(tab) == ["Increase 1 at each end"] and figures(tab)[2..] == ["50", "52"]
  } else {
    make_up(tab, 48, "Widen was missed on row 37.")
    expect due(tab)
      == ["Increase 1 at each end", "Increase 1 at the end", "Increase 1 at the start"]
    expect figures(tab)[2..] == ["48", "52"]
  }
}

test "all the make-ups for one entry go together" {
  tab = open_tab("/")
  open_piece(tab, "Right sleeve")
  make_up(tab, 49, "Widen was missed at the end of row 37.")
  make_up(tab, 48, "Widen was missed on row 37.")
  check_count(tab, 49)
  tab.click("Widen was worked after all on row 37.")
  expect warnings(tab)[0] == "Recording this also removes the 2 make-ups for Widen from row 49."
  tab.click("Record it as it is")
  expect due(tab) == ["Increase 1 at each end"] and figures(tab) == ["49", "Right side", "49", "51"]
}

test "a make-up is still one in a saved copy" {
  tab = open_tab("/")
  make_up(tab, 33, "Armhole was missed on row 77.")
  enter(tab, "Pieces|Save a copy|Clear all, for a new project|Delete")
  choose_copy(tab, tab.downloads()[0].body)
  enter(tab, "Replace|This row")
  expect origins(tab) == row_79 + ["Armhole · added"] and figures(tab)[2..] == ["33", "30"]
  check_count(tab, 32)
  tab.click("Just carry on from 32")
  expect origins(tab) == row_79 and figures(tab) == ["79", "Right side", "32", "30"]
}

test "a correction removes just its own entry's make-up, and carrying on all but her own" {
  tab = open_tab("/")
  enter(tab, "Add shaping|Note=Neck|Add to row 79")
  make_up(tab, 33, "Armhole was missed on row 77.")
  make_up(tab, 34, "Neck was missed on row 77.")
  expect figures(tab)[2..] == ["34", "29"]

  check_count(tab, 33)
  tab.click("Neck was worked after all on row 77.")
  carrying_on = "Carrying on also removes the 2 make-ups for Armhole and Neck from row 79."
  expect warnings(tab)
    == ["Recording this also removes the make-up for Neck from row 79.", carrying_on]
  tab.click("Record it as it is")
  expect origins(tab) == row_79 + ["Neck · added", "Armhole · added"]
  expect figures(tab)[2..] == ["33", "29"]

  tab.click("Undo")
  check_count(tab, 33)
  tab.click("Armhole had 2 stitches, not 1, at the start on row 75.")
  expect warnings(tab) == [carrying_on]
  tab.click("Just carry on from 33")
  expect origins(tab) == row_79 + ["Neck · added"] and figures(tab)[2..] == ["33", "30"]
}

test "a make-up on a knitted row stays" {
  tab = open_tab("/")
  make_up(tab, 33, "Armhole was missed on row 77.")
  knit(tab, 1)
  check_count(tab, 29)
  tab.click("Armhole (decrease 1 at the start) was worked after all on row 77.")
  expect warnings(tab).is_empty()
  tab.click("Record it as it is")
  expect figures(tab) == ["80", "Wrong side", "29", "29"]
  tab.click("Register")
  expect tab.texts(css("td p"))[3] == "Armhole: decrease 1 at the start (added)"
}

// This was saved when a make-up was like any other addition. She had made up Cap's row 3.
const made_up_cap: Str = embed "knitting/golden/made_up_cap.json"

test "an addition that an earlier version saved counts as her own" {
  tab = open_tab("/")
  store_text(tab, made_up_cap)
  expect origins(tab) == ["Cap · no. 4", "Cap · added"] and figures(tab)[2..] == ["26", "22"]
  check_count(tab, 24)
  expect warnings(tab).is_empty()
  tab.click(each("Record it as it is", "Just carry on from 24"))
  expect origins(tab) == ["Cap · added"] and figures(tab)[2..] == ["24", "22"]
}
