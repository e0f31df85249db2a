// Making up a miss that a count check has found.
import test_tabs { BrowserTab, css, open_tab }
import ./knitting/examples { knit_rows, repeating, until }
import ./knitting/piece { Piece }
import ./knitting/work { shape }
import ./reading { due, enter, figures, knit, open_with, preview }

with test_tabs

fn check_count(tab: BrowserTab, count: Int) {
  enter(tab, "Check count|Stitches on your needle={count}|Check")
}

fn make_up(tab: BrowserTab, count: Int, explanation: Str) {
  check_count(tab, count)
  enter(tab, "{explanation}|Make it up on row {figures(tab)[0]}")
}

fn origins(tab: BrowserTab) -> List<Text> { tab.texts(css(".due small")) }

// She's on row 4, and should have the 24 stitches that Cap stops at.
fn cap() -> Piece {
  var piece = Piece("Sleeve", :flat_from_right_side, 30)
  piece.add_rule(until("Cap", shape(:decrease, 1, :each_end), :row(1), 1, 24))
  knit_rows(edit piece, 3)
  piece
}

test "a make-up gives no extra turn to a rule that goes until a count" {
  (count, explanation, remedy) = each(
    (26, "Cap was missed on row 3.", "Decrease 1 at each end"),
    (25, "Cap was missed at the end of row 3.", "Decrease 1 at the start"),
  )
  tab = open_with(cap())
  make_up(tab, count, explanation)
  tab.reload()
  expect origins(tab) == ["Cap · added"] and due(tab) == [remedy]
  expect figures(tab) == ["4", "Wrong side", "{count}", "24"]
  knit(tab, 1)
  expect due(tab).is_empty() and figures(tab) == ["5", "Right side", "24", "24"]
  tab.click("Rules")
  expect tab.texts(css("section h2, .standing")) == ["Completed", "3 in all"]
}

test "a make-up that she removes no longer counts, and her own shaping never does" {
  tab = open_with(cap())
  make_up(tab, 26, "Cap was missed on row 3.")
  tab.click("Remove Cap")
  expect origins(tab) == ["Cap · no. 4"] and figures(tab) == ["4", "Wrong side", "26", "24"]
  enter(tab, "Add shaping|Where in the row=at each end|Note=Cap|Add to row 4")
  expect origins(tab) == ["Cap · no. 4", "Cap · added"] and figures(tab)[3] == "22"
}

test "making up an increase takes no turn from a rule that goes until a count" {
  var piece = Piece("Front", :flat_from_right_side, 30)
  piece.add_rule(until("Armhole", shape(:decrease, 1, :start), :row(1), 2, 28))
  piece.add_rule(repeating("Band", shape(:increase, 1, :end), 2, 2, 1))
  knit_rows(edit piece, 4)
  tab = open_with(piece)
  make_up(tab, 28, "Band was missed on row 2.")
  expect origins(tab) == ["Armhole · no. 3", "Band · added"]
  expect figures(tab) == ["5", "Right side", "28", "28"]
  knit(tab, 2)
  expect due(tab).is_empty() and figures(tab) == ["7", "Right side", "28", "28"]
}

test "a rule's form counts the make-up in the number that it ends on" {
  var piece = cap()
  if each(true, false) { piece.add_rule(repeating("Top", :bind_off_all, 9, 2, 1)) }
  tab = open_with(piece)
  make_up(tab, 26, "Cap was missed on row 3.")
  enter(tab, "Rules|Change Cap")
  expect preview(tab)[..2]
    == ["It has had all its turns, and won't fall due again.", "It ends on 24 stitches."]
}

// This was saved when a make-up was like any other addition. She had made up Cap's row 3.
const made_up_cap: Str = embed "knitting/golden/made_up_cap.json"

test "an addition that an earlier version saved counts as her own" {
  tab = open_tab("/")
  tab.store(:unsent, "basket", made_up_cap)
  expect origins(tab) == ["Cap · no. 4", "Cap · added"] and figures(tab)[2..] == ["26", "22"]
}
