// The page as a whole, and "This row". The other page tests are beside this file, by subject.
import test_tabs { css, open_tab, role, wait }
import ./helpers { check_count, due, figures, knit, lanes, open_with, origins }
import ./knitting/examples { knit_rows, repeating }
import ./knitting/piece { Piece }
import ./knitting/work { shape }

with test_tabs

test "the first visit opens on a row where three rules fall due" {
  tab = open_tab("/")
  expect figures(tab) == ["79", "Right side", "32", "30"]
  expect due(tab) == ["Decrease 1 at the start", "Decrease 1 at the end", "Cross to the left"]
  expect origins(tab) == ["Armhole · 4 of 6", "Neck · 5 of 13", "Cable · no. 12"]
}

test "each tap moves on a row, and a reload keeps the place" {
  tab = open_tab("/")
  expect tab.count(css(".welcome")) == 1
  knit(tab, 1)
  expect tab.count(css(".welcome")) == 0
  expect figures(tab) == ["80", "Wrong side", "30", "30"]
  expect tab.is_visible("Nothing falls due. Work the row as set.")
  knit(tab, 3)
  wait(5m)
  tab.reload()
  expect figures(tab) == ["83", "Right side", "30", "28"]
  expect tab.is_visible("Row 82 was entered 5 minutes ago")
}

test "a thumb that bounces counts one row" {
  tab = open_tab("/")
  tab.double_click(css(".thumb"))
  expect figures(tab)[0] == "80"
}

test "Undo takes back one tap at a time" {
  tab = open_tab("/")
  knit(tab, 2)
  tab.click("Undo")
  expect tab.is_visible("Undid row 80 of Left front.")
  tab.click("Undo")
  expect figures(tab) == ["79", "Right side", "32", "30"]
  expect tab.is_disabled("Undo")
}

test "Undo is disabled once it has gone back as far as it can" {
  set_time_limit(120s)
  tab = open_tab("/")
  knit(tab, 31)
  for _ in 0..30 { tab.click("Undo") }
  expect figures(tab)[0] == "80" and tab.is_disabled("Undo")
  knit(tab, 1)
  tab.click("Undo")
  expect figures(tab)[0] == "80" and tab.is_disabled("Undo")
  expect tab.is_visible("Undid row 80 of Left front.") and not tab.screen().contains("another tab")
}

test "shaping can be skipped and restored" {
  tab = open_tab("/")
  tab.click("Skip Armhole")
  tab.click("Skip Neck")
  expect figures(tab) == ["79", "Right side", "32", "32"]
  tab.click("Restore Neck")
  expect tab.texts(css(".skipped strong")) == ["Decrease 1 at the start"]
  knit(tab, 1)
  expect figures(tab) == ["80", "Wrong side", "31", "31"]
}

test "added shaping is for one row, and comes back if the tap is undone" {
  tab = open_tab("/")
  tab.click("Add shaping")
  tab.type("What to do", "Increase")
  tab.type("Stitches", "3")
  tab.type("Where in the row", "at each end")
  tab.click("Add to row 79")
  expect tab.texts(css(".due .change")) == ["−1", "−1", "", "+6"]
  knit(tab, 1)
  expect figures(tab) == ["80", "Wrong side", "36", "36"]
  tab.click("Undo")
  tab.click("Remove Extra")
  expect figures(tab) == ["79", "Right side", "32", "30"]
}

test "a thumb that bounces removes one addition" {
  tab = open_tab("/")
  notes = each(["Dart", "Pocket", "Pleat"], ["Dart", "Dart", "Dart"])
  for note in notes {
    tab.click("Add shaping")
    tab.type("Note", note)
    tab.click("Add to row 79")
  }

  var listed = origins(tab)
  position = each(3..6)
  tab.double_click(css(".due li:nth-child({position + 1}) button"))
  _ = listed.remove(position)
  expect origins(tab) == listed
}

test "a row that takes too many stitches can't be counted" {
  tab = open_tab("/")
  tab.click("Add shaping")
  tab.type("Stitches", "0")
  tab.click("Add to row 79")
  tab.type("Stitches", "31")
  tab.click("Add to row 79")
  expect tab.has_text(role(:alert), "more than the 32 stitches") and tab.is_disabled("Row 79 done")
  tab.click("Remove Extra")
  expect not tab.is_disabled("Row 79 done")
}

test "the timetable shows where the rules will coincide" {
  tab = open_tab("/")
  expect lanes(tab) == [
    "Row|79|80|81|82|83|84|85|86|87|88",
    "Armhole|−1||||−1||||−1|",
    "Cable|×||||||×|||",
    "Neck|−1||||−1||||−1|",
  ]
  tab.click("Skip Neck")
  expect tab.attribute(css(".lane:last-child"), "aria-label") == "Neck on rows 83 and 87"
}

test "the drawing has the neck on the left and the armhole on the right" {
  tab = open_tab("/")

  // A stitch is 4 units wide and a row is 3 high. The neck has taken 4 stitches, and the armhole 8.
  expect (tab.attribute(css(".fabric"), "points") else "").contains(" 16,-234 144,-234 ")
  expect (tab.attribute(css(".rest"), "points") else "").contains(" 52,-357 52,-357 ")
  expect tab.count(css(".cable")) == 11
  expect ["x1", "x2"].map(end => tab.attribute(css(".fabric + .cable"), end) else "")
    == ["95", "81"]
  expect tab.has_text(css(".plate"), "with 78 rows knitted and 41 more planned.")
}

test "every screen fits a small phone, with the button under the thumb" {
  tab = open_tab("/")
  tab.resize(320, 568)
  expect tab.count(css(".plate")) == 0
  button = tab.bounding_box(css(".thumb"))
  expect button.height >= 80 and button.x + button.width <= 320 and button.y + button.height <= 568
  for screen in ["This row", "Rules", "Pieces", "Register"] {
    tab.click(screen)
    expect not tab.overflows_horizontally(css("html"))
      and not tab.overflows_horizontally(css(".leaf"))
  }

  expect not tab.overflows_horizontally(css(".lines"))
}

test "a shawl of a thousand rows keeps count" {
  set_time_limit(120s)
  var shawl = Piece("Shawl", :flat_from_right_side, 3)
  shawl.add_rule(repeating("Edges", shape(:increase, 1, :each_end), 1, 2, 999))
  for gap in 3..=8 {
    shawl.add_rule(repeating("Cable {gap}", :cable(:left), 1, gap, none))
  }

  knit_rows(edit shawl, 1000)
  tab = open_with(shawl)
  knit(tab, 2)
  expect figures(tab) == ["1003", "Right side", "1005", "1007"]

  check_count(tab, 3)
  expect tab.is_visible("Edges was missed on its 501 turns from row 1 to row 1001.")
  tab.click("Record it as it is")
  expect figures(tab) == ["1003", "Right side", "3", "5"]
}

test "no run of random steps breaks the page" {
  set_time_limit(5m)
  simulate(only: [], () => open_tab("/").run_random_steps(30))
}
