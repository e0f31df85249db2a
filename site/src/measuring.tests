// Rules that start at a measurement.
import test_tabs { BrowserTab, css, wait }
import ./helpers {
  due, enter, figures, knit, lanes, next_up, open_unmeasured_sleeve, open_with, preview,
}
import ./knitting/examples { reminder }
import ./knitting/piece { Piece }

with test_tabs

const left_out = "“38 cm” is awaited, so the forecast leaves out whatever hangs on it."

fn measured_on_row_6() -> BrowserTab {
  tab = open_unmeasured_sleeve()
  knit(tab, 5)
  tab.click("I've reached 38 cm")
  tab
}

test "nothing falls due while a measurement is awaited, and the form and the outlook say so" {
  tab = open_unmeasured_sleeve()
  for _ in 1..=5 {
    expect due(tab).is_empty() and lanes(tab).is_empty()
    knit(tab, 1)
  }

  tab.click("Rules")
  expect tab.texts(css(".outlook")) == [left_out] and tab.texts(css("section h2")) == ["In force"]
  expect tab.is_visible("Starts at “38 cm” on the right side, every row twice")
  expect tab.is_visible("Starts 1 row after Underarm's last turn, every 2 rows until 28 stitches")
  expect next_up(tab) == ["awaits “38 cm”", "awaits “38 cm”", "awaits “38 cm”"]
  tab.click(each("Change Armhole", "Change Top"))
  expect preview(tab) == ["Its rows won't be known until you reach “38 cm”.", left_out]
}

test "once she reaches it, the chain follows, and a partner repeats that without measuring" {
  set_time_limit(120s)
  tab = measured_on_row_6()
  tab.reload()
  expect lanes(tab)[1..] == ["Armhole||||−2||−2||−2||", "Underarm||−3|−3|||||||"]
  tab.click("Rules")
  expect next_up(tab) == ["next: row 7", "next: row 9", "next: row 17"]
  expect tab.texts(css(".outlook"))
    == ["As things stand, you'll have 0 stitches left after row 17."]

  tab.click("This row")
  for is_partner in [false, true] {
    if is_partner {
      enter(tab, "Make its partner|Cast on 40")
      knit(tab, 5)
    }

    expect tab.is_visible("To measure") == not is_partner
    for count in [40, 37, 34, 32, 32, 30, 30, 28, 28, 28, 28, 0] {
      expect figures(tab)[3] == "{count}"
      knit(tab, 1)
      expect not tab.is_visible("To measure")
    }
  }
}

test "she can take it back, but a thumb that bounces doesn't" {
  tab = open_unmeasured_sleeve()
  tab.double_click("I've reached 38 cm")
  expect due(tab) == ["Bind off 3 at the start"]
  wait(1s)
  tab.click("Take back 38 cm")
  expect due(tab).is_empty() and tab.is_visible("I've reached 38 cm")
}

test "the register shows it on its row, which isn't a plain one" {
  tab = measured_on_row_6()
  knit(tab, 2)
  enter(tab, "Register|Hide plain rows")
  expect tab.texts(css("td button, td p"))
    == ["7", "Underarm: bind off 3 at the start", "6", "Reached “38 cm”"]
}

test "ripping back rewinds the chain, and forgets the measurement with its row" {
  tab = measured_on_row_6()
  knit(tab, 10)
  enter(tab, "Rip back|Land on row=13|Rip out 3 rows")
  expect figures(tab)[2] == "30" and due(tab) == ["Decrease 1 at each end"]
  enter(tab, "Rip back|Land on row=7")
  expect tab.count(css(".forgotten")) == 0
  tab.click("Rip out 6 rows")
  expect figures(tab)[2] == "40" and due(tab) == ["Bind off 3 at the start"]

  tab.click("Rip back")
  expect tab.texts(css(".forgotten")) == ["Reaching “38 cm” will be forgotten."]
  tab.click("Rip out 1 row")
  knit(tab, 15)
  expect figures(tab) == ["21", "Right side", "40", "40"]
  tab.click("Rules")
  expect next_up(tab) == ["awaits “38 cm”", "awaits “38 cm”", "awaits “38 cm”"]
}

test "rules share a measurement by its words, and the form says if it's already reached" {
  var piece = Piece("Hat", :round, 40)
  for words in ["9 cm", "9 cm", "12 cm"] {
    piece.add_rule(reminder(words, :measurement(words, none)))
  }

  tab = open_with(piece)
  expect tab.texts(css(".measurements strong")) == ["12 cm", "9 cm"]
  tab.click("I've reached 9 cm")
  expect due(tab) == ["9 cm", "9 cm"]

  knit(tab, 1)
  enter(tab, "Rules|Add a rule|Repeats|Starts=At a measurement|Measurement= 9 cm")
  expect not tab.is_visible("Side to start on")
  expect preview(tab)[..3] == [
    "It will fall on row 3.",
    "You reached “9 cm” on row 1. If this is another measurement, word it differently.",
    "Row 1 is already knitted and stays as it is, so the rule starts later.",
  ]
}

test "a measurement's button is in sight on a small phone" {
  tab = open_unmeasured_sleeve()
  tab.resize(320, 568)
  button = tab.bounding_box("I've reached 38 cm")
  expect button.height >= 44 and button.y + button.height <= tab.bounding_box(css(".dock")).y
}

test "long names and measurements fit a small phone, and a refusal is in sight" {
  (name, words) = ("N".repeat(60), "M".repeat(80))
  var piece = Piece("Scarf", :flat_from_right_side, 40)
  piece.add_rule(reminder(name, :measurement(words, none)))
  piece.add_rule(reminder("Fringe", :after_last(1, 999)))
  tab = open_with(piece)
  tab.resize(320, 568)
  for steps in ["Rules", "Change Fringe", "Close|Change {name}|Remove rule"] {
    enter(tab, steps)
    expect not tab.overflows_horizontally(css(if steps == "Rules" { ".leaf" } else { "dialog" }))
  }

  refusal = tab.bounding_box(css("dialog .alert"))
  expect refusal.y >= 0 and refusal.y + refusal.height <= 568
  enter(tab, "Close|This row|I've reached {words}")
  expect not tab.overflows_horizontally(css(".leaf"))
  knit(tab, 1)
  tab.click("Rip back")
  expect not tab.overflows_horizontally(css(".landing"))
}
