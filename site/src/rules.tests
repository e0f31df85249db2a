import test_tabs { css, open_tab }
import ./app

with test_tabs

test "each rule shows its rhythm and how far it has got" {
  tab = open_tab("/")
  tab.click("Rules")
  expect tab.texts(css(".rule strong"))[..5]
    == ["Armhole", "Neck", "Cable", "Shoulder", "Work in 2×2 rib"]
  expect tab.texts(css(".rhythm"))[..3] == [
    "From row 73, every 2 rows 4 times, then every 4 rows twice",
    "From row 71, every 2 rows 5 times, then every 4 rows 8 times",
    "From row 13, every 6 rows to the end",
  ]
  expect tab.texts(css(".standing b"))[..5]
    == ["3 of 6", "4 of 13", "11 so far", "0 of 2", "10 of 10"]
  expect tab.texts(css(".standing small"))[2..] == ["next: row 79", "next: row 117"]
  expect tab.is_visible("As things stand, you'll have 0 stitches left after row 119.")
}
