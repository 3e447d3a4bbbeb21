import test_tabs { css, open_tab }

with test_tabs

// On day 1, bread rides 8, 11 and 7 times in the first three hours.
test "a day's rides become the next day's regulars" {
  tab = open_tab("/")
  tab.click("Town")
  expect tab.texts(css(".regulars, .crowd-bread small")) == ["0 regulars", "35 today"]
  tab.click("Skip to evening")
  tab.click("Next morning")
  expect tab.texts(css(".census .crowd-bread small")) == ["39 today"]
  at_seven = css(".census .crowd-bread .hour:nth-child(2)")
  expect tab.attribute(at_seven, "aria-label") == "07:00: 14 as usual, and 2 by habit"
}
