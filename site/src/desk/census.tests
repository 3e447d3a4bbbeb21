import json
import test_tabs { css, open_tab, role, wait }
import ../helpers { open_game, percent_high }

with test_tabs

// On day 1, bread rides 8, 11 and 7 times in the first three hours.
test "a day's rides become the next day's regulars" {
  tab = open_tab("/")
  tab.click("Town")
  expect tab.texts(css(".regulars, .crowd-bread small")) == ["0 regulars", "35 today"]
  tab.click("Skip to evening")
  tab.click("Next morning")
  expect tab.texts(css(".census .crowd-bread small")) == ["39 today"]
  at_seven = css(".census .crowd-bread .hour:nth-child(2)")
  expect tab.attribute(at_seven, "aria-label") == "07:00: 14 as usual, and 2 by habit"
}

test "a house goes up for every 25 regulars" {
  expect open_tab("/", browser: "new").count(css(".house")) == 5
  strengths = List.filled_by(192, slot => if slot < 6 { 109 } else { 0 })
  tab = open_game(json.fill(`{"habits": {"strengths": ?}}`, strengths))
  tab.click("Town")
  expect tab.texts(css(".regulars")) == ["60 regulars"] and tab.count(css(".house")) == 7

  // The busiest hour is now bread's first, with 14 as usual and 10 by habit.
  first_hour = ".census .crowd-bread .hour:first-child"
  expect percent_high(tab, "{first_hour} .usual") == 58.0
  expect percent_high(tab, "{first_hour} .habit") == 41.0
}

test "the keyboard can read a bar's numbers, as the pointer can" {
  tab = open_tab("/")
  tab.click("Town")
  tab.press_in(css(".census .crowd-bread .hour:first-child"), "right")
  tab.press("down")
  wait(1s)
  expect tab.texts(role(:tooltip)) == ["07:00: 12 as usual, and 0 by habit"]
}

test "the bars are one stop for Tab, and the arrows go through them as they're drawn" {
  tab = open_tab("/")
  tab.click("Town")
  expect tab.count(css(".census [tabindex='0']")) == 1
  tab.press_in(css(".census [tabindex='0']"), "up")
  tab.press("left")
  for section, rows in [7, 5] {
    for row in 0..rows {
      drawn = "section:nth-of-type({section + 1}) > :nth-child({row + 2})"
      expect tab.is_focused(css(".census {drawn} .hour:first-child"))
      tab.press("down")
    }
  }

  for _ in 0..16 { tab.press("right") }
  expect tab.attribute(css(".census [tabindex='0']"), "id") == "town-sightseers-15"
}
