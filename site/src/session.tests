import test_tabs { css, open_tab, wait }
import ./helpers { almanac, expect_forecast_comes_true, play_for, repeat_key }

with test_tabs

test "a change of trips doesn't send off a car before the last is in" {
  tab = open_tab("/")
  repeat_key(tab, "Trips at 06:00", "up", 2)
  play_for(tab, 8)
  repeat_key(tab, "Trips at 06:00", "down", 1)
  tab.click("Resume")
  wait(5s)
  tab.click("Pause")
  tab.click("Ledger")
  expect tab.texts(css(".trips-run td")).filter(cell => cell.has(':')) == ["06:25", "06:07"]
  expect_forecast_comes_true(tab)
}

test "the keys don't close the books again while they're being read" {
  tab = open_tab("/")
  tab.click("Skip to evening")
  for key in ["p", "e"] { tab.press(key) }
  wait(1s)
  expect tab.texts(css("dialog h2")) == ["Day 1 is done"]
  tab.click("Next morning")
  expect almanac(tab) == ["Day 2", "Fair", "06:00", "$38.65"]
}
