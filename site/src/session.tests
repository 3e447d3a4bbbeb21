// The clock, and changes to a day that's under way.
import test_tabs { css, open_tab, wait }
import ./helpers { almanac, expect_forecast_comes_true, outlook, play_for, repeat_key }

with test_tabs

test "the clock runs only while the line is open, and at the chosen speed" {
  tab = open_tab("/")
  wait(2s)
  expect almanac(tab) == ["Day 1", "Fair", "06:00", "$25.00"]
  tab.click("Open the line")
  wait(2100ms)
  tab.click("Pause")
  wait(2s)
  expect almanac(tab)[2] == "06:08"
  tab.click("3×")
  tab.click("Resume")
  wait(1s)
  expect almanac(tab)[2] == "06:20"
}

test "a day that's watched ends with the same books as one that's skipped" {
  is_watched = each(false, true)
  tab = open_tab("/")
  if is_watched {
    tab.set_frame_rate(4)
    tab.click("10×")
    tab.click("Open the line")
    wait(26s)
  } else {
    tab.click("Skip to evening")
  }

  expect tab.texts(css("dialog dd"))
    == ["106", "323", "275 buckets", "37%", "$23.85", "−$10.20", "$13.65"]
  tab.click("Next morning")
  wait(1s)
  expect almanac(tab) == ["Day 2", "Fair", "06:00", "$38.65"]
}

test "a change in the middle of an hour leaves the trips that have gone, and the forecast comes true" {
  tab = open_tab("/")
  play_for(tab, 40)
  for hour in 6..22 { repeat_key(tab, "Trips at {hour.zero_pad(2)}:00", "down", 3) }
  expect outlook(tab)[..3] == ["$1.50", "11", "418"]
  tab.click("Skip to evening")
  tab.click("Next morning")
  expect tab.texts(css(".cash")) == ["$26.50"] and outlook(tab)[1] == "0"
}

test "a change of trips doesn't send off a car before the last is in" {
  tab = open_tab("/")
  repeat_key(tab, "Trips at 06:00", "up", 2)
  play_for(tab, 8)
  repeat_key(tab, "Trips at 06:00", "down", 1)
  tab.click("Resume")
  wait(5s)
  tab.click("Pause")
  tab.click("Ledger")
  expect tab.texts(css(".trips-run td")).filter(cell => cell.has(':')) == ["06:25", "06:07"]
  expect_forecast_comes_true(tab)
}

test "the keys don't close the books again while they're being read" {
  tab = open_tab("/")
  tab.click("Skip to evening")
  for key in ["p", "e"] { tab.press(key) }
  wait(1s)
  expect tab.texts(css("dialog h2")) == ["Day 1 is done"]
  tab.click("Next morning")
  expect almanac(tab) == ["Day 2", "Fair", "06:00", "$38.65"]
}
