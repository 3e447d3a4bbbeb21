import test_tabs { BrowserTab, css, wait }
import ./helpers {
  Pointer, Spot, almanac, bar_top, bars, middle, open_on, outlook, scroll_to, tap_at,
}
import ./rules/timetable { Setting, Timetable }

with test_tabs

fn is_as_new(tab: BrowserTab) -> Bool {
  Setting.all.all(setting => {
    bars(tab, setting.name) == List.filled(16, "{Timetable().get(setting, 0)}")
  })
}

test "a double click on Next morning redraws no bar, and a click a second later does" {
  tab = open_on(:mouse, 1280, 720)
  spot = bar_top(tab, :up_fare, 0, 50)
  tab.click("Skip to evening")
  tab.double_click("Next morning")
  expect almanac(tab) == ["Day 2", "Fair", "06:00", "$38.65"]
  expect outlook(tab) == ["$14.10", "108", "331", "39%"]
  expect is_as_new(tab) and tab.is_disabled("Undo")
  wait(1s)
  tap_at(tab, :mouse, spot)
  expect bars(tab, "up_fare")[0] == "50" and outlook(tab)[0] == "$14.60"
}

test "a double click on Back to work redraws no bar" {
  tab = open_on(:mouse, 1280, 560)
  _ = tab.bounding_box("How to play")  // This moves the test to Chromium, where there's a layout.
  tab.click("How to play")
  tab.double_click("Back to work")
  expect is_as_new(tab) and outlook(tab)[0] == "$13.65"
}

test "a double tap on Next morning redraws no bar" {
  tab = open_on(:finger, 412, 780)
  scroll_to(tab, css(".up_fare"), 620.0)
  tab.tap("Skip to evening")
  expect tab.bounding_box("Next morning").overlaps(tab.bounding_box(css(".up_fare")))
  spot = middle(tab, "Next morning")
  for _ in 0..2 { tap_at(tab, :finger, spot) }
  expect is_as_new(tab) and outlook(tab)[0] == "$14.10"
}
