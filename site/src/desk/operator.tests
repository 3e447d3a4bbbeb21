// What the operator advises as the timetable changes. The order of the faults is in advice.stet.
import json
import test_tabs { css, open_tab }
import ../helpers { almanac, open_game, play_for, repeat_key }
import ../rules/samples { all_day }
import ../rules/timetable { Service }

with test_tabs

test "taking the operator's advice puts off the shortage" {
  tab = open_tab("/")
  expect tab.has_text(css(".operator"), "The water runs short at 11:00.")
  repeat_key(tab, "Downhill fare at 11:00", "down", 8)
  expect tab.has_text(css(".operator"), "The water runs short at 13:00.")
}

// Nobody rides down at 70¢, and the 06:55's five crates would take 38 buckets. The tank holds 30.
test "a full reservoir isn't blamed for a tank that's too small" {
  var plan = all_day(70, 70, 0)
  plan.hours[0] = Service { down_fare: 70, up_fare: -25, trips: 1 }
  tab = open_game(json.fill(`{"timetable": ?}`, plan))
  expect tab.texts(css(".hour-card .crowd-fish .share")) == ["3 of 5 ride"]
  expect tab.count(css(".dry")) == 0
  expect tab.has_text(css(".operator"), "The tank is too small at 06:00.")
}

test "the warning of a forfeit follows the bars" {
  tab = open_tab("/")
  tab.click("Book the piano")
  repeat_key(tab, "Downhill fare at 11:00", "down", 5)
  expect tab.has_text(css(".operator"), "The piano won’t go at 11:00, and you’ll forfeit $4.00.")
  tab.press("down")
  expect not tab.has_text(css(".operator"), "forfeit")
}

test "until the line opens, the warning of a forfeit adds that canceling is free" {
  warning = "The church bell won’t go at 06:00, and you’ll forfeit $30.00. It needs a car in that "
    + "hour, with enough riders and water going down."
  tab = open_tab("/")
  expect not tab.has_text(css(".operator"), "Canceling")
  tab.click("Book the church bell")
  expect tab.texts(css(".operator p")) == [warning + " Canceling is free."]
  play_for(tab, 5)
  expect almanac(tab)[2] == "06:05" and tab.texts(css(".operator p")) == [warning]
}

// Up to 960 px the operator is above the bars, so a longer remark would move them during a drag.
test "the longest warning takes no more room than the operator's other advice" {
  set_time_limit(120s)
  tab = open_tab("/")
  for width in [320, 340, 360, 390, 560, 561, 960] {
    tab.resize(width, 740)
    height = tab.bounding_box(css(".operator")).height
    tab.click("Book the church bell")
    expect (width, tab.bounding_box(css(".operator")).height) == (width, height)
    tab.click("Cancel the church bell")
  }
}
