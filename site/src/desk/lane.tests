// What a mouse and the keys do on the bars. A finger's tests are in touch.tests.
import test_tabs { css, open_tab }
import ../helpers {
  Spot, almanac, bar_top, bars, is_as_new, laptop, let_go, move_to, open_game, outlook, play_for,
  press_at, state, up_fares_with,
}
import ../rules/timetable { Timetable }

with test_tabs

test "the keys move along the hours, and stop at the ends of a range" {
  tab = open_tab("/")
  tab.press_in("Trips at 06:00", "left")
  tab.press("right")
  for _ in 0..5 { tab.press("up") }
  expect bars(tab, :trips)[..3] == ["3", "6", "3"]
}

test "a quick drag sets every hour that it crosses, and is undone in one step" {
  tab = open_tab("/")
  press_at(tab, :mouse, bar_top(tab, :down_fare, 5, -25))
  move_to(tab, :mouse, bar_top(tab, :down_fare, 8, -25))
  move_to(tab, :mouse, bar_top(tab, :down_fare, 9, 70))
  tab.pointer_up()
  move_to(tab, :mouse, bar_top(tab, :down_fare, 12, 70))
  drawn = "15 15 15 15 15 −25 −25 −25 −25 70 15 15 15 15 15 15"
  expect bars(tab, :down_fare).join(" ") == drawn and tab.is_focused("Downhill fare at 15:00")
  tab.click("Undo")
  expect outlook(tab)[0] == "$13.65" and tab.is_disabled("Undo")
  tab.click("Redo")
  expect bars(tab, :down_fare).join(" ") == drawn
}

test "an hour's outline goes round its figure, however tall the bar" {
  set_time_limit(120s)
  tab = open_game(`{"booked": ["piano"]}`)
  tab.resize(each(360, 1366), 740)
  for setting in Setting.all {
    for _ in 0..(setting.highest - Timetable().get(setting, 5)) / setting.step {
      tab.press_in("{setting.label} at 11:00", "up")
      outline = tab.bounding_box(css(".{setting.name} .booked"))
      figure = tab.bounding_box(css(".{setting.name} .booked span"))
      expect outline.y <= figure.y and figure.y + figure.height <= outline.y + outline.height
    }
  }
}

test "a press just above a lane draws nothing" {
  tab = open_tab("/")
  lane_top = tab.bounding_box(css(".down_fare")).y - tab.bounding_box(css(".planner")).y
  tab.point_at(css(".planner"), 20.0, lane_top - 7.0)
  tab.pointer_down()
  expect bars(tab, :down_fare)[..2] == ["15", "15"]
}

test "a drag that closing time interrupts doesn't go on drawing the next morning" {
  tab = open_tab("/")
  press_at(tab, :mouse, bar_top(tab, :down_fare, 0, 70))
  tab.press("e")
  tab.pointer_up()
  tab.click("Next morning")
  move_to(tab, :mouse, bar_top(tab, :down_fare, 3, -25))
  expect bars(tab, :down_fare)[..5] == ["70", "15", "15", "15", "15"]
}

test "a drag that leaves the row at its top corner sets the highest fare up to the last hour" {
  tab = open_game(screen: laptop)
  row = tab.bounding_box(css(".up_fare"))
  press_at(tab, :mouse, bar_top(tab, :up_fare, 12, 70))
  move_to(tab, :mouse, Spot { x: row.x + row.width + 20.0, y: row.y - 40.0 })
  let_go(tab, :mouse)
  expect bars(tab, :up_fare) == up_fares_with(70, 12, 15)
  expect bars(tab, :down_fare) == List.filled(16, "15")
    and bars(tab, :trips) == List.filled(16, "3")
  expect outlook(tab) == ["$17.25", "106", "323", "37%"]
}

test "a drag leftward leaves the hours that are over, and is undone in one step" {
  set_time_limit(120s)
  tab = open_game(screen: laptop)
  play_for(tab, 130)
  expect almanac(tab)[2] == "08:10"
  press_at(tab, :mouse, bar_top(tab, :up_fare, 15, 45))
  for hour in [14, 9, 1, 0] { move_to(tab, :mouse, bar_top(tab, :up_fare, hour, 45)) }
  let_go(tab, :mouse)
  expect bars(tab, :up_fare) == up_fares_with(45, 2, 15)
  expect outlook(tab) == ["$18.15", "102", "327", "35%"]
  tab.click("Undo")
  expect is_as_new(tab) and outlook(tab)[0] == "$13.65"
}

// A click lands at the height of 30¢, so it's only the downhill fare that would show a change.
test "a right click changes no bar, and saves nothing" {
  tab = open_game(screen: laptop)
  for bar in ["Uphill fare at 14:00", "Downhill fare at 14:00"] {
    tab.right_click(bar)
    expect is_as_new(tab) and tab.is_disabled("Undo") and state(tab).saved is none
  }

  tab.click("Downhill fare at 14:00")
  expect bars(tab, :down_fare)[8] == "30"
}
