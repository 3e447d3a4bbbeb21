// What a mouse and the keys do on the bars. A finger's tests are in touch.tests.
import test_tabs { css, open_tab }
import ../helpers { bar_top, bars, move_to, open_game, outlook, press_at }
import ../rules/timetable { Timetable }

with test_tabs

test "the keys move along the hours, and stop at the ends of a range" {
  tab = open_tab("/")
  tab.press_in("Trips at 06:00", "left")
  tab.press("right")
  for _ in 0..5 { tab.press("up") }
  expect bars(tab, :trips)[..3] == ["3", "6", "3"]
}

test "a quick drag sets every hour that it crosses, and is undone in one step" {
  tab = open_tab("/")
  press_at(tab, :mouse, bar_top(tab, :down_fare, 5, -25))
  move_to(tab, :mouse, bar_top(tab, :down_fare, 8, -25))
  move_to(tab, :mouse, bar_top(tab, :down_fare, 9, 70))
  tab.pointer_up()
  move_to(tab, :mouse, bar_top(tab, :down_fare, 12, 70))
  drawn = "15 15 15 15 15 −25 −25 −25 −25 70 15 15 15 15 15 15"
  expect bars(tab, :down_fare).join(" ") == drawn and tab.is_focused("Downhill fare at 15:00")
  tab.click("Undo")
  expect outlook(tab)[0] == "$13.65" and tab.is_disabled("Undo")
  tab.click("Redo")
  expect bars(tab, :down_fare).join(" ") == drawn
}

test "an hour's outline goes round its figure, however tall the bar" {
  set_time_limit(120s)
  tab = open_game(`{"booked": ["piano"]}`)
  tab.resize(each(360, 1366), 740)
  for setting in Setting.all {
    for _ in 0..(setting.highest - Timetable().get(setting, 5)) / setting.step {
      tab.press_in("{setting.label} at 11:00", "up")
      outline = tab.bounding_box(css(".{setting.name} .booked"))
      figure = tab.bounding_box(css(".{setting.name} .booked span"))
      expect outline.y <= figure.y and figure.y + figure.height <= outline.y + outline.height
    }
  }
}

test "a press just above a lane draws nothing" {
  tab = open_tab("/")
  lane_top = tab.bounding_box(css(".down_fare")).y - tab.bounding_box(css(".planner")).y
  tab.point_at(css(".planner"), 20.0, lane_top - 7.0)
  tab.pointer_down()
  expect bars(tab, :down_fare)[..2] == ["15", "15"]
}

test "a drag that closing time interrupts doesn't go on drawing the next morning" {
  tab = open_tab("/")
  press_at(tab, :mouse, bar_top(tab, :down_fare, 0, 70))
  tab.press("e")
  tab.pointer_up()
  tab.click("Next morning")
  move_to(tab, :mouse, bar_top(tab, :down_fare, 3, -25))
  expect bars(tab, :down_fare)[..5] == ["70", "15", "15", "15", "15"]
}
