// What a finger does on the bars, whichever way it goes and however it ends.
import random
import test_tabs { BrowserTab, css, open_tab }
import ../helpers {
  Spot, bar_top, bars, move_to, open_game, outlook, phone, press_at, scroll_to, scrolled, state,
  swipe_up, tap_at, up_fares_with,
}
import ../rules/timetable { Setting }

with test_tabs

test "a swipe up from the bars scrolls the page and changes nothing, and a tap sets one bar" {
  set_time_limit(120s)
  tab = open_game(screen: phone)
  scroll_to(tab, css(".up_fare"), 600.0)
  (start, before) = (bar_top(tab, :up_fare, 8, 30), scrolled(tab))
  swipe_up(tab, start, 200.0)
  expect bars(tab, :up_fare) == List.filled(16, "30") and tab.is_disabled("Undo")
  expect scrolled(tab) > before + 100.0 and tab.stored(:local, "railway") is none
  tab.reload()
  expect outlook(tab)[0] == "$13.65"
  scroll_to(tab, css(".up_fare"), 400.0)
  tap_at(tab, :finger, bar_top(tab, :up_fare, 8, 50))
  expect bars(tab, :up_fare) == up_fares_with(50, 8, 8)
  expect outlook(tab)[0] == "$14.05"
}

test "a finger that's dragged level sets every hour, as one step, and doesn't scroll" {
  set_time_limit(120s)
  tab = open_game(screen: phone)
  scroll_to(tab, css(".up_fare"), 400.0)
  before = scrolled(tab)
  press_at(tab, :finger, bar_top(tab, :up_fare, 0, 45))
  move_to(tab, :finger, bar_top(tab, :up_fare, 15, 45))
  tab.finger_up()
  expect bars(tab, :up_fare) == List.filled(16, "45") and scrolled(tab) == before
  expect outlook(tab) == ["$18.60", "100", "329", "34%"]
  tab.tap("Undo")
  expect bars(tab, :up_fare) == List.filled(16, "30") and tab.is_disabled("Undo")
}

// A phone on which there's both a step to undo and one to redo.
fn open_edited() -> BrowserTab {
  tab = open_game(screen: phone)
  for _ in 0..2 { tab.press_in("Trips at 21:00", "up") }
  tab.press("ctrl+z")
  scroll_to(tab, css(".up_fare"), 400.0)
  tab
}

fn moved(spot: Spot, dx: F64, dy: F64) -> Spot { Spot { x: spot.x + dx, y: spot.y + dy } }

// A setting and an hour that's well clear of either end.
fn any_bar(seed: Int) -> (Setting, Int) {
  var dice = random.new(seed)
  (Setting.all[seed % 3], 5 + dice.below(6))
}

test "a finger that sets off up or down scrolls, and changes nothing wherever it goes next" {
  set_time_limit(120s)
  headings = [(0.0, -60.0), (0.0, 60.0), (35.0, -45.0), (-35.0, 45.0), (-5.0, -25.0), (2.0, 200.0)]
  run = each(0..headings.size)
  (setting, hour) = any_bar(run)
  tab = open_edited()
  (before, top) = (state(tab), scrolled(tab))
  start = bar_top(tab, setting, hour, setting.lowest + setting.step)
  turn = moved(start, headings[run].0, headings[run].1)
  press_at(tab, :finger, start)
  move_to(tab, :finger, turn)
  move_to(tab, :finger, moved(turn, 90.0, 0.0))
  tab.finger_up()
  expect state(tab) == before and (scrolled(tab) - top) * headings[run].1 < 0.0
}

test "a finger that sets off sideways draws from the hour that it touched, and may go any way" {
  set_time_limit(120s)
  run = each(0..6)

  // Half an hour is less than the browser needs to tell a scroll from a drag.
  hours = [4.0, -4.0, 1.0, -2.0, 0.5, -0.5][run]
  (setting, first) = any_bar(run)
  tab = open_edited()
  (before, top) = (bars(tab, setting), scrolled(tab))
  level = setting.highest - setting.step
  hour_width = tab.bounding_box(css(".up_fare")).width / 16.0
  start = moved(bar_top(tab, setting, first, level), -hours.clamp(-0.3, 0.3) * hour_width, 0.0)
  turn = moved(start, hours * hour_width, 0.0)
  press_at(tab, :finger, start)
  move_to(tab, :finger, turn)
  move_to(tab, :finger, moved(turn, 0.0, -120.0))
  if run % 2 == 0 { tab.finger_up() } else { tab.cancel_touch() }

  last = first + (hours.to_int() else panic("not a number"))
  var expected = copy before
  for hour in min(first, last)..=max(first, last) { expected[hour] = "{level}" }
  expected[last] = "{setting.highest}"
  expect bars(tab, setting) == expected and scrolled(tab) == top
  tab.press("ctrl+z")
  expect bars(tab, setting) == before
}

type Ending = let_go | canceled | second_finger | dialog

test "a touch that stays put changes nothing until it's let go, or at all if it's interrupted" {
  set_time_limit(120s)
  (ending, wobble) = (each(Ending.all), each(0.0, 5.0))
  (setting, hour) = any_bar(Int(ending))
  tab = open_edited()
  (untouched, before) = (state(tab), bars(tab, setting))
  start = bar_top(tab, setting, hour, setting.highest - setting.step)
  press_at(tab, :finger, start)
  move_to(tab, :finger, moved(start, wobble, wobble))
  expect state(tab) == untouched
  match ending {
    :let_go => tab.finger_up()
    :canceled => tab.cancel_touch()
    :second_finger => {
      tab.finger_down(css(".up_fare"), 5.0, 5.0, finger: 2)
      tab.finger_up(finger: 2)
      tab.finger_up()
    }
    :dialog => {
      tab.press("?")
      tab.finger_up()
      tab.press("escape")
    }
  }

  var expected = copy before
  if ending == :let_go { expected[hour] = "{setting.highest - setting.step}" }
  expect bars(tab, setting) == expected
  expect (state(tab).saved == untouched.saved) == (ending != :let_go)
  expect tab.is_disabled("Redo") == (ending == :let_go)
}

test "a stray finger doesn't spoil a drag" {
  set_time_limit(120s)
  tab = open_game(screen: phone)
  scroll_to(tab, css(".up_fare"), 400.0)
  press_at(tab, :finger, bar_top(tab, :up_fare, 0, 45))
  move_to(tab, :finger, bar_top(tab, :up_fare, 7, 45))
  tab.finger_down(css(".up_fare"), 5.0, 5.0, finger: 2)
  tab.finger_up(finger: 2)
  move_to(tab, :finger, bar_top(tab, :up_fare, 15, 45))
  tab.finger_up()
  expect bars(tab, :up_fare) == List.filled(16, "45")
}

test "an interrupted touch draws no more" {
  tab = open_tab("/")
  tab.finger_down(css(".down_fare"), 5.0, 1.0)
  tab.finger_move(css(".down_fare"), 25.0, 1.0)
  tab.cancel_touch()
  move_to(tab, :mouse, bar_top(tab, :down_fare, 3, -25))
  expect bars(tab, :down_fare)[..5] == ["70", "15", "15", "15", "15"]
}
