// Undo and Redo. Going back to the usual timetable is a step too, which usual.tests tries.
import random
import test_tabs { BrowserTab, open_tab, wait }
import ./helpers {
  almanac, bar_top, bars, expect_forecast_comes_true, move_to, outlook, play_for, press_at,
  repeat_key,
}
import ./rules/timetable { clock_time }

with test_tabs

test "the keys undo and redo" {
  tab = open_tab("/")
  tab.press_in("Uphill fare at 06:00", "up")
  changed = outlook(tab)
  tab.press("ctrl+z")
  expect outlook(tab)[0] == "$13.65" and changed[0] != "$13.65"
  tab.press("ctrl+shift+z")
  expect outlook(tab) == changed
}

test "an edit can be undone and redone later in its hour, and the forecast still comes true" {
  is_redone = each(false, true)
  tab = open_tab("/")
  repeat_key(tab, "Downhill fare at 06:00", "down", 1)
  play_for(tab, 20)
  tab.click("Undo")
  if is_redone {
    tab.click("Resume")
    wait(5s)
    tab.click("Pause")
    tab.click("Redo")
  }

  expect bars(tab, :down_fare)[0] == if is_redone { "10" } else { "15" }
  expect_forecast_comes_true(tab)
}

test "an hour that's past can't be changed, even by Undo" {
  tab = open_tab("/")
  tab.press_in("Downhill fare at 06:00", "up")
  play_for(tab, 60)
  tab.press_in("Downhill fare at 06:00", "up")
  expect tab.is_disabled("Undo")
  tab.press_in("Downhill fare at 07:00", "down")
  expect bars(tab, :down_fare)[..3] == ["20", "10", "15"]
}

test "an edit to the evening can still be undone after the hour has turned" {
  tab = open_tab("/")
  tab.press_in("Downhill fare at 06:00", "up")
  tab.press_in("Downhill fare at 21:00", "up")
  tab.press_in("Downhill fare at 06:00", "up")
  play_for(tab, 60)
  expect not tab.is_disabled("Undo")
  tab.click("Undo")
  expect bars(tab, :down_fare).join(" ") == "25" + " 15".repeat(15) and tab.is_disabled("Undo")
  tab.click("Redo")
  expect bars(tab, :down_fare).join(" ") == "25" + " 15".repeat(14) + " 20"
    and tab.is_disabled("Redo")
}

test "a drag that goes on after an Undo is a step of its own" {
  tab = open_tab("/")
  tab.press_in("Downhill fare at 06:00", "up")
  press_at(tab, :mouse, bar_top(tab, :down_fare, 8, -25))
  tab.press("ctrl+z")
  move_to(tab, :mouse, bar_top(tab, :down_fare, 10, -25))
  tab.pointer_up()
  expect tab.is_disabled("Redo")
  tab.click("Undo")
  expect bars(tab, :down_fare).join(" ") == "20" + " 15".repeat(15)
}

// Presses a button until it's off, and expects each press to change something.
fn press_to_the_end(tab: BrowserTab, button: Str) {
  while not tab.is_disabled(button) {
    before = bars(tab, :down_fare)
    tab.click(button)
    expect bars(tab, :down_fare) != before
  }
}

test "however the day goes, Undo leads back to the morning's fares for the hours to come" {
  set_time_limit(120s)
  var dice = random.new(each(0..4)), hour = 0, past = List<Text>()
  tab = open_tab("/")
  tab.set_frame_rate(4)
  tab.click("10×")
  press_at(tab, :mouse, bar_top(tab, :down_fare, 15, -25))
  for _ in 0..14 {
    match dice.below(7) {
      0 => tab.press("ctrl+z")
      1 => tab.press("ctrl+shift+z")
      2 => {
        tab.pointer_up()
        tab.pointer_down()
      }
      3 => {
        hour += 1
        tab.press("p")
        while almanac(tab)[2] < clock_time(hour * 60) { wait(250ms) }
        tab.press("p")
        past.push(bars(tab, :down_fare)[hour - 1])
      }
      else => {
        (any_hour, any_fare) = (dice.below(6), (dice.float() * 96.0).to_int_clamped(0, 95) - 25)
        move_to(tab, :mouse, bar_top(tab, :down_fare, any_hour, any_fare))
      }
    }
  }

  tab.pointer_up()
  press_to_the_end(tab, "Redo")
  latest = bars(tab, :down_fare)
  press_to_the_end(tab, "Undo")
  expect bars(tab, :down_fare) == past + List.filled(16 - hour, "15")
  press_to_the_end(tab, "Redo")
  expect bars(tab, :down_fare) == latest
}
