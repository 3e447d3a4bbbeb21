// Two tabs on one save. A write that isn't heard stands for a change that this tab has missed.
import json
import random
import test_tabs { css, open_tab, wait }
import ./helpers {
  almanac, bars, booked, expect_forecast_comes_true, kept_notice, open_game, outlook, play_for,
  redraw_for_the_piano, repeat_key, saved_game, usual_buttons,
}
import ./rules/game { Game }
import ./rules/samples { all_day }
import ./rules/timetable { Setting, Timetable }

with test_tabs

test "a day that's finished in another tab isn't paid for twice" {
  (first, second) = (open_tab("/"), open_tab("/"))
  play_for(first, 20)
  second.click("Skip to evening")
  expect almanac(first) == ["Day 2", "Fair", "06:00", "$38.65"]
}

test "another tab's edit stops the day, and can't be erased by this tab's Undo" {
  (first, second) = (open_tab("/"), open_tab("/"))
  first.press_in("Trips at 07:00", "up")
  first.set_frame_rate(4)
  first.click("Open the line")
  wait(2s)
  expect not first.is_disabled("Undo")
  second.press_in("Trips at 08:00", "down")
  wait(2s)
  expect almanac(first)[2] == "06:00" and first.is_visible("Open the line")
  expect first.is_disabled("Undo") and bars(first, :trips)[..3] == ["3", "4", "2"]
}

test "a booking in another tab takes a half-played day back to its morning" {
  (first, second) = (open_tab("/"), open_tab("/"))
  play_for(first, 20)
  second.click("Book the piano")
  expect almanac(first)[2] == "06:00" and outlook(first)[0] == "$9.65"
}

test "keeping in another tab is a change to the save, and this tab doesn't write over it" {
  (first, second) = (open_tab("/"), open_tab("/"))
  play_for(first, 20)
  second.click("Keep as usual")
  expect almanac(first)[2] == "06:00" and first.is_disabled("Keep as usual")
  first.click("Skip to evening")
  expect saved_game(first).day_number == 2 and saved_game(first).usual == Timetable()
}

test "a tab that missed another's save doesn't close the books over it" {
  tab = open_tab("/")
  play_for(tab, 20)
  tab.store(:local, "railway", `{"day_number": 4, "cash": 900}`, is_heard: false)
  tab.click("Skip to evening")
  expect almanac(tab) == ["Day 4", "Rain", "06:00", "$9.00"] and tab.count(css("dialog dd")) == 0
}

test "a tab that missed another's save drops its day when the timetable is edited" {
  tab = open_tab("/")
  play_for(tab, 20)
  tab.store(:local, "railway", `{"day_number": 4, "cash": 900}`, is_heard: false)
  tab.press_in("Trips at 21:00", "up")
  expect almanac(tab) == ["Day 4", "Rain", "06:00", "$9.00"]
  expect_forecast_comes_true(tab)
}

test "a tab that missed another's purchase doesn't pay for it again" {
  tab = open_game(`{"cash": 6000}`)
  tab.click("Build")
  tab.store(:local, "railway", `{"cash": 3500, "built": ["cistern"]}`, is_heard: false)
  tab.click("Build Stone cistern for $25")
  expect almanac(tab)[3] == "$35.00" and not tab.is_visible("Stone cistern built.")
}

test "a tab that missed another's timetable doesn't write its own over it" {
  tab = open_tab("/")
  theirs = json.fill(`{"timetable": ?}`, all_day(-10, 50, 6))
  tab.store(:local, "railway", theirs, is_heard: false)
  tab.press_in("Trips at 21:00", "up")
  tab.reload()
  expect bars(tab, :up_fare) == List.filled(16, "50")
}

test "a tab that missed another's bookings adds to them" {
  tab = open_tab("/")
  tab.store(:local, "railway", `{"booked": ["piano", "bell"]}`, is_heard: false)
  tab.click("Book the piano")
  expect booked(tab) == ["Piano at 11:00", "Church bell at 06:00"]
}

test "a tab that still shows yesterday's offer doesn't book today's" {
  tab = open_tab("/")
  tab.store(:local, "railway", `{"day_number": 2}`, is_heard: false)
  tab.click("Book the piano")
  expect almanac(tab)[0] == "Day 2" and booked(tab).is_empty()
}

test "a tab that missed another's timetable keeps nothing, and doesn't say that it has" {
  tab = open_tab("/")
  var theirs = Game()
  theirs.timetable.set(:trips, 0, 6)
  tab.store(:local, "railway", json.encode(theirs), is_heard: false)
  tab.click("Keep as usual")
  expect saved_game(tab) == theirs and not tab.is_visible(kept_notice)
}

test "a tab that missed another's usual timetable doesn't go back to the one that was replaced" {
  tab = redraw_for_the_piano()
  var theirs = saved_game(tab)
  theirs.keep_as_usual()
  tab.store(:local, "railway", json.encode(theirs), is_heard: false)
  tab.click("Back to usual")
  expect saved_game(tab) == theirs and bars(tab, :down_fare)[5] == "−15"
  expect usual_buttons(tab).is_empty() and tab.is_disabled("Undo")
}

// Every control that saves, but for starting over.
const saving_controls: List<Text> = [
  "Trips: more",
  "Undo",
  "Redo",
  "Skip to evening",
  "Build Stone cistern for $25",
  "Book the piano",
  "Keep as usual",
  "Back to usual",
]

test "whatever a stale tab saves, all that the other tab did is kept" {
  set_time_limit(120s)
  (control, seed) = (saving_controls[each(0..saving_controls.size)], each(0..3))
  tab = open_tab("/")
  if control == "Back to usual" { tab.click("Keep as usual") }
  repeat_key(tab, "Uphill fare at 12:00", "up", 2)
  tab.click("Undo")
  if control.starts_with("Build") { tab.click("Build") }

  // The other tab has redrawn the timetable, and may have played on.
  var dice = random.new(seed), theirs = Game()
  for hour in 0..16 {
    for setting in Setting.all {
      theirs.timetable.set(setting, hour, dice.below(7) * setting.step)
    }
  }

  for _ in 0..seed {
    _ = theirs.end_day(theirs.dawn().played_out(theirs.timetable))
  }

  tab.store(:local, "railway", json.encode(theirs), is_heard: false)
  tab.click(control)

  // A purchase is made in their game, and so is a booking if it's still that day. The rest were
  // meant for a timetable that's gone.
  if control.starts_with("Book") and seed == 0 { theirs.set_booked(:piano, true) }
  if control.starts_with("Build") { _ = theirs.build(:cistern) }
  expect saved_game(tab) == theirs
  tab.click("Timetable")
  expect bars(tab, :trips) == theirs.timetable.hours.map(hour => "{hour.trips}")
  expect tab.is_disabled("Undo") and tab.is_disabled("Redo")
}
