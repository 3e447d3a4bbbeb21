import json
import random
import test_tabs { BrowserTab, css, open_tab, wait }
import ./helpers { almanac, bars, open_game, outlook, play_for, repeat_key }
import ./rules/samples { all_day }

with test_tabs

// Plays on to closing time, and expects the evening's books to be what was forecast.
fn expect_forecast_comes_true(tab: BrowserTab) {
  promised = outlook(tab)
  tab.click("Skip to evening")
  books = tab.texts(css("dialog dd"))
  expect [books[6], books[0], books[1], books[3]] == promised
}

test "an edit can be undone and redone later in its hour, and the forecast still comes true" {
  is_redone = each(false, true)
  tab = open_tab("/")
  repeat_key(tab, "Downhill fare at 06:00", "down", 1)
  play_for(tab, 20)
  tab.click("Undo")
  if is_redone {
    tab.click("Resume")
    wait(5s)
    tab.click("Pause")
    tab.click("Redo")
  }

  expect bars(tab, :down_fare)[0] == if is_redone { "10" } else { "15" }
  expect_forecast_comes_true(tab)
}

test "a change of trips doesn't send off a car before the last is in" {
  tab = open_tab("/")
  repeat_key(tab, "Trips at 06:00", "up", 2)
  play_for(tab, 8)
  repeat_key(tab, "Trips at 06:00", "down", 1)
  tab.click("Resume")
  wait(5s)
  tab.click("Pause")
  tab.click("Ledger")
  expect tab.texts(css(".trips-run td")).filter(cell => cell.has(':')) == ["06:25", "06:07"]
  expect_forecast_comes_true(tab)
}

test "the keys don't close the books again while they're being read" {
  tab = open_tab("/")
  tab.click("Skip to evening")
  for key in ["p", "e"] { tab.press(key) }
  wait(1s)
  expect tab.texts(css("dialog h2")) == ["Day 1 is done"]
  tab.click("Next morning")
  expect almanac(tab) == ["Day 2", "Fair", "06:00", "$38.65"]
}

test "another tab's edit stops the day, and can't be erased by this tab's Undo" {
  (first, second) = (open_tab("/"), open_tab("/"))
  first.press_in("Trips at 07:00", "up")
  first.set_frame_rate(4)
  first.click("Open the line")
  wait(2s)
  expect not first.is_disabled("Undo")
  second.press_in("Trips at 08:00", "down")
  wait(2s)
  expect almanac(first)[2] == "06:00" and first.is_visible("Open the line")
  expect first.is_disabled("Undo") and bars(first, :trips)[..3] == ["3", "4", "2"]
}

test "a tab that missed another's purchase doesn't pay for it again" {
  tab = open_game(`{"cash": 6000}`)
  tab.click("Build")
  tab.store(:local, "railway", `{"cash": 3500, "built": ["cistern"]}`, is_heard: false)
  tab.click("Build Stone cistern for $25")
  expect almanac(tab)[3] == "$35.00" and not tab.is_visible("Stone cistern built.")
}

test "a tab that missed another's save drops its day when the timetable is edited" {
  tab = open_tab("/")
  play_for(tab, 20)
  tab.store(:local, "railway", `{"day_number": 4, "cash": 900}`, is_heard: false)
  tab.press_in("Trips at 21:00", "up")
  expect almanac(tab) == ["Day 4", "Rain", "06:00", "$9.00"]
  expect_forecast_comes_true(tab)
}

test "a tab that missed another's timetable doesn't write its own over it" {
  tab = open_tab("/")
  theirs = json.fill(`{"timetable": ?}`, all_day(-10, 50, 6))
  tab.store(:local, "railway", theirs, is_heard: false)
  tab.press_in("Trips at 21:00", "up")
  tab.reload()
  expect bars(tab, :up_fare) == List.filled(16, "50")
}

// Every control that saves, but for starting over.
const saving_controls: List<Text> = [
  "Trips: more",
  "Undo",
  "Redo",
  "Skip to evening",
  "Build Stone cistern for $25",
  "Book the piano",
  "Keep as usual",
  "Back to usual",
]

test "whatever a stale tab saves, all that the other tab did is kept" {
  set_time_limit(120s)
  (control, seed) = (saving_controls[each(0..saving_controls.size)], each(0..3))
  tab = open_tab("/")
  if control == "Back to usual" { tab.click("Keep as usual") }
  repeat_key(tab, "Uphill fare at 12:00", "up", 2)
  tab.click("Undo")
  if control.starts_with("Build") { tab.click("Build") }

  // The other tab has redrawn the timetable, and may have played on.
  var dice = random.new(seed), theirs = Game()
  for hour in 0..16 {
    for setting in Setting.all {
      theirs.timetable.set(setting, hour, dice.below(7) * setting.step)
    }
  }

  for _ in 0..seed {
    _ = theirs.end_day(theirs.dawn().played_out(theirs.timetable))
  }

  tab.store(:local, "railway", json.encode(theirs), is_heard: false)
  tab.click(control)

  // A purchase is made in their game, and so is a booking if it's still that day. The rest were
  // meant for a timetable that's gone.
  if control.starts_with("Book") and seed == 0 { theirs.set_booked(:piano, true) }
  if control.starts_with("Build") { _ = theirs.build(:cistern) }
  expect json.decode<Game>(tab.stored(:local, "railway") else "") == theirs
  tab.click("Timetable")
  expect bars(tab, :trips) == theirs.timetable.hours.map(hour => "{hour.trips}")
  expect tab.is_disabled("Undo") and tab.is_disabled("Redo")
}
