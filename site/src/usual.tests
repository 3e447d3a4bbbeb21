// The usual timetable. What it does with two tabs open is in two_tabs.tests.
import json
import test_tabs { BrowserTab, css, open_tab }
import ./helpers {
  Screen, almanac, bars, kept_notice, open_game, outlook, play_for, redraw_for_the_piano,
  repeat_key, saved_game, usual_buttons,
}
import ./rules/timetable { Timetable }

with test_tabs

test "there's no usual timetable until one is kept, which changes nothing else" {
  tab = open_tab("/")
  expect usual_buttons(tab) == ["Keep as usual"]
  for key in ["up", "down"] {
    tab.press_in("Trips at 07:00", key)
    expect usual_buttons(tab) == ["Keep as usual"]
  }

  tab.reload()
  tab.click("Keep as usual")
  expect tab.is_visible(kept_notice) and usual_buttons(tab).is_empty()
  expect outlook(tab) == ["$13.65", "106", "323", "37%"] and tab.is_disabled("Undo")
  tab.reload()
  expect usual_buttons(tab).is_empty() and almanac(tab)[3] == "$25.00"
}

fn fare_at_eleven(tab: BrowserTab) -> Text { bars(tab, :down_fare)[5] }

test "going back leaves the booking, and can be undone" {
  tab = redraw_for_the_piano()
  tab.click("Back to usual")
  expect fare_at_eleven(tab) == "15"
    and outlook(tab)[0] == "$9.65"
    and usual_buttons(tab).is_empty()
  expect tab.is_visible("Piano won’t go: 320 kg short.") and tab.is_enabled("Cancel the piano")
  expect almanac(tab)[3] == "$25.00"
  tab.click("Undo")
  expect fare_at_eleven(tab) == "−15" and outlook(tab)[0] == "$20.30"
}

test "the usual timetable outlasts the night, and nothing goes back by itself" {
  tab = redraw_for_the_piano()
  tab.click("Skip to evening")
  tab.click("Next morning")
  tab.reload()
  expect almanac(tab) == ["Day 2", "Fair", "06:00", "$45.30"] and fare_at_eleven(tab) == "−15"
  expect outlook(tab) == ["$15.60", "130", "310", "45%"]
  tab.click("Back to usual")
  expect outlook(tab) == ["$14.10", "108", "332", "39%"]
  tab.reload()
  expect outlook(tab) == ["$14.10", "108", "332", "39%"]
}

test "going back in the middle of an hour leaves the trips that have gone" {
  set_time_limit(120s)
  tab = redraw_for_the_piano()
  play_for(tab, 340)
  tab.click("Back to usual")
  expect almanac(tab)[2] == "11:40" and fare_at_eleven(tab) == "15"
  tab.click("Skip to evening")
  expect tab.texts(css("dialog dd"))
    == ["110", "319", "275 buckets", "42%", "$22.35", "$8.00", "−$10.20", "$20.15"]
  expect tab.is_visible("Running 34 trips")
}

test "keeping in the middle of an hour changes nothing about the day" {
  set_time_limit(120s)
  tab = redraw_for_the_piano()
  play_for(tab, 340)
  tab.click("Keep as usual")
  expect almanac(tab)[2] == "11:40"
  tab.click("Skip to evening")
  expect tab.texts(css("dialog .total dd")) == ["$20.30"]
  tab.click("Next morning")
  expect almanac(tab)[0] == "Day 2" and usual_buttons(tab).is_empty()
}

fn all_bars(tab: BrowserTab) -> List<Text> { tab.texts(css(".lane .bar")) }

test "going back puts back every setting, as one step for Undo and Redo" {
  tab = open_tab("/")
  repeat_key(tab, "Trips at 07:00", "up", 3)
  tab.click("Keep as usual")
  kept = all_bars(tab)
  repeat_key(tab, "Downhill fare at 06:00", "down", 3)
  repeat_key(tab, "Uphill fare at 19:00", "up", 4)
  repeat_key(tab, "Trips at 21:00", "down", 3)
  redrawn = all_bars(tab)
  expect outlook(tab)[..2] == ["$12.55", "116"]
  tab.click("Back to usual")
  expect all_bars(tab) == kept and bars(tab, :trips)[1] == "6"
  expect outlook(tab)[..2] == ["$13.65", "111"]
  tab.click("Undo")
  expect all_bars(tab) == redrawn
  tab.click("Redo")
  expect all_bars(tab) == kept and tab.is_disabled("Redo")
}

test "an old save has no usual timetable, and starting over forgets one" {
  hours = List.filled(16, json.fill_raw(`{"down_fare": -5, "up_fare": 45, "trips": 4}`))
  tab = open_game(json.fill(`{"day_number": 4, "cash": 900, "timetable": {"hours": ?}}`, hours))
  expect almanac(tab) == ["Day 4", "Rain", "06:00", "$9.00"]
  expect bars(tab, :up_fare) == List.filled(16, "45") and usual_buttons(tab) == ["Keep as usual"]
  tab.click("Keep as usual")
  for button in ["How to play", "New railway", "Start over"] { tab.click(button) }
  tab.press_in("Trips at 07:00", "up")
  expect almanac(tab)[0] == "Day 1" and usual_buttons(tab) == ["Keep as usual"]
}

test "going back leaves an hour that's over until the next morning" {
  tab = open_tab("/")
  tab.click("Keep as usual")
  for hour in ["06:00", "07:00"] { tab.press_in("Downhill fare at {hour}", "up") }
  play_for(tab, 60)
  tab.click("Back to usual")
  expect bars(tab, :down_fare)[..2] == ["20", "15"] and usual_buttons(tab) == ["Keep as usual"]
  tab.click("Skip to evening")
  tab.click("Next morning")
  tab.click("Back to usual")
  expect bars(tab, :down_fare)[..2] == ["15", "15"] and usual_buttons(tab).is_empty()
}

test "keeping again replaces the usual timetable, and Undo and Redo don't touch it" {
  tab = open_tab("/")
  tab.click("Keep as usual")
  repeat_key(tab, "Trips at 21:00", "up", 2)
  tab.click("Undo")
  tab.click("Keep as usual")
  var kept = Timetable()
  kept.set(:trips, 15, 4)
  for button in ["Redo", "Undo", "Undo"] {
    tab.click(button)
    expect saved_game(tab).usual == kept
  }

  expect saved_game(tab).timetable == Timetable() and tab.is_enabled("Keep as usual")
}

test "keeping with the line open takes the hours that are over too, and the day runs on" {
  tab = open_tab("/")
  tab.press_in("Uphill fare at 06:00", "up")
  play_for(tab, 70)
  tab.press_in("Trips at 07:00", "up")
  (time_and_cash, promised) = (almanac(tab), outlook(tab))
  tab.click("Resume")
  tab.click("Keep as usual")
  expect almanac(tab) == time_and_cash and outlook(tab) == promised and tab.is_visible("Pause")
  expect saved_game(tab).usual?.hours[0].up_fare == 35
  tab.click("Skip to evening")
  expect tab.texts(css("dialog .total dd")) == [promised[0]]
}

test "both buttons work by keyboard, and the keys still do once a press has disabled them" {
  set_time_limit(120s)
  tab = open_tab("/")
  _ = tab.bounding_box("Keep as usual")  // This moves the test to a real browser.
  tab.focus("Book the church bell")
  tab.press("tab")
  expect tab.is_focused("Keep as usual")
  tab.press("enter")
  tab.press("tab")
  expect tab.is_focused("Downhill fare at 06:00")
  tab.press("up")
  for _ in 0..2 { tab.press("shift+tab") }
  expect tab.is_focused("Back to usual")
  tab.press("space")
  expect bars(tab, :down_fare)[0] == "15"
  tab.press("ctrl+z")
  expect bars(tab, :down_fare)[0] == "20"
}

test "on a small phone both buttons can be tapped, and the loads' forecast doesn't hide the focus" {
  set_time_limit(120s)
  tab = open_game(`{"booked": ["piano", "boiler", "bell"]}`, screen: Screen(:finger, 320, 568))
  tab.focus("Cancel the church bell")
  bell = tab.bounding_box("Cancel the church bell")
  tab.scroll_by(css("html"), 0.0, bell.y + bell.height - 500.0)
  tab.press("tab")
  expect not tab.bounding_box("Keep as usual").overlaps(tab.bounding_box(css(".cargo-forecast")))
  expect not tab.overflows_horizontally(css(".desk"))
  tab.tap("Keep as usual")
  tab.press_in("Downhill fare at 06:00", "up")
  tab.tap("Back to usual")
  expect bars(tab, :down_fare)[0] == "15" and usual_buttons(tab).is_empty()
}
