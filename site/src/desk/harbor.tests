import test_tabs { BrowserTab, css, open_tab, wait }
import ../helpers {
  almanac, booked, cash, laptop, open_game, outlook, play_for, repeat_key, scrolls_sideways,
}

with test_tabs

test "each offer shows its hour, weight, fee and forfeit" {
  expect open_tab("/").texts(css(".offers li :is(strong, small)")) == [
    "Piano at 11:00", "800 kg, $8 fee, $4 forfeit",
    "Boiler at 17:00", "1,600 kg, $24 fee, $12 forfeit",
    "Church bell at 06:00", "2,800 kg, $60 fee, $30 forfeit",
  ]
  expect open_game(`{"day_number": 4}`).texts(css(".offers strong"))
    == ["Piano at 10:00", "Boiler at 16:00", "Church bell at 21:00"]
}

test "a booking is free, outlasts a reload, and can be canceled, all by keyboard" {
  tab = open_tab("/")
  tab.press_in("Book the piano", "enter")
  expect tab.is_focused("Cancel the piano")
  tab.reload()
  expect booked(tab) == ["Piano at 11:00"] and almanac(tab)[3] == "$25.00"
  expect outlook(tab) == ["$9.65", "106", "323", "37%"]
  tab.press_in("Cancel the piano", "space")
  expect booked(tab).is_empty() and outlook(tab)[0] == "$13.65"
}

test "nothing is booked or canceled once the line has opened" {
  tab = open_tab("/")
  tab.click("Book the piano")
  play_for(tab, 1)
  expect tab.is_disabled("Cancel the piano") and tab.is_disabled("Book the boiler")
  expect tab.is_visible("Booking has closed for today.")
}

fn prospects(tab: BrowserTab) -> List<Text> { tab.texts(css(".cargo-forecast li")) }

test "a load's forecast follows the bars" {
  tab = open_tab("/")
  expect prospects(tab).is_empty()
  tab.click("Book the piano")
  expect prospects(tab) == ["Piano won’t go: 320 kg short."]
  repeat_key(tab, "Downhill fare at 11:00", "down", 5)
  expect prospects(tab) == ["Piano won’t go: 53 kg short."]
  tab.press("down")
  expect prospects(tab) == ["Piano goes at 11:35, with 26 buckets."]
}

test "booked hours are marked on the timetable" {
  tab = open_game(`{"booked": ["boiler"]}`)
  expect tab.count(css(".mark")) == 1 and tab.count(css(".lane .booked")) == 3
  expect tab.attribute(css(":nth-child(12) > .mark"), "aria-label") == "Boiler booked for 17:00"
  expect tab.attribute(css(".trips .booked"), "aria-label") == "Trips at 17:00"
}

test "the forecast says when no car is due" {
  tab = open_game(`{"day_number": 4}`)
  repeat_key(tab, "Trips at 21:00", "down", 3)
  expect outlook(tab)[0] == "$24.60"
  tab.click("Book the church bell")
  expect prospects(tab) == ["Church bell won’t go: no car is due."] and outlook(tab)[0] == "−$5.40"
}

test "a load whose cars are canceled is forfeited at the end of its hour, and no sooner" {
  set_time_limit(120s)
  tab = open_tab("/")
  tab.click("Book the piano")
  repeat_key(tab, "Downhill fare at 11:00", "down", 6)
  play_for(tab, 320)
  repeat_key(tab, "Trips at 11:00", "down", 3)
  expect prospects(tab)[0].ends_with("kg short.") and outlook(tab)[..2] == ["$10.70", "111"]
  before = cash(tab)
  tab.click("Resume")
  while almanac(tab)[2] < "12:00" {
    expect cash(tab) == before and tab.count(css(".waiting.cargo-piano")) == 1
    wait(250ms)
  }

  expect almanac(tab)[2] == "12:00" and cash(tab) == before - 400
  expect tab.count(css(".cargo-piano")) == 0
  tab.click("Skip to evening")
  expect cash(tab) == 3570
  tab.click("Next morning")
  expect cash(tab) == 3570
}

test "on a small phone, the loads' forecast is in sight at every bar, and doesn't move it" {
  set_time_limit(120s)
  tab = open_game(`{"booked": ["piano", "boiler", "bell"]}`)
  tab.resize(360, 740)
  expect not scrolls_sideways(tab)
  tab.resize(320, 568)
  expect not tab.overflows_horizontally(css(".desk"))
  for bar in ["Downhill fare at 11:00", "Uphill fare at 11:00", "Trips at 11:00"] {
    tab.focus(bar)
    before = tab.bounding_box(bar)
    for _ in 0..6 { tab.press("down") }
    forecast = tab.bounding_box(css(".cargo-forecast"))
    expect tab.bounding_box(bar) == before and before.y >= 0.0
    expect before.y + before.height <= forecast.y and forecast.y + forecast.height <= 568.0
  }
}

test "a carried load is on the scales, in the ledger and in the evening's books" {
  set_time_limit(120s)
  tab = open_tab("/")
  tab.click("Book the piano")
  repeat_key(tab, "Downhill fare at 11:00", "down", 6)
  play_for(tab, 336)
  expect tab.texts(css(".beam p")) == ["409 kg + 26 buckets", "800 kg + margin"]
  tab.click("Ledger")
  expect tab.texts(css(".trips-run td"))[..7]
    == ["11:35", "409 kg", "26", "Piano, 800 kg", "4", "−$0.60", "11:15"]
  tab.click("Skip to evening")
  expect tab.texts(css("dialog dd"))
    == ["117", "312", "274 buckets", "44%", "$22.80", "$8.00", "−$10.50", "$20.30"]
  expect tab.texts(css("dialog dt"))[5..7] == ["Fees for loads carried", "Running 35 trips"]
  expect tab.is_visible("Tomorrow’s loads: piano at 16:00, boiler at 06:00, church bell at 11:00.")
  tab.click("Next morning")
  expect tab.texts(css(".past-days td")) == ["1", "117", "312", "44%", "$20.30", "Piano"]
  tab.click("Timetable")
  expect cash(tab) == 4530 and booked(tab).is_empty() and prospects(tab).is_empty()
}

test "the last hour's forfeit is in that hour's profit and the evening's books" {
  tab = open_game(`{"day_number": 4, "booked": ["bell"]}`)
  repeat_key(tab, "Trips at 21:00", "down", 3)
  tab.click("Look at 21:00")
  expect tab.texts(css(".hour-card header small")) == ["0 buckets poured, −$30.00 profit"]
  tab.click("Skip to evening")
  expect tab.texts(css("dialog dl > div > *"))[10..12] == ["Forfeits for loads left", "−$30.00"]
  expect tab.texts(css("dialog .total dd")) == ["−$5.40"] and cash(tab) == 1960
}

test "one load's fee and another's forfeit are both in the evening's books" {
  tab = open_game(screen: laptop)
  for load in ["piano", "boiler"] { tab.click("Book the {load}") }
  repeat_key(tab, "Downhill fare at 11:00", "down", 6)
  expect prospects(tab)
    == ["Piano goes at 11:35, with 26 buckets.", "Boiler won’t go: 1,500 kg short."]
  tab.click("Skip to evening")
  expect tab.texts(css("dialog dl:last-of-type > div > *")) == [
    "Fares, less what you paid riders", "$22.80",
    "Fees for loads carried", "$8.00",
    "Forfeits for loads left", "−$12.00",
    "Running 35 trips", "−$10.50",
    "Profit", "$8.30",
  ]
  tab.click("Next morning")
  expect almanac(tab) == ["Day 2", "Fair", "06:00", "$33.30"]
}

test "a railway that forfeits have put in debt builds nothing, but can still book" {
  tab = open_game(screen: laptop)
  for load in ["piano", "boiler", "church bell"] { tab.click("Book the {load}") }
  tab.click("Skip to evening")
  tab.click("Next morning")
  tab.reload()
  expect almanac(tab) == ["Day 2", "Fair", "06:00", "−$7.35"]
  tab.click("Build")
  expect tab.count(css(".builder button")) == 10
    and tab.count(css(".builder button:disabled")) == 10
  tab.click("Timetable")
  tab.click("Book the piano")
  expect prospects(tab) == ["Piano won’t go: 720 kg short."]
  expect outlook(tab) == ["$10.10", "108", "331", "39%"]
}

test "the keys still work when opening the line disables the button that has the focus" {
  tab = open_tab("/")
  _ = tab.bounding_box("Book the piano")  // This moves the test to a real browser.
  tab.press_in("Book the piano", "enter")
  tab.press("p")
  wait(100ms)
  tab.press("p")
  expect tab.is_visible("Resume")
}
