import test_tabs { BrowserTab, css, open_tab }
import ../helpers { almanac, open_game, outlook, play_for }

with test_tabs

fn booked(tab: BrowserTab) -> List<Text> { tab.texts(css(".offers .booked strong")) }

test "each offer shows its hour, weight, fee and forfeit" {
  expect open_tab("/").texts(css(".offers li :is(strong, small)")) == [
    "Piano at 11:00", "800 kg, $8 fee, $4 forfeit",
    "Boiler at 17:00", "1,600 kg, $24 fee, $12 forfeit",
    "Church bell at 06:00", "2,800 kg, $60 fee, $30 forfeit",
  ]
  expect open_game(`{"day_number": 4}`).texts(css(".offers strong"))
    == ["Piano at 10:00", "Boiler at 16:00", "Church bell at 21:00"]
}

test "a booking is free, outlasts a reload, and can be canceled, all by keyboard" {
  tab = open_tab("/")
  tab.press_in("Book the piano", "enter")
  expect tab.is_focused("Cancel the piano")
  tab.reload()
  expect booked(tab) == ["Piano at 11:00"] and almanac(tab)[3] == "$25.00"
  expect outlook(tab) == ["$9.65", "106", "323", "37%"]
  tab.press_in("Cancel the piano", "space")
  expect booked(tab).is_empty() and outlook(tab)[0] == "$13.65"
}

test "nothing is booked or canceled once the line has opened" {
  tab = open_tab("/")
  tab.click("Book the piano")
  play_for(tab, 1)
  expect tab.is_disabled("Cancel the piano") and tab.is_disabled("Book the boiler")
  expect tab.is_visible("Booking has closed for today.")
}

test "a booking in another tab takes a half-played day back to its morning" {
  (first, second) = (open_tab("/"), open_tab("/"))
  play_for(first, 20)
  second.click("Book the piano")
  expect almanac(first)[2] == "06:00" and outlook(first)[0] == "$9.65"
}

test "a tab that missed another's bookings adds to them" {
  tab = open_tab("/")
  tab.store(:local, "railway", `{"booked": ["piano", "bell"]}`, is_heard: false)
  tab.click("Book the piano")
  expect booked(tab) == ["Piano at 11:00", "Church bell at 06:00"]
}

test "a tab that still shows yesterday's offer doesn't book today's" {
  tab = open_tab("/")
  tab.store(:local, "railway", `{"day_number": 2}`, is_heard: false)
  tab.click("Book the piano")
  expect almanac(tab)[0] == "Day 2" and booked(tab).is_empty()
}
