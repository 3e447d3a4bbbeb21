import json
import test_tabs { BrowserTab, css, open_tab, wait }
import ../helpers { almanac, laptop, open_game, outlook, play_for }
import ../rules/game { Game, PastDay }

with test_tabs

test "the ledger lists the trips that have left, and then the day" {
  set_time_limit(120s)
  tab = open_tab("/")
  tab.click("Ledger")
  expect tab.is_visible("No car has left yet today.") and tab.is_visible("This is your first day.")
  play_for(tab, 56)
  expect tab.texts(css(".trips-run td")) == [
    "06:55", "305 kg", "3", "240 kg", "5", "$1.05",
    "06:35", "418 kg", "0", "118 kg", "5", "$0.90",
    "06:15", "390 kg", "0", "265 kg", "6", "$1.20",
  ]
  tab.click("Skip to evening")
  tab.click("Next morning")
  expect tab.texts(css(".past-days td")) == ["1", "106", "323", "37%", "$13.65", "None"]
}

test "ten rows to a page doesn't hide the next day's early trips" {
  set_time_limit(120s)
  tab = open_tab("/")
  tab.click("Ledger")
  tab.click("10×")
  play_for(tab, 80)  // At this speed, that is 800 minutes.
  tab.type("Rows per page", "10")
  tab.click("Skip to evening")
  tab.click("Next morning")
  play_for(tab, 30)
  expect tab.count(css(".trips-run tbody tr")) == 10 and read_all(tab, ".trips-run").size == 15
}

// Turns a table's pages, and returns the first cell of every row.
fn read_all(tab: BrowserTab, table: Str) -> List<Text> {
  previous = css("{table} [aria-label='Previous page']")
  while tab.count(previous) > 0 and not tab.is_disabled(previous) { tab.click(previous) }
  next = css("{table} [aria-label='Next page']")
  var cells = tab.texts(css("{table} td:first-child"))
  while tab.count(next) > 0 and not tab.is_disabled(next) {
    tab.click(next)
    cells += tab.texts(css("{table} td:first-child"))
  }

  cells
}

// Takes up a game that has `size` days behind it, and plays until that many trips have left. It
// returns their times.
fn fill_tables(tab: BrowserTab, size: Int) -> List<Text> {
  history = List.filled_by(size, day => PastDay {
    number: day + 1,
    rode: 0,
    walked: 0,
    balance: 0,
    profit: 0,
  })

  var game = json.decode<Game>(json.fill(`{"day_number": ?, "history": ?}`, size + 1, history))
  for hour in 0..16 { game.timetable.set(:trips, hour, 6) }
  tab.store(:local, "railway", json.encode(game))
  times =
    game.dawn().played_out(game.timetable).trips.map(trip => clock_time(trip.departure.minute))
  tab.click("Open the line")
  while almanac(tab)[2] < times[size - 1] { wait(250ms) }
  tab.click("Pause")
  times[..size]
}

test "every row of both tables can be reached, whatever the page size and the number of rows" {
  set_time_limit(120s)
  page_size = each("10", "25", "50")
  tab = open_tab("/")
  tab.set_frame_rate(4)
  tab.click("10×")
  tab.click("Ledger")
  for size in [26, 11, 1] {
    times = fill_tables(tab, size)
    if size == 26 {
      for table in [".past-days", ".trips-run"] { tab.type(css("{table} select"), page_size) }
    }

    expect read_all(tab, ".trips-run") == times.reversed()
    expect read_all(tab, ".past-days") == List.filled_by(size, day => "{size - day}")
  }
}

test "a past day lists its loads, and one from an older save has none" {
  set_time_limit(120s)
  save = `
    {"history": [
      {"number": 1, "rode": 1, "walked": 2, "balance": 3, "profit": 4},
      {"number": 2, "rode": 1, "walked": 2, "balance": 3, "profit": 4, "carried": ["piano", "bell"]}
    ]}
    `
  tab = open_game(save)
  tab.click("Ledger")
  expect tab.texts(css(".past-days td:last-child")) == ["Piano, Church bell", "None"]

  // The desk is at its narrowest here, short of a phone.
  tab.resize(970, 700)
  (loads, desk) =
    (tab.bounding_box(css(".past-days th:last-child")), tab.bounding_box(css(".desk")))
  expect loads.x + loads.width <= desk.x + desk.width
}

test "the days gone by sort by their profit, one way and then the other" {
  set_time_limit(120s)
  tab = open_game(screen: laptop)
  for _ in 0..5 {
    tab.click("Skip to evening")
    tab.click("Next morning")
  }

  expect almanac(tab) == ["Day 6", "Heat", "06:00", "$112.90"]
  expect outlook(tab) == ["$13.95", "100", "437", "52%"]
  tab.click("Ledger")
  tab.click("Profit")
  expect read_all(tab, ".past-days") == ["1", "2", "5", "3", "4"]
  tab.click("Profit")
  expect read_all(tab, ".past-days") == ["4", "3", "5", "2", "1"]
}
