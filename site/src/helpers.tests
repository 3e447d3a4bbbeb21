// The figures that the page tests expect for day 1 were worked out apart from this program.
import test_tabs { BrowserTab, css, open_blank_tab }
import ./rules/timetable

// Opens a saved game. A field that the JSON leaves out is as in a new game.
pub fn open_game(saved_json: Str) -> BrowserTab {
  tab = open_blank_tab()
  tab.store(:local, "railway", saved_json)
  tab.visit("/")
  tab
}

// The day, the weather, the time and the cash.
pub fn almanac(tab: BrowserTab) -> List<Text> { tab.texts(css(".almanac > *")) }

// Plays the first `minutes` of the day, and pauses.
pub fn play_for(tab: BrowserTab, minutes: Int) {
  tab.set_frame_rate(4)  // That's a frame for each minute of the day.
  tab.click("Open the line")
  test_tabs.wait(250ms * minutes)
  while almanac(tab)[2] < timetable.clock_time(minutes) { test_tabs.wait(250ms) }
  tab.click("Pause")
}

// The profit, the riders, the walkers and the balance that are forecast.
pub fn outlook(tab: BrowserTab) -> List<Text> { tab.texts(css(".outlook dd")) }

// The figures over one setting's sixteen bars.
pub fn bars(tab: BrowserTab, setting: Str) -> List<Text> { tab.texts(css(".{setting} .bar")) }

// Presses a key some number of times.
pub fn tap_key(tab: BrowserTab, target: Str, key: Str, times: Int) {
  for _ in 0..times { tab.press_in(target, key) }
}
