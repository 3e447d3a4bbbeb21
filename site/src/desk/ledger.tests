import test_tabs { css, open_tab }
import ../helpers { play_for }

with test_tabs

test "the ledger lists the trips that have left, and then the day" {
  set_time_limit(120s)
  tab = open_tab("/")
  tab.click("Ledger")
  expect tab.is_visible("No car has left yet today.") and tab.is_visible("This is your first day.")
  play_for(tab, 56)
  expect tab.texts(css(".trips-run td")) == [
    "06:55", "305 kg", "3", "240 kg", "5", "$1.05",
    "06:35", "418 kg", "0", "118 kg", "5", "$0.90",
    "06:15", "390 kg", "0", "265 kg", "6", "$1.20",
  ]
  tab.click("Skip to evening")
  tab.click("Next morning")
  expect tab.texts(css(".past-days td")) == ["1", "106", "323", "37%", "$13.65"]
}

test "ten rows to a page doesn't hide the next day's early trips" {
  set_time_limit(120s)
  tab = open_tab("/")
  tab.click("Ledger")
  tab.click("10×")
  play_for(tab, 80)  // At this speed, that is 800 minutes.
  tab.type("Rows per page", "10")
  tab.click("Skip to evening")
  tab.click("Next morning")
  play_for(tab, 30)
  expect tab.is_visible("Next page")
  tab.click("Next page")
  expect tab.texts(css(".trips-run td")).has("06:15")
}
