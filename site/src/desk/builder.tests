import test_tabs { css, open_tab }
import ../helpers { almanac, laptop, open_game, outlook, play_for }

with test_tabs

test "a cistern is paid for once, holds more, and opens the way to a basin" {
  tab = open_tab("/")
  tab.click("Build")
  expect tab.is_visible("After stone cistern") and tab.is_disabled("Build Sea baths for $50")
  tab.click("Build Stone cistern for $25")
  expect almanac(tab)[3] == "$0.00" and tab.texts(css(".built strong")) == ["Stone cistern"]
  expect not tab.is_visible("After stone cistern") and tab.is_disabled("Build Deep basin for $90")
  tab.click("Timetable")
  expect tab.has_text(css(".water-summary"), "Opens with 80 of 200 buckets")
}

test "a bakehouse goes up on the hill, and doubles the bread" {
  tab = open_game(`{"cash": 6000}`)
  expect tab.count(css(".attraction")) == 0
  tab.click("Build")
  tab.click("Build Bakehouse for $60")
  tab.click("Timetable")
  expect tab.count(css(".attraction.bakehouse")) == 1

  // Of the 28 who come, one is left by the full 06:55, and so counts in the next hour.
  expect tab.texts(css(".crowd-bread .share")) == ["17 of 27 ride"]
}

test "long cars and ball bearings carry more riders on a smaller margin" {
  tab = open_game(`{"cash": 20000}`, screen: laptop)
  tab.click("Build")
  expect tab.has_text(
    css(".builder li:has([aria-label^='Build Long cars'])"),
    "12 places, and a tank of 60 buckets.",
  )
  tab.click("Build Long cars for $70")
  tab.click("Build Ball bearings for $120")
  expect almanac(tab)[3] == "$10.00"
  expect tab.texts(css(".weighbridge small")) == ["The car going down has to be 60 kg the heavier."]
  expect outlook(tab) == ["$17.85", "123", "306", "35%"]
}

test "nothing is built once the line has opened" {
  tab = open_tab("/")
  tab.click("Build")
  expect not tab.is_disabled("Build Stone cistern for $25")
  play_for(tab, 1)
  expect tab.is_disabled("Build Stone cistern for $25")
  expect tab.is_visible("The builders work only in the morning, before you open the line.")
}

// The 06:35 has 418 kg going down and 118 going up, which leaves 180 kg beyond the margin.
test "a return tank turns the morning's spare weight into water" {
  set_time_limit(120s)
  tab = open_game(`{"water": 20, "built": ["return_tank"]}`)
  expect tab.texts(css(".hour-card header small"))
    == ["3 buckets poured, 9 brought back, $2.25 profit"]
  play_for(tab, 36)
  expect tab.texts(css(".beam p")) == ["418 kg + 0 buckets", "118 kg + 9 buckets + margin"]
  expect tab.texts(css(".gauge, .buckets")) == ["38", "9 returned"]
  depth = (tab.attribute(css(".stored"), "height") else "").to_float() else 0.0
  expect depth.is_near(37.4 * 38.0 / 80.0, 0.1)
  tab.click("Ledger")
  expect tab.texts(css(".trips-run td"))[..3] == ["06:35", "418 kg", "9 back"]
}
