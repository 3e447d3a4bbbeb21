import test_tabs { BrowserTab, css, open_tab }
import ../helpers { open_game, percent_high, play_for, repeat_key }

with test_tabs

// The height of one part of an hour's bar, as a percentage.
fn height(tab: BrowserTab, hour: Int, direction: Str, part: Str) -> F64 {
  percent_high(tab, ".pair:nth-child({hour + 1}) .{direction} .{part}")
}

fn heights(tab: BrowserTab, hour: Int, direction: Str) -> List<F64> {
  ["rode", "water", "walked"].map(part => height(tab, hour, direction, part))
}

test "the hour's card says who rides, and what they'll bear" {
  tab = open_tab("/")
  tab.click("Look at 11:00")
  expect tab.texts(css(".hour-card header small")) == ["46 buckets poured, $1.65 profit"]
  expect tab.texts(css(".side.down li > *")) == [
    "Shoppers", "1 of 6 ride", "About 62 kg, limits 5 to 30¢",
    "Quarry stone", "0 of 6 ride", "About 210 kg, limits −10 to 5¢",
  ]
  for _ in 0..8 { tab.click("Downhill fare: less") }
  expect tab.texts(css(".share")) == ["6 of 6 ride", "6 of 6 ride", "13 of 16 ride"]
  expect tab.texts(css(".stepper strong")) == ["3", "−25¢", "30¢"]
  expect tab.is_disabled("Downhill fare: less")
}

test "a past hour's steppers are off" {
  tab = open_tab("/")
  expect not tab.is_disabled("Trips: more")
  play_for(tab, 60)
  expect tab.is_disabled("Trips: more") and tab.is_disabled("Uphill fare: less")
}

// The tallest bar is the one down at 11:00, with 56 kg of riders, 920 of water and 1,568 that
// walks.
test "the bars are in proportion to the weights" {
  tab = open_tab("/")
  expect heights(tab, 1, "down") == [67.6, 0.0, 31.8]
  expect heights(tab, 5, "down") == [2.2, 36.2, 61.6]
  expect heights(tab, 5, "up") == [23.2, 0.0, 17.3]
}

test "the reservoir's chart shows its level, and the hours when it's short" {
  tab = open_tab("/")
  path = tab.attribute(css(".levels path"), "d") else ""
  expect path.starts_with("M0 80V0") and path.contains("L60 2L") and path.contains("L360 78L")
  expect tab.count(css(".levels .dry")) == 11 and tab.count(css(".levels .dry:nth-child(5)")) == 0
}

// With only the first hour open, the tallest bar is the 2,530 kg that walks down at 07:00.
test "water that's brought back tops the uphill bar, and is in the evening's books" {
  tab = open_game(`{"water": 20, "built": ["return_tank"]}`)
  for hour in 7..22 { repeat_key(tab, "Trips at {hour.zero_pad(2)}:00", "down", 3) }
  expect heights(tab, 0, "up") == [24.6, 7.1, 0.0]
  tab.click("Skip to evening")
  expect tab.texts(css("dialog dd"))[..5] == ["16", "413", "3 buckets", "9 buckets", "100%"]
}

// The 11:55 is the hour's only car, and lifts the piano's 800 kg with 920 kg of water.
test "a load is in its hour's uphill bar only if it's carried" {
  tab = open_game(`{"booked": ["piano"], "built": ["long_cars"]}`)
  repeat_key(tab, "Downhill fare at 11:00", "up", 11)
  repeat_key(tab, "Trips at 11:00", "down", 2)
  ratio = height(tab, 5, "up", "cargo") / height(tab, 5, "down", "water")
  expect ratio.is_near(800.0 / 920.0, 0.01)
  tab.press("down")
  expect height(tab, 5, "up", "cargo") == 0.0
}
