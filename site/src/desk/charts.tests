import test_tabs { BrowserTab, css, open_tab }
import ../helpers { open_game, percent_high, repeat_key }

with test_tabs

// The height of one part of an hour's bar, as a percentage.
fn height(tab: BrowserTab, hour: Int, direction: Str, part: Str) -> F64 {
  percent_high(tab, ".pair:nth-child({hour + 1}) .{direction} .{part}")
}

fn heights(tab: BrowserTab, hour: Int, direction: Str) -> List<F64> {
  ["rode", "water", "walked"].map(part => height(tab, hour, direction, part))
}

// The tallest bar is the one down at 11:00, with 56 kg of riders, 920 of water and 1,568 that
// walks.
test "the bars are in proportion to the weights" {
  tab = open_tab("/")
  expect heights(tab, 1, "down") == [67.6, 0.0, 31.8]
  expect heights(tab, 5, "down") == [2.2, 36.2, 61.6]
  expect heights(tab, 5, "up") == [23.2, 0.0, 17.3]
}

test "the reservoir's chart shows its level, and the hours when it's short" {
  tab = open_tab("/")
  path = tab.attribute(css(".levels path"), "d") else ""
  expect path.starts_with("M0 80V0") and path.contains("L60 2L") and path.contains("L360 78L")
  expect tab.count(css(".levels .dry")) == 11 and tab.count(css(".levels .dry:nth-child(5)")) == 0
}

// With only the first hour open, the tallest bar is the 2,530 kg that walks down at 07:00.
test "water that's brought back tops the uphill bar, and is in the evening's books" {
  tab = open_game(`{"water": 20, "built": ["return_tank"]}`)
  for hour in 7..22 { repeat_key(tab, "Trips at {hour.zero_pad(2)}:00", "down", 3) }
  expect heights(tab, 0, "up") == [24.6, 7.1, 0.0]
  tab.click("Skip to evening")
  expect tab.texts(css("dialog dd"))[..5] == ["16", "413", "3 buckets", "9 buckets", "100%"]
}

// The 11:55 is the hour's only car, and lifts the piano's 800 kg with 920 kg of water.
test "a load is in its hour's uphill bar only if it's carried" {
  tab = open_game(`{"booked": ["piano"], "built": ["long_cars"]}`)
  repeat_key(tab, "Downhill fare at 11:00", "up", 11)
  repeat_key(tab, "Trips at 11:00", "down", 2)
  ratio = height(tab, 5, "up", "cargo") / height(tab, 5, "down", "water")
  expect ratio.is_near(800.0 / 920.0, 0.01)
  tab.press("down")
  expect height(tab, 5, "up", "cargo") == 0.0
}
