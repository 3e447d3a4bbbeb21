import json
import test_tabs { BrowserTab, css, wait }
import ../helpers { Pointer, Screen, almanac, open_game }
import ../rules/samples { generous }

with test_tabs

// Whether the target is wholly within both the window and the part of the books that shows.
fn is_in_sight(tab: BrowserTab, target: Str, window_height: Int) -> Bool {
  (box, books) = (tab.bounding_box(target), tab.bounding_box(css("dialog")))
  max(books.y, 0.0) <= box.y
    and box.y + box.height <= min(books.y + books.height, F64(window_height))
}

// This day meets the first two goals, which are the last that are left.
fn winning_day() -> Text {
  json.fill(`{"goals_met": ?, "timetable": ?}`, Goal.all[2..], generous())
}

test "on a short screen the game's ending opens in sight, and scrolling reaches Next morning" {
  set_time_limit(120s)
  (pointer, width, height) =
    each((Pointer.mouse, 1280, 590), (Pointer.finger, 412, 660), (Pointer.finger, 844, 390))
  tab = open_game(winning_day(), screen: Screen(pointer, width, height))
  tab.click("Skip to evening")
  for part in ["dialog h2", ".finale svg", ".finale h3"] {
    expect is_in_sight(tab, css(part), height)
  }

  tab.scroll_by(css("dialog"), 0.0, 1000.0)
  expect is_in_sight(tab, "Next morning", height)
}

test "on a phone held sideways, day 1's books open at their top, and Enter brings day 2" {
  tab = open_game(screen: Screen(:finger, 844, 390))
  tab.tap("Skip to evening")
  expect is_in_sight(tab, css("dialog h2", text: "Day 1 is done"), 390)
  tab.press("enter")
  expect almanac(tab) == ["Day 2", "Fair", "06:00", "$38.65"]
}

test "the books open at their top night after night, however the day ends" {
  set_time_limit(120s)
  (width, height) = each((320, 480), (844, 300), (1280, 400))
  tab = open_game(winning_day(), screen: Screen(:mouse, width, height))
  tab.set_frame_rate(4)
  tab.click("10×")
  for day, ending in ["button", "key", "clock"] {
    match ending {
      "button" => tab.click("Skip to evening")
      "key" => tab.press("e")
      else => {
        tab.press("p")
        wait(26s)
      }
    }

    expect is_in_sight(tab, css("dialog h2", text: "Day {day + 1} is done"), height)
    tab.scroll_by(css("dialog"), 0.0, 1000.0)
    expect not is_in_sight(tab, css("dialog h2"), height)
    tab.press("enter")
  }

  expect almanac(tab)[0] == "Day 4"
}

test "the other dialogs open at their top too" {
  tab = open_game(screen: Screen(:mouse, 844, 300))
  tab.press("?")
  expect is_in_sight(tab, css("dialog h2"), 300)
  tab.click("New railway")
  expect tab.bounding_box(css("dialog[role=alertdialog] h2")).y >= 0.0
}

test "the weather that's promised for tomorrow is the weather that comes" {
  tab = open_game(`{"day_number": 3}`)
  expect tab.count(css(".rain")) == 0
  tab.click("Skip to evening")
  expect tab.is_visible("Tomorrow: Rain. The spring will give 30 buckets an hour.")
  tab.click("Next morning")
  expect almanac(tab)[1] == "Rain" and tab.count(css(".rain")) == 1
  expect tab.has_text(css(".crowd-bread small"), "limits 20 to 50¢")
}
