// What's kept over a reload, and what happens when the save can't be read or written.
import test_tabs { css, open_tab }
import ./helpers { almanac, open_game, play_for, repeat_key }

with test_tabs

test "a finished day is kept after a reload, and a half-played one starts again" {
  tab = open_tab("/")
  tab.click("Skip to evening")
  tab.reload()
  play_for(tab, 20)
  tab.reload()
  expect almanac(tab) == ["Day 2", "Fair", "06:00", "$38.65"]
}

test "a save that can't be read gives a new game" {
  expect almanac(open_game(`{"timetable": {"hours": []}}`)) == ["Day 1", "Fair", "06:00", "$25.00"]
}

test "the player is told of a save that can't be read, and it's kept" {
  later_version = `{"day_number": 40, "built": ["zeppelin"]}`
  tab = open_game(later_version)
  expect tab.has_text(css("main"), "Your saved railway couldn’t be read")
  expect tab.stored(:local, "railway") == later_version
  tab.press_in("Trips at 21:00", "up")
  expect not tab.has_text(css("main"), "Your saved railway couldn’t be read")
  expect tab.stored(:local, "railway.unread") == later_version
}

test "the game goes on when it can't be saved" {
  tab = open_tab("/")
  tab.set_storage_full(true)
  repeat_key(tab, "Downhill fare at 11:00", "down", 8)
  tab.click("Skip to evening")
  tab.click("Next morning")
  expect almanac(tab) == ["Day 2", "Fair", "06:00", "$39.70"]
}

test "day 1,000,000 has a morning after it" {
  tab = open_game(`{"day_number": 1000000}`)
  tab.click("Skip to evening")
  tab.click("Next morning")
  expect almanac(tab)[0] == "Day 1000001"
}
