// The usual timetable. The numbered cases, and their figures, are the owner's.
import json
import test_tabs { BrowserTab, css, open_tab }
import ./helpers { almanac, outlook, play_for, tap_key }
import ./rules/game { Game }
import ./rules/timetable { Timetable }

with test_tabs

const kept_notice = "Kept as your usual timetable."

fn saved(tab: BrowserTab) -> Game { json.decode<Game>(tab.stored(:local, "railway") else "") }

test "keeping says so, changes nothing else, and outlasts a reload" {
  tab = open_tab("/")
  tab.click("Keep as usual")
  expect tab.is_visible(kept_notice) and tab.is_disabled("Keep as usual")
  expect outlook(tab) == ["$13.65", "106", "323", "37%"] and tab.is_disabled("Undo")
  tab.reload()
  expect tab.is_disabled("Keep as usual") and almanac(tab)[3] == "$25.00"
}

test "keeping again replaces the usual timetable, and Undo and Redo don't touch it" {
  tab = open_tab("/")
  tab.click("Keep as usual")
  tap_key(tab, "Trips at 21:00", "up", 2)
  tab.click("Undo")
  tab.click("Keep as usual")
  var kept = Timetable()
  kept.set(:trips, 15, 4)
  for button in ["Redo", "Undo", "Undo"] {
    tab.click(button)
    expect saved(tab).usual == kept
  }

  expect saved(tab).timetable == Timetable() and tab.is_enabled("Keep as usual")
}

test "keeping with the line open takes the hours that are over too, and the day runs on" {
  tab = open_tab("/")
  tab.press_in("Uphill fare at 06:00", "up")
  play_for(tab, 70)
  tab.press_in("Trips at 07:00", "up")
  (time_and_cash, promised) = (almanac(tab), outlook(tab))
  tab.click("Resume")
  tab.click("Keep as usual")
  expect almanac(tab) == time_and_cash and outlook(tab) == promised and tab.is_visible("Pause")
  expect saved(tab).usual?.hours[0].up_fare == 35
  tab.click("Skip to evening")
  expect tab.texts(css("dialog .total dd")) == [promised[0]]
}

test "a tab that missed another's timetable keeps nothing, and doesn't say that it has" {
  tab = open_tab("/")
  var theirs = Game()
  theirs.timetable.set(:trips, 0, 6)
  tab.store(:local, "railway", json.encode(theirs), is_heard: false)
  tab.click("Keep as usual")
  expect saved(tab) == theirs and not tab.is_visible(kept_notice)
}

test "keeping in another tab is a change to the save, and this tab doesn't write over it" {
  (first, second) = (open_tab("/"), open_tab("/"))
  play_for(first, 20)
  second.click("Keep as usual")
  expect almanac(first)[2] == "06:00" and first.is_disabled("Keep as usual")
  first.click("Skip to evening")
  expect saved(first).day_number == 2 and saved(first).usual == Timetable()
}
