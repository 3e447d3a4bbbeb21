import json
import random
import test_tabs { css, open_tab }
import ../helpers { almanac, open_game }
import ../rules/timetable { Service, Timetable, hour_count }
import ../rules/works { Work }

with test_tabs

// On day 1 this carries 332 riders, among them 42 loads of stone, at a loss of $21.70.
fn generous() -> Text {
  service = Service { down_fare: -25, up_fare: 45, trips: 4 }
  json.encode(Timetable { hours: List.filled(hour_count, service) })
}

test "each goal is measured against the forecast" {
  tab = open_tab("/")
  expect tab.texts(css(".next-goal small")) == ["106 of 220 riders"]
  tab.click("Goals")
  expect tab.texts(css(".charter small")) == [
    "106 of 220 riders", "0 of 15 loads of stone", "106 of 400 riders", "37 of 75 percent balance",
    "13 of 100 dollars of profit", "106 of 1,000 riders", "26 of 120 bread carts",
    "8 of 200 sightseers", "37 of 90 percent balance",
  ]
}

test "goals that are met pay their grants, and the next one takes their place" {
  tab = open_game("\{\"timetable\": {generous()}}")
  expect tab.texts(css(".next-goal .badge")) == ["$15 due tonight"]
  tab.click("Skip to evening")
  expect tab.texts(css("dialog .alert")) == [
    "Win the town over: done! The council grants you $15.",
    "Pay for ballast: done! The council grants you $20.",
  ]
  expect tab.count(css(".finale")) == 0
  tab.click("Next morning")
  expect almanac(tab)[3] == "$38.30"
  expect tab.texts(css(".next-goal h3")) == ["Goal 3: Spare the spring"]
}

test "the last goal is celebrated once, and the game goes on" {
  met = `["custom", "thrift", "dividend", "crowds", "harmony"]`
  tab = open_game("\{\"goals_met\": {met}, \"timetable\": {generous()}}")
  tab.click("Skip to evening")
  expect tab.has_text(css(".finale"), "You met every goal in 1 day.")
  tab.click("Next morning")
  expect tab.is_visible("Every goal is met")
  tab.click("Skip to evening")
  expect tab.count(css(".finale")) == 0
}

test "a goal that's listed four times in a save isn't four goals" {
  met = `["thrift", "thrift", "thrift", "thrift"]`
  tab = open_game("\{\"goals_met\": {met}, \"timetable\": {generous()}}")
  tab.click("Skip to evening")
  expect tab.count(css("dialog .alert")) == 2 and tab.count(css(".finale")) == 0
}

fn evening_after(goals_met: List<Goal>, built: List<Work>) -> Text {
  lists = "\"goals_met\": {json.encode(goals_met)}, \"built\": {json.encode(built)}"
  tab = open_game("\{{lists}, \"timetable\": {generous()}}")
  tab.click("Skip to evening")
  tab.texts(css("dialog, .outlook, .next-goal")).join("\n")
}

test "a save that repeats its goals and works plays as one that doesn't" {
  set_time_limit(120s)
  var dice = random.new(each(0..6))

  // The day meets the first two goals, which may or may not be the last that are left.
  goals = Goal.all[2..].filter(_ => dice.below(6) > 0)
  works = Work.all.filter(_ => dice.below(4) == 0)
  repeated_goals = goals.flat_map(goal => List.filled(1 + dice.below(2), goal))
  expect evening_after(repeated_goals, works + works) == evening_after(goals, works)
}
