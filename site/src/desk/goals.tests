import json
import random
import test_tabs { BrowserTab, css, open_tab }
import ../helpers { almanac, cash, open_game }
import ../rules/samples { generous }
import ../rules/works { Work }

with test_tabs

// Opens a day 1 that will meet the first two goals.
fn open_generous(goals_met: [Goal] = [], built: [Work] = []) -> BrowserTab {
  open_game(json.fill(`{"goals_met": ?, "built": ?, "timetable": ?}`, goals_met, built, generous()))
}

test "each goal is measured against the forecast" {
  tab = open_tab("/")
  expect tab.texts(css(".next-goal small")) == ["106 of 220 riders"]
  tab.click("Goals")
  expect tab.texts(css(".charter small")) == [
    "106 of 220 riders",
    "0 of 15 loads of stone",
    "106 of 400 riders",
    "37 of 75 percent balance",
    "13 of 100 dollars of profit",
    "106 of 1,000 riders",
    "26 of 120 bread carts",
    "8 of 200 sightseers",
    "37 of 90 percent balance",
    "0 of 3 loads today",
    "0 of 3 days running by tonight",
  ]
}

test "goals that are met pay their grants, and the next one takes their place" {
  tab = open_generous()
  expect tab.texts(css(".next-goal .badge")) == ["$15 due tonight"]
  tab.click("Skip to evening")
  expect tab.texts(css("dialog .alert")) == [
    "Win the town over: done! The council grants you $15.",
    "Pay for ballast: done! The council grants you $20.",
  ]
  expect tab.count(css(".finale")) == 0
  tab.click("Next morning")
  expect almanac(tab)[3] == "$38.30"
  expect tab.texts(css(".next-goal h3")) == ["Goal 3: Spare the spring"]
}

test "meeting every goal is celebrated once, and the game goes on" {
  tab = open_generous(goals_met: [:custom, :thrift, :dividend, :crowds, :harmony, :haulage])
  tab.click("Skip to evening")
  expect tab.has_text(css(".finale"), "You met every goal in 1 day.")
  tab.click("Next morning")
  expect tab.is_visible("Every goal is met")
  tab.click("Skip to evening")
  expect tab.count(css(".finale")) == 0
}

test "a goal that's listed four times in a save isn't four goals" {
  tab = open_generous(goals_met: [:thrift, :thrift, :thrift, :thrift])
  tab.click("Skip to evening")
  expect tab.count(css("dialog .alert")) == 2 and tab.count(css(".finale")) == 0
}

fn evening_after(goals_met: List<Goal>, built: List<Work>) -> Text {
  tab = open_generous(goals_met, built)
  tab.click("Skip to evening")
  tab.texts(css("dialog, .outlook, .next-goal")).join("\n")
}

test "a save that repeats its goals and works plays as one that doesn't" {
  set_time_limit(120s)
  var dice = random.new(each(0..6))

  // The day meets the first two goals, which may or may not be the last that are left.
  goals = Goal.all[2..].filter(_ => dice.below(6) > 0)
  works = Work.all.filter(_ => dice.below(4) == 0)
  repeated_goals = goals.flat_map(goal => List.filled(1 + dice.below(2), goal))
  expect evening_after(repeated_goals, works + works) == evening_after(goals, works)
}

// A save from before there were loads, with six goals met and the weight to lift anything.
fn old_winner() -> BrowserTab {
  strengths = List.filled_by(192, slot => if slot / 16 == 3 { 300 } else { 0 })
  hours = List.filled(16, json.fill_raw(`{"down_fare": -25, "up_fare": 70, "trips": 2}`))
  save = json.fill(
    `
      {
        "day_number": 30, "cash": 100000, "water": 900,
        "built": ["saloon_cars", "mill_pond", "return_tank"],
        "goals_met": ["custom", "ballast", "thrift", "dividend", "crowds", "harmony"],
        "habits": {"strengths": ?}, "timetable": {"hours": ?}
      }
      `,
    strengths,
    hours,
  )

  open_game(save)
}

test "the third full day running pays $200 once, and brings an old winner's finale" {
  set_time_limit(120s)
  tab = old_winner()
  expect tab.texts(css(".next-goal :is(h3, .run)"))
    == ["Goal 7: Haul for the harbor", "Run so far: none."]
  for run in [1, 2, 0, 1, 2, 3, 4] {
    tab.click("Book the piano")
    tab.click("Book the church bell")
    if run > 0 { tab.click("Book the boiler") }
    expect tab.is_visible("$200 due tonight") == (run == 3)
    tab.click("Skip to evening")
    expect tab.count(css(".finale")) == Int(run == 3)
    before_grants = cash(tab)
    tab.reload()
    expect cash(tab) - before_grants == if run == 3 { 20_000 } else { 0 }
    expect tab.texts(css(".run"))[0]
      .starts_with(if run == 0 { "Run so far: none" } else { "Run so far: {run} day" })
  }
}
