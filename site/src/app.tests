import test_tabs { css, open_tab, wait }
import ./helpers { almanac, open_game, play_for }

with test_tabs

test "the clock runs only while the line is open, and at the chosen speed" {
  tab = open_tab("/")
  wait(2s)
  expect almanac(tab) == ["Day 1", "Fair", "06:00", "$25.00"]
  tab.click("Open the line")
  wait(2100ms)
  tab.click("Pause")
  wait(2s)
  expect almanac(tab)[2] == "06:08"
  tab.click("3×")
  tab.click("Resume")
  wait(1s)
  expect almanac(tab)[2] == "06:20"
}

test "the picture shows who is waiting, who is walking and what water there is" {
  tab = open_tab("/")
  play_for(tab, 30)
  expect tab.count(css(".top-queue .figure")) == 2 and tab.count(css(".foot-queue .figure")) == 1
  expect tab.count(css(".walkers .figure")) == 4
  expect tab.texts(css(".gauge")) == ["80"]
  expect almanac(tab)[3] == "$25.90"
}

test "the cars carry their riders, and the water that was poured" {
  tab = open_tab("/")
  play_for(tab, 56)
  expect tab.count(css(".car.red .figure")) == 3 and tab.count(css(".car.green .crowd-fish")) == 2
  expect tab.texts(css(".buckets")) == ["3 poured"] and tab.texts(css(".gauge")) == ["77"]
}

test "a day that's watched ends with the same books as one that's skipped" {
  is_watched = each(false, true)
  tab = open_tab("/")
  if is_watched {
    tab.set_frame_rate(4)
    tab.click("10×")
    tab.click("Open the line")
    wait(26s)
  } else {
    tab.click("Skip to evening")
  }

  expect tab.texts(css("dialog dd"))
    == ["106", "323", "275 buckets", "37%", "$23.85", "−$10.20", "$13.65"]
  tab.click("Next morning")
  wait(1s)
  expect almanac(tab) == ["Day 2", "Fair", "06:00", "$38.65"]
}

test "nothing that's clicked at random breaks the page" {
  set_time_limit(120s)
  tab = open_game(`{"cash": 100000}`)
  tab.set_frame_rate(2)
  tab.run_random_steps(60)
}

test "the weather that's promised for tomorrow is the weather that comes" {
  tab = open_game(`{"day_number": 3}`)
  expect tab.count(css(".rain")) == 0
  tab.click("Skip to evening")
  expect tab.is_visible("Tomorrow: Rain. The spring will give 30 buckets an hour.")
  tab.click("Next morning")
  expect almanac(tab)[1] == "Rain" and tab.count(css(".rain")) == 1
  expect tab.has_text(css(".crowd-bread small"), "limits 20 to 50¢")
}

test "whatever has a tooltip can take the keyboard's focus, on every tab" {
  tab = open_tab("/")
  tab.click(each("Timetable", "Build", "Town", "Goals", "Ledger"))
  can_focus = tab.count(css("button[data-tip], [tabindex][data-tip]"))
  expect can_focus > 0 and can_focus == tab.count(css("[data-tip]"))
}
