// What the picture of the hill shows as a day is played.
import test_tabs { css, open_tab }
import ../helpers { almanac, open_game, play_for }

with test_tabs

test "the picture shows who is waiting, who is walking and what water there is" {
  tab = open_tab("/")
  play_for(tab, 30)
  expect tab.count(css(".top-queue .figure")) == 2 and tab.count(css(".foot-queue .figure")) == 1
  expect tab.count(css(".walkers .figure")) == 4
  expect tab.texts(css(".gauge")) == ["80"]
  expect almanac(tab)[3] == "$25.90"
}

test "the cars carry their riders, and the water that was poured" {
  tab = open_tab("/")
  play_for(tab, 56)
  expect tab.count(css(".car.red .figure")) == 3 and tab.count(css(".car.green .crowd-fish")) == 2
  expect tab.texts(css(".buckets")) == ["3 poured"] and tab.texts(css(".gauge")) == ["77"]
}

// On day 13 the piano's hour is 07:00.
test "a load is drawn waiting from the start of its hour, and then in the rising car" {
  tab = open_game(`{"day_number": 13, "built": ["long_cars"], "booked": ["piano"]}`)
  (minute, waiting, riding) = each((59, 0, 0), (60, 1, 0), (77, 0, 1), (81, 0, 0))
  play_for(tab, minute)
  expect tab.count(css(".waiting")) == waiting and tab.count(css(".red .cargo-piano")) == riding
  expect tab.count(css(".cargo-piano")) == waiting + riding
}
