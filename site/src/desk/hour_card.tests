import test_tabs { css, open_tab }
import ../helpers { laptop, open_game, outlook, play_for, repeat_key }

with test_tabs

test "the hour's card says who rides, and what they'll bear" {
  tab = open_tab("/")
  tab.click("Look at 11:00")
  expect tab.texts(css(".hour-card header small")) == ["46 buckets poured, $1.65 profit"]
  expect tab.texts(css(".side.down li > *")) == [
    "Shoppers", "1 of 6 ride", "About 62 kg, limits 5 to 30¢",
    "Quarry stone", "0 of 6 ride", "About 210 kg, limits −10 to 5¢",
  ]
  for _ in 0..8 { tab.click("Downhill fare: less") }
  expect tab.texts(css(".share")) == ["6 of 6 ride", "6 of 6 ride", "13 of 16 ride"]
  expect tab.texts(css(".stepper strong")) == ["3", "−25¢", "30¢"]
  expect tab.is_disabled("Downhill fare: less")
}

test "a past hour's steppers are off" {
  tab = open_tab("/")
  expect not tab.is_disabled("Trips: more")
  play_for(tab, 60)
  expect tab.is_disabled("Trips: more") and tab.is_disabled("Uphill fare: less")
}

test "those who wait for the next hour's cars aren't on the card of the hour that they came in" {
  tab = open_game(screen: laptop)
  repeat_key(tab, "Trips at 06:00", "down", 3)
  repeat_key(tab, "Trips at 07:00", "up", 3)
  repeat_key(tab, "Uphill fare at 07:00", "down", 11)
  tab.click("Look at 06:00")
  expect tab.texts(css(".hour-card .muted")) == ["Nobody is going up in this hour."]
  expect tab.texts(css(".hour-card :is(.name, .share)"))
    == ["Bread carts", "0 of 13 ride", "Dockers to work", "0 of 5 ride"]
  expect outlook(tab) == ["$7.70", "102", "327", "34%"]
}
