import test_tabs { css, open_tab }
import ../helpers { play_for, repeat_key }

with test_tabs

test "the scales show the first trip beforehand, and then each one as it leaves" {
  tab = open_tab("/")
  expect tab.texts(css(".weighbridge :is(h3, p)"))
    == ["First trip, 06:15", "390 kg + 0 buckets", "265 kg + margin"]
  play_for(tab, 56)
  expect tab.texts(css(".weighbridge :is(h3, p)"))
    == ["Latest trip, 06:55", "305 kg + 3 buckets", "240 kg + margin"]
  expect tab.attribute(css(".pan .margin"), "style") == "width: 32.9%;"  // That's 120 kg of 365.
}

test "a closed line has nothing to weigh" {
  tab = open_tab("/")
  for hour in 6..22 { repeat_key(tab, "Trips at {hour.zero_pad(2)}:00", "down", 3) }
  expect tab.is_visible("With this timetable, no car will move today.")
}
