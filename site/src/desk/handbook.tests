import test_tabs { css, open_tab, wait }
import ../helpers { almanac }

with test_tabs

test "the day waits while the handbook is open" {
  tab = open_tab("/")
  tab.press("p")
  wait(1100ms)
  tab.click("How to play")
  tab.press("e")
  wait(5s)
  tab.click("Back to work")
  expect almanac(tab)[2] == "06:04"
}

test "a new railway has to be confirmed" {
  tab = open_tab("/")
  tab.press("e")
  tab.click("Next morning")
  tab.press("?")
  tab.click("New railway")
  tab.click("Cancel")
  expect almanac(tab)[0] == "Day 2"
  tab.click("New railway")
  tab.click("Start over")
  expect almanac(tab) == ["Day 1", "Fair", "06:00", "$25.00"] and not tab.is_visible("Back to work")
  expect tab.is_visible("Two cars, one cable, no engine")
}

test "the handbook explains heavy loads" {
  tab = open_tab("/")
  tab.press("?")
  expect tab.screen().contains("three days running, and the council grants $200.")
}

test "the handbook explains the usual timetable's buttons" {
  tab = open_tab("/")
  tab.press("?")
  expect tab.has_text(
    css(".handbook"),
    "Keep as usual remembers all sixteen hours’ fares and trips",
  )
  expect tab.has_text(css(".handbook"), "Back to usual puts the bars back at one press")
}

test "the handbook says what a finger does on the bars" {
  tab = open_tab("/")
  tab.press("?")
  expect tab.has_text(css(".handbook"), "a finger that sets off up or down scrolls the page")
  expect tab.has_text(css(".handbook"), "One that sets off sideways draws")
  expect tab.has_text(css(".handbook"), "A tap sets one bar.")
}
