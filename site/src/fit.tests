// The whole page fits a narrow screen. The top bar's own tests are in desk/masthead.tests.
import test_tabs { css, open_tab }
import ./helpers { Pointer, Screen, open_game, scrolls_sideways }

with test_tabs

test "every tab fits a phone" {
  tab = open_tab("/")
  tab.resize(360, 740)
  for name in ["Timetable", "Build", "Town", "Goals", "Ledger"] {
    tab.click(name)
    expect not scrolls_sideways(tab)
  }
}

test "on the narrowest screen, no tab or dialog scrolls the page sideways or spills from the desk" {
  set_time_limit(120s)
  tab = open_game(
    `{"booked": ["piano", "boiler", "bell"]}`,
    screen: Screen(each(Pointer.all), 320, 740),
  )
  for key in ["?", "escape", "e", "enter"] {
    tab.press(key)
    expect not scrolls_sideways(tab)
  }

  for name in ["Timetable", "Build", "Town", "Goals", "Ledger"] {
    tab.click(name)
    expect (name, tab.overflows_horizontally(css("html, .desk"))) == (name, false)
  }
}
