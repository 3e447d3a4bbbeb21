// What holds all over the page.
import test_tabs { css, open_tab }
import ./helpers { open_game }

with test_tabs

test "nothing that's clicked at random breaks the page" {
  set_time_limit(120s)
  tab = open_game(`{"cash": 100000}`)
  tab.set_frame_rate(2)
  tab.run_random_steps(60)
}

test "whatever has a tooltip can take the keyboard's focus, on every tab" {
  tab = open_tab("/")
  tab.click(each("Timetable", "Build", "Town", "Goals", "Ledger"))
  can_focus = tab.count(css("button[data-tip], [tabindex][data-tip]"))
  expect can_focus > 0 and can_focus == tab.count(css("[data-tip]"))
}
