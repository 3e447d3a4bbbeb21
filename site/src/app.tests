// The page as a whole.
import test_tabs { css, open_tab }
import ./helpers { bars, cash, open_game, outlook }

with test_tabs

test "the first day goes as README.md shows it" {
  tab = open_tab("/")
  expect cash(tab) == 2500 and outlook(tab) == ["$13.65", "106", "323", "37%"]
  tab.click("Book the piano")
  expect tab.is_visible("Piano won’t go: 320 kg short.") and outlook(tab)[0] == "$9.65"
  tab.click("Look at 11:00")
  for _ in 0..6 { tab.click("Downhill fare: less") }
  expect bars(tab, :down_fare)[5] == "−15"
    and tab.is_visible("Piano goes at 11:35, with 26 buckets.")
  expect outlook(tab) == ["$20.30", "117", "312", "44%"]
  tab.click("Skip to evening")
  expect tab.texts(css("dialog dd"))[4..] == ["$22.80", "$8.00", "−$10.50", "$20.30"]
  expect tab.is_visible("Running 35 trips")
  tab.click("Next morning")
  tab.click("Build")
  expect cash(tab) == 4530 and tab.is_enabled("Build Stone cistern for $25")
}

test "nothing that's clicked at random breaks the page" {
  set_time_limit(120s)
  tab = open_game(`{"cash": 100000}`)
  tab.set_frame_rate(2)
  tab.run_random_steps(60)
}

test "whatever has a tooltip can take the keyboard's focus, on every tab" {
  tab = open_tab("/")
  tab.click(each("Timetable", "Build", "Town", "Goals", "Ledger"))
  can_focus = tab.count(css("button[data-tip], [tabindex][data-tip]"))
  expect can_focus > 0 and can_focus == tab.count(css("[data-tip]"))
}
