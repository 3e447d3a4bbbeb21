import test_tabs { BrowserTab, css, wait }
import ./helpers {
  Pointer, Spot, almanac, bar_top, bars, middle, open_on, outlook, scroll_to, tap_at,
}
import ./rules/timetable { Setting, Timetable }

with test_tabs

fn is_as_new(tab: BrowserTab) -> Bool {
  Setting.all.all(setting => {
    bars(tab, setting.name) == List.filled(16, "{Timetable().get(setting, 0)}")
  })
}

test "a double click on Next morning redraws no bar, and a click a second later does" {
  tab = open_on(:mouse, 1280, 720)
  spot = bar_top(tab, :up_fare, 0, 50)
  tab.click("Skip to evening")
  tab.double_click("Next morning")
  expect almanac(tab) == ["Day 2", "Fair", "06:00", "$38.65"]
  expect outlook(tab) == ["$14.10", "108", "331", "39%"]
  expect is_as_new(tab) and tab.is_disabled("Undo")
  wait(1s)
  tap_at(tab, :mouse, spot)
  expect bars(tab, "up_fare")[0] == "50" and outlook(tab)[0] == "$14.60"
}

test "a double click on Back to work redraws no bar" {
  tab = open_on(:mouse, 1280, 560)
  tab.click("How to play")
  tab.double_click("Back to work")
  expect is_as_new(tab) and outlook(tab)[0] == "$13.65"
}

test "a double tap on Next morning redraws no bar" {
  set_time_limit(120s)
  tab = open_on(:finger, 412, 780)
  scroll_to(tab, css(".up_fare"), 620.0)
  tab.tap("Skip to evening")
  expect tab.bounding_box("Next morning").overlaps(tab.bounding_box(css(".up_fare")))
  spot = middle(tab, "Next morning")
  for _ in 0..2 { tap_at(tab, :finger, spot) }
  expect is_as_new(tab) and outlook(tab)[0] == "$14.10"
}

// Every way in which a press closes a dialog.
type Exit = next_morning | back_to_work | outside_handbook | cancel | start_over

// Opens the exit's dialog, and gives the place to press.
fn open_dialog(tab: BrowserTab, exit: Exit) -> Spot {
  tab.press(if exit == :next_morning { "e" } else { "?" })
  if exit == :back_to_work { tab.focus("Back to work") }
  if exit is :cancel | :start_over { tab.press_in("New railway", "enter") }
  match exit {
    :next_morning => middle(tab, "Next morning")
    :back_to_work => middle(tab, "Back to work")
    :outside_handbook => Spot { x: 100.0, y: 400.0 }
    :cancel => middle(tab, "Cancel")
    :start_over => middle(tab, "Start over")
  }
}

// What's shown, saved and focused after some presses on an exit that has `beneath` under it.
fn after_pressing(pointer: Pointer, exit: Exit, beneath: Str, times: Int) -> List<Text> {
  tab = open_on(pointer, 900, 600)
  y = open_dialog(tab, exit).y
  tab.store(:local, "railway", none)
  tab.reload()
  scroll_to(tab, beneath, y)
  spot = open_dialog(tab, exit)
  for press in 0..times {
    // A hand is never quite still.
    tap_at(tab, pointer, Spot { x: spot.x + 2.0 * F64(press), y: spot.y })
    wait(150ms)
  }

  outcome: List<Text> = [
    tab.screen(),
    tab.stored(:local, "railway") else "",
    tab.texts(css(":focus")).join(""),
  ]
  tab.close()
  outcome
}

test "a double press that closes a dialog does just what a single one does, whatever is beneath" {
  set_time_limit(120s)
  (pointer, exit) = (each(Pointer.all), each(Exit.all))
  beneath = css(each(".up_fare", ".weights", ".offers ul"))
  expect after_pressing(pointer, exit, beneath, 2) == after_pressing(pointer, exit, beneath, 1)
}

test "a quick press counts if it's elsewhere, or if no press closed the dialog" {
  set_time_limit(120s)
  (pointer, is_by_key) = (each(Pointer.all), each(false, true))
  tab = open_on(pointer, 900, 600)
  scroll_to(tab, css(".up_fare"), 400.0)
  near = bar_top(tab, :up_fare, 0, 50)
  far = bar_top(tab, :up_fare, 1, 50)
  tab.press("?")
  if is_by_key { tab.press("escape") } else { tap_at(tab, pointer, near) }
  tap_at(tab, pointer, if is_by_key { near } else { far })
  expect bars(tab, "up_fare")[..2] == if is_by_key { ["50", "30"] } else { ["30", "50"] }
}

test "quick presses on the bars all count" {
  set_time_limit(120s)
  pointer = each(Pointer.all)
  tab = open_on(pointer, 1280, 800)
  for fare in [50, 55, 50, 45] {
    tap_at(tab, pointer, bar_top(tab, :up_fare, 3, fare))
    expect bars(tab, "up_fare")[3] == "{fare}"
  }
}
