import test_tabs { BrowserTab, css, wait }
import ./helpers {
  Pointer, Screen, Spot, State, almanac, bar_top, bars, is_as_new, let_go, middle, move_to,
  open_game, outlook, phone, press_at, scroll_to, scrolled, state, swipe_up, tap_at, up_fares_with,
}

with test_tabs

test "a double click on Next morning redraws no bar, and a click a second later does" {
  tab = open_game(screen: Screen(:mouse, 1280, 720))
  spot = bar_top(tab, :up_fare, 0, 50)
  tab.click("Skip to evening")
  tab.double_click("Next morning")
  expect almanac(tab) == ["Day 2", "Fair", "06:00", "$38.65"]
  expect outlook(tab) == ["$14.10", "108", "331", "39%"]
  expect is_as_new(tab) and tab.is_disabled("Undo")
  wait(1s)
  tap_at(tab, :mouse, spot)
  expect bars(tab, :up_fare)[0] == "50" and outlook(tab)[0] == "$14.60"
}

test "a double click on Back to work redraws no bar" {
  tab = open_game(screen: Screen(:mouse, 1280, 560))
  tab.click("How to play")
  tab.double_click("Back to work")
  expect is_as_new(tab) and outlook(tab)[0] == "$13.65"
}

test "a double tap on Next morning redraws no bar" {
  set_time_limit(120s)
  tab = open_game(screen: phone)
  scroll_to(tab, css(".up_fare"), 620.0)
  tab.tap("Skip to evening")
  expect tab.bounding_box("Next morning").overlaps(tab.bounding_box(css(".up_fare")))
  spot = middle(tab, "Next morning")
  for _ in 0..2 { tap_at(tab, :finger, spot) }
  expect is_as_new(tab) and outlook(tab)[0] == "$14.10"
}

// Every way in which a press closes a dialog.
type Exit = next_morning | back_to_work | outside_handbook | cancel | start_over

// Opens the exit's dialog, and gives the place to press.
fn open_dialog(tab: BrowserTab, exit: Exit) -> Spot {
  tab.press(if exit == :next_morning { "e" } else { "?" })
  if exit == :back_to_work { tab.focus("Back to work") }
  if exit is :cancel | :start_over { tab.press_in("New railway", "enter") }
  match exit {
    :next_morning => middle(tab, "Next morning")
    :back_to_work => middle(tab, "Back to work")
    :outside_handbook => Spot { x: 100.0, y: 400.0 }
    :cancel => middle(tab, "Cancel")
    :start_over => middle(tab, "Start over")
  }
}

// The state after some presses on an exit that has `beneath` under it.
fn after_pressing(pointer: Pointer, exit: Exit, beneath: Str, times: Int) -> State {
  tab = open_game(screen: Screen(pointer, 900, 600))
  y = open_dialog(tab, exit).y
  tab.store(:local, "railway", none)
  tab.reload()
  scroll_to(tab, beneath, y)
  spot = open_dialog(tab, exit)
  for press in 0..times {
    // A hand is never quite still.
    tap_at(tab, pointer, Spot { x: spot.x + 2.0 * F64(press), y: spot.y })
    wait(150ms)
  }

  outcome = state(tab)
  tab.close()
  outcome
}

test "a double press that closes a dialog does just what a single one does, whatever is beneath" {
  set_time_limit(120s)
  (pointer, exit) = (each(Pointer.all), each(Exit.all))
  beneath = css(each(".up_fare", ".weights", ".offers ul"))
  expect after_pressing(pointer, exit, beneath, 2) == after_pressing(pointer, exit, beneath, 1)
}

test "a quick press counts if it's elsewhere, or if no press closed the dialog" {
  set_time_limit(120s)
  (pointer, is_by_key) = (each(Pointer.all), each(false, true))
  tab = open_game(screen: Screen(pointer, 900, 600))
  scroll_to(tab, css(".up_fare"), 400.0)
  near = bar_top(tab, :up_fare, 0, 50)
  far = bar_top(tab, :up_fare, 1, 50)
  tab.press("?")
  if is_by_key { tab.press("escape") } else { tap_at(tab, pointer, near) }
  tap_at(tab, pointer, if is_by_key { near } else { far })
  expect bars(tab, :up_fare)[..2] == if is_by_key { ["50", "30"] } else { ["30", "50"] }
}

test "quick presses on the bars all count" {
  set_time_limit(120s)
  pointer = each(Pointer.all)
  tab = open_game(screen: Screen(pointer, 1280, 800))
  for fare in [50, 55, 50, 45] {
    tap_at(tab, pointer, bar_top(tab, :up_fare, 3, fare))
    expect bars(tab, :up_fare)[3] == "{fare}"
  }
}

// A phone on which the target will lie under the middle of a dialog.
fn open_phone(target: Str, screen: Screen = phone) -> BrowserTab {
  tab = open_game(screen: screen)
  scroll_to(tab, target, F64(screen.height) * 0.6)
  tab
}

test "a tap sets a bar where a touch in the handbook was swiped or canceled" {
  set_time_limit(120s)
  is_swiped = each(true, false)
  tab = open_phone(css(".up_fare"))
  spot = bar_top(tab, :up_fare, 8, 50)
  tab.press("?")
  if is_swiped {
    swipe_up(tab, spot, 200.0)
  } else {
    press_at(tab, :finger, spot)
    tab.cancel_touch()
  }

  tab.press("escape")
  wait(5s)
  tap_at(tab, :finger, spot)
  expect bars(tab, :up_fare) == up_fares_with(50, 8, 8)
  expect outlook(tab) == ["$14.05", "106", "323", "37%"]
}

test "a drag draws from where the handbook was swiped" {
  set_time_limit(120s)
  tab = open_phone(css(".up_fare"))
  spot = bar_top(tab, :up_fare, 8, 50)
  tab.press("?")
  swipe_up(tab, spot, 200.0)
  tab.press("escape")
  wait(5s)
  press_at(tab, :finger, bar_top(tab, :up_fare, 8, 45))
  move_to(tab, :finger, bar_top(tab, :up_fare, 15, 45))
  tab.finger_up()
  expect bars(tab, :up_fare) == up_fares_with(45, 8, 15)
  expect outlook(tab) == ["$16.05", "106", "323", "38%"]
  tab.tap("Undo")
  expect is_as_new(tab) and outlook(tab)[0] == "$13.65"
}

test "a tap books the piano where the handbook was swiped a minute before" {
  set_time_limit(120s)
  tab = open_phone("Book the piano")
  spot = middle(tab, "Book the piano")
  tab.press("?")
  swipe_up(tab, spot, 200.0)
  tab.press("escape")
  wait(1m)
  tap_at(tab, :finger, spot)
  expect tab.is_visible("Cancel the piano") and outlook(tab)[0] == "$9.65"
}

test "a tap sets a bar where the evening's books were swiped" {
  set_time_limit(120s)
  tab = open_phone(css(".up_fare"), screen: Screen(:finger, 844, 390))
  spot = bar_top(tab, :up_fare, 8, 50)
  tab.press("e")
  swipe_up(tab, spot, 100.0)
  tab.press("enter")
  expect almanac(tab) == ["Day 2", "Fair", "06:00", "$38.65"] and outlook(tab)[0] == "$14.10"
  wait(5s)
  tap_at(tab, :finger, spot)
  expect bars(tab, :up_fare) == up_fares_with(50, 8, 8)
  expect outlook(tab) == ["$14.30", "108", "331", "39%"]
}

test "a double tap on Next morning redraws no bar after the books were swiped to their foot" {
  set_time_limit(120s)
  tab = open_game(screen: Screen(:finger, 844, 390))
  scroll_to(tab, css(".up_fare"), 320.0)
  tab.press("e")
  swipe_up(tab, Spot { x: 422.0, y: 320.0 }, 280.0)
  (spot, lane) = (middle(tab, "Next morning"), tab.bounding_box(css(".up_fare")))
  expect lane.y < spot.y < lane.y + lane.height
  for _ in 0..2 { tap_at(tab, :finger, spot) }
  expect almanac(tab)[0] == "Day 2" and outlook(tab)[0] == "$14.10"
  expect is_as_new(tab) and tab.is_disabled("Undo")
}

type Dialog = handbook | books | question

fn open_by_key(tab: BrowserTab, dialog: Dialog) {
  tab.press(if dialog == :books { "e" } else { "?" })
  if dialog == :question { tab.press_in("New railway", "enter") }
}

fn close_by_key(tab: BrowserTab, dialog: Dialog) {
  if dialog == :question { tab.press("escape") }
  tab.press("escape")
}

// Ways in which a press that began on a dialog can end, without having closed it.
table Ending        | pointer: Pointer {
  clicked           | :mouse
  dragged           | :mouse
  let_go_beside     | :mouse
  tapped            | :finger
  swiped            | :finger
  slid_sideways     | :finger
  canceled          | :finger
  canceled_later    | :finger
  joined_by_another | :finger
}

// Opens a dialog, presses it, and closes it by a key, either after the press has ended or before.
fn press_on_dialog(tab: BrowserTab, dialog: Dialog, spot: Spot, ending: Ending) {
  open_by_key(tab, dialog)
  press_at(tab, ending.pointer, spot)
  is_closed_first = ending is :let_go_beside | :canceled_later | :joined_by_another
  if is_closed_first { close_by_key(tab, dialog) }
  match ending {
    :dragged | :swiped => move_to(tab, ending.pointer, Spot { x: spot.x, y: spot.y - 100.0 })
    :slid_sideways => move_to(tab, :finger, Spot { x: spot.x - 60.0, y: spot.y })
    :let_go_beside => move_to(tab, :mouse, Spot { x: 5.0, y: spot.y })
    :joined_by_another => {
      tab.finger_down(css("html"), spot.x + 20.0, spot.y + scrolled(tab), finger: 2)
      tab.finger_up(finger: 2)
    }
    else => {}
  }

  if ending is :canceled | :canceled_later {
    tab.cancel_touch()
  } else {
    let_go(tab, ending.pointer)
  }

  if not is_closed_first { close_by_key(tab, dialog) }
}

test "a press counts just over half a second after one on a dialog, however that one ended" {
  set_time_limit(120s)
  (ending, dialog) = (each(Ending.all), each(Dialog.all))
  is_on_bar = (Int(ending) + Int(dialog)) % 2 == 0

  // This window is wider than the page, so a mouse can be let go beside it.
  tab = open_game(screen: Screen(ending.pointer, 1700, 500))
  scroll_to(tab, if is_on_bar { css(".up_fare") } else { "Book the piano" }, 250.0)
  spot = if is_on_bar { bar_top(tab, :up_fare, 2, 50) } else { middle(tab, "Book the piano") }
  press_on_dialog(tab, dialog, spot, ending)
  wait(501ms)
  expect is_as_new(tab) and not tab.is_visible("Cancel the piano")
  tap_at(tab, ending.pointer, spot)
  expect bars(tab, :up_fare) == up_fares_with(if is_on_bar { 50 } else { 30 }, 2, 2)
  expect tab.is_visible("Cancel the piano") == not is_on_bar
}

test "the half second runs from the end of the closing press, and no dropped press adds to it" {
  set_time_limit(120s)
  (pointer, gap) = (each(Pointer.all), each(499ms, 501ms))
  has_press_between = each(false, true)
  tab = open_game(screen: Screen(pointer, 900, 600))
  scroll_to(tab, css(".up_fare"), 400.0)
  spot = bar_top(tab, :up_fare, 0, 50)  // That's outside the handbook, so a press closes it.
  tab.press("?")
  press_at(tab, pointer, spot)
  wait(300ms)
  let_go(tab, pointer)
  wait(300ms)
  if has_press_between { tap_at(tab, pointer, spot) }
  wait(gap - 300ms)
  tap_at(tab, pointer, spot)
  expect not tab.is_visible(css("dialog"))
  expect bars(tab, :up_fare) == up_fares_with(if gap > 500ms { 50 } else { 30 }, 0, 0)
}

test "a finger that rests on the handbook as Escape closes it doesn't press the Undo beneath" {
  tab = open_game(screen: phone)
  tab.press_in("Trips at 21:00", "up")
  scroll_to(tab, "Undo", 400.0)
  spot = middle(tab, "Undo")
  tab.press("?")
  press_at(tab, :finger, spot)
  tab.press("escape")
  tab.finger_up()
  expect bars(tab, :trips)[15] == "4"
}

test "a press that outlasts its dialog does nothing to what's beneath, and the next one counts" {
  set_time_limit(120s)
  (pointer, dialog) = (each(Pointer.all), each(Dialog.all))
  beneath = each("Book the piano", css(".weights"))
  tab = open_game(screen: Screen(pointer, 1280, 500))
  scroll_to(tab, beneath, 250.0)
  spot = middle(tab, beneath)
  open_by_key(tab, dialog)
  press_at(tab, pointer, spot)
  close_by_key(tab, dialog)
  before = state(tab)
  let_go(tab, pointer)
  expect state(tab) == before
  wait(501ms)
  tap_at(tab, pointer, spot)
  expect tab.screen() != before.shown
}

test "a press that a dialog opens over does nothing to that dialog" {
  set_time_limit(120s)
  (pointer, exit) = (each(Pointer.all), each(Exit.next_morning, Exit.outside_handbook))
  tab = open_game(screen: Screen(pointer, 900, 600))
  spot = open_dialog(tab, exit)
  tab.press("escape")
  press_at(tab, pointer, spot)
  _ = open_dialog(tab, exit)
  before = state(tab)
  let_go(tab, pointer)
  expect tab.is_visible(css("dialog")) and state(tab) == before
}
