// The figures that the page tests expect for day 1 were worked out apart from this program.
import json
import test_tabs { BoundingBox, BrowserTab, css, open_blank_tab, open_tab }
import ./rules/game { Game }
import ./rules/timetable { Hour, Setting, Timetable, hour_count }

pub const kept_notice = "Kept as your usual timetable."

pub type Pointer = mouse | finger

// A place in the window, in pixels from its top left corner.
pub data Spot { x: F64, y: F64 }

// A window's size, and what points at it. For a finger, that's a touch screen.
pub data Screen { pointer: Pointer, width: Int, height: Int }

pub fn Screen.new(pointer: Pointer, width: Int, height: Int) -> Screen {
  Screen { pointer, width, height }
}

pub const laptop = Screen(:mouse, 1280, 900)
pub const phone = Screen(:finger, 412, 780)

// Opens a game with this save, or with none. A field that the JSON leaves out is as in a new game.
// Giving a screen moves the test to Chromium.
pub fn open_game(saved_json: Str? = none, screen: Screen? = none) -> BrowserTab {
  tab = open_blank_tab()
  if screen is some(given) {
    if given.pointer == :finger { tab.add_touch_screen() }
    tab.resize(given.width, given.height)
    tab.set_reduced_motion(true)  // Each step is quicker if the clouds and waves keep still.
  }

  tab.store(:local, "railway", saved_json)
  tab.visit("/")
  tab
}

pub fn saved_game(tab: BrowserTab) -> Game {
  json.decode<Game>(tab.stored(:local, "railway") else "")
}

pub fn middle(tab: BrowserTab, target: Str) -> Spot {
  box = tab.bounding_box(target)
  Spot { x: box.x + box.width / 2.0, y: box.y + box.height / 2.0 }
}

// Where the top of an hour's bar would be, if it had this value.
pub fn bar_top(tab: BrowserTab, setting: Setting, hour: Int, value: Int) -> Spot {
  lane = tab.bounding_box(css(".lane.{setting.name}"))
  share = F64(setting.highest - value) / F64(setting.highest - setting.lowest)
  Spot {
    x: lane.x + lane.width * (F64(hour) + 0.5) / F64(hour_count),
    y: lane.y + 1.0 + (lane.height - 2.0) * share,
  }
}

// Scrolls the page until the target's middle is at this height in the window, or as near as it
// goes.
pub fn scroll_to(tab: BrowserTab, target: Str, y: F64) {
  tab.scroll_by(css(".almanac"), 0.0, middle(tab, target).y - y)
}

// A step has to name an element that isn't behind a dialog, and a place from that element's corner.
fn from_foremost(tab: BrowserTab, spot: Spot) -> (Text, F64, F64) {
  layers = [css("dialog[role=alertdialog]"), css("dialog")]
  foremost = layers.first_where(layer => tab.is_visible(layer)) else css("html")
  box = tab.bounding_box(foremost)
  (foremost, spot.x - box.x, spot.y - box.y)
}

// These aim at the window, as a person does, and so don't follow an element that moves.
pub fn press_at(tab: BrowserTab, pointer: Pointer, spot: Spot) {
  (target, x, y) = from_foremost(tab, spot)
  match pointer {
    :mouse => {
      tab.point_at(target, x, y)
      tab.pointer_down()
    }
    :finger => tab.finger_down(target, x, y)
  }
}

pub fn move_to(tab: BrowserTab, pointer: Pointer, spot: Spot) {
  (target, x, y) = from_foremost(tab, spot)
  match pointer {
    :mouse => tab.point_at(target, x, y)
    :finger => tab.finger_move(target, x, y)
  }
}

pub fn let_go(tab: BrowserTab, pointer: Pointer) {
  match pointer {
    :mouse => tab.pointer_up()
    :finger => tab.finger_up()
  }
}

pub fn tap_at(tab: BrowserTab, pointer: Pointer, spot: Spot) {
  press_at(tab, pointer, spot)
  let_go(tab, pointer)
}

pub fn swipe_up(tab: BrowserTab, start: Spot, distance: F64) {
  press_at(tab, :finger, start)
  move_to(tab, :finger, Spot { x: start.x, y: start.y - distance })
  tab.finger_up()
}

// How far down the page has been scrolled.
pub fn scrolled(tab: BrowserTab) -> F64 { -tab.bounding_box(css("html")).y }

pub fn scrolls_sideways(tab: BrowserTab) -> Bool { tab.overflows_horizontally(css("html")) }

// The day, the weather, the time and the cash.
pub fn almanac(tab: BrowserTab) -> List<Text> { tab.texts(css(".almanac > *")) }

// What the till shows, in cents.
pub fn cash(tab: BrowserTab) -> Int {
  almanac(tab)[3].replace("−", "-").replace("$", "").replace(",", "").replace(".", "").to_int()
    else panic("that isn't money")
}

// Plays the first `minutes` of the day, and pauses.
pub fn play_for(tab: BrowserTab, minutes: Int) {
  tab.set_frame_rate(4)  // That's a frame for each minute of the day.
  tab.click("Open the line")
  test_tabs.wait(250ms * minutes)
  while almanac(tab)[2] < timetable.clock_time(minutes) { test_tabs.wait(250ms) }
  tab.click("Pause")
}

// The first timetable is kept, and then 11:00 is redrawn for the piano.
pub fn redraw_for_the_piano() -> BrowserTab {
  tab = open_tab("/")
  tab.click("Keep as usual")
  tab.click("Book the piano")
  repeat_key(tab, "Downhill fare at 11:00", "down", 6)
  expect outlook(tab)[0] == "$20.30"
  tab
}

// The profit, the riders, the walkers and the balance that are forecast.
pub fn outlook(tab: BrowserTab) -> List<Text> { tab.texts(css(".outlook dd")) }

// The loads that are booked, with their hours.
pub fn booked(tab: BrowserTab) -> List<Text> { tab.texts(css(".offers .booked strong")) }

// Which of the usual timetable's two buttons can be pressed.
pub fn usual_buttons(tab: BrowserTab) -> List<Text> {
  buttons: List<Text> = ["Keep as usual", "Back to usual"]
  buttons.filter(button => tab.is_enabled(button))
}

// Plays on to closing time, and expects the evening's books to be what was forecast.
pub fn expect_forecast_comes_true(tab: BrowserTab) {
  promised = outlook(tab)
  tab.click("Skip to evening")
  books = tab.texts(css("dialog dd"))
  expect [books[6], books[0], books[1], books[3]] == promised
}

// The figures over one setting's sixteen bars.
pub fn bars(tab: BrowserTab, setting: Setting) -> List<Text> {
  tab.texts(css(".{setting.name} .bar"))
}

// The bars of a new game's uphill fares, with some hours changed.
pub fn up_fares_with(fare: Int, first: Hour, last: Hour) -> List<Text> {
  List.filled_by(hour_count, hour => if first <= hour <= last { "{fare}" } else { "30" })
}

// Whether every bar is where a new game has it.
pub fn is_as_new(tab: BrowserTab) -> Bool {
  Setting.all.all(setting => {
    bars(tab, setting) == List.filled(hour_count, "{Timetable().get(setting, 0)}")
  })
}

// How tall one of a chart's bars is, as a percentage.
pub fn percent_high(tab: BrowserTab, selector: Str) -> F64 {
  style = tab.attribute(css(selector), "style") else ""
  style.replace("height: ", "").replace("%;", "").to_float() else panic("that has no height")
}

// All that a press could change. What's `shown` includes whether Undo and Redo are on.
pub data State { shown: Text, saved: Text?, focused: List<Text> }

pub fn state(tab: BrowserTab) -> State {
  State {
    shown: tab.screen(),
    saved: tab.stored(:local, "railway"),
    focused: tab.texts(css(":focus")),
  }
}

pub fn repeat_key(tab: BrowserTab, target: Str, key: Str, times: Int) {
  for _ in 0..times { tab.press_in(target, key) }
}

// Drags across all of a setting's bars at one height in the window, some hours at each move. Gives
// the places that the bars moved to along the way, of which there should be none.
pub fn drag_level(
  tab: BrowserTab,
  pointer: Pointer,
  setting: Setting,
  value: Int,
  hours_a_move: Int = 1,
) -> List<BoundingBox> {
  lane = css(".lane.{setting.name}")
  (first, last) = (bar_top(tab, setting, 0, value), bar_top(tab, setting, hour_count - 1, value))
  var places: List<BoundingBox> = [tab.bounding_box(lane)]
  press_at(tab, pointer, first)
  for hour in hours_a_move..hour_count by hours_a_move {
    places.push(tab.bounding_box(lane))
    x = first.x + (last.x - first.x) * F64(hour) / F64(hour_count - 1)
    move_to(tab, pointer, Spot { x, y: first.y })
  }

  places.push(tab.bounding_box(lane))
  let_go(tab, pointer)
  places.push(tab.bounding_box(lane))
  places.filter(place => place != places[0])
}
