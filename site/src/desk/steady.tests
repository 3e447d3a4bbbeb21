// The bars stay where they are while they're drawn on, and a sum stays on one line.
import json
import random
import test_tabs { BrowserTab, css, wait }
import ../helpers {
  Pointer, Screen, bar_top, bars, drag_level, move_to, open_game, outlook, press_at, scroll_to,
}
import ../rules/charter { Goal }
import ../rules/samples { all_day }
import ../rules/timetable { Setting, Timetable }
import ../rules/works { Work }

with test_tabs

test "a level drag into a loss sets every hour alike, in a window 980 px wide" {
  set_time_limit(120s)
  tab = open_game(screen: Screen(:mouse, 980, 800))
  tab.click("Book the boiler")
  moves = drag_level(tab, :mouse, :down_fare, -10)
  expect bars(tab, :down_fare) == List.filled(16, "−10") and moves == []
  expect outlook(tab) == ["−$2.00", "308", "121", "71%"]
}

test "the bars never move on the way to a loss of $150.55, which is on one line" {
  set_time_limit(120s)
  (pointer, width, height) = each((Pointer.mouse, 961, 800), (Pointer.finger, 1024, 768))
  tab = open_game(`{"booked": ["piano", "boiler", "bell"]}`, screen: Screen(pointer, width, height))
  scroll_to(tab, css(".trips"), F64(height) - 90.0)
  expect drag_level(tab, pointer, :down_fare, -25, hours_a_move: 3) == []
  expect drag_level(tab, pointer, :up_fare, -25, hours_a_move: 3) == []
  expect drag_level(tab, pointer, :trips, 6, hours_a_move: 3) == []
  expect outlook(tab)[..2] == ["−$150.55", "357"]
  figures = tab.bounding_boxes(css(".outlook dd"))
  expect figures[0].height == figures[1].height
    and not tab.overflows_horizontally(css(".outlook dd"))
  expect figures[0].x + figures[0].width + 8.0 <= figures[1].x
}

// The narrowest and widest window of each layout, and some at random in between.
fn widths(seed: Int) -> List<Int> {
  var dice = random.new(seed)
  [320, 340, 360, 560, 561, 960, 961] + List.filled_by(5, i => 320 + i * 170 + dice.below(170))
}

// Between them these give large losses and profits, goals that are met and missed, and no cars.
const timetables: List<Timetable> = [
  all_day(15, 30, 3),
  all_day(-25, -25, 6),
  all_day(-25, 70, 2),
  all_day(70, 70, 0),
]

// The save of a thriving railway that has met the goals before `next`.
fn thriving(next: Goal, timetable: Timetable) -> Text {
  json.fill(
    `
      {
        "day_number": 30, "water": 900, "run": 2, "booked": ["piano", "boiler", "bell"],
        "built": ?, "goals_met": ?, "habits": {"strengths": ?}, "timetable": ?
      }
      `,
    Work.all,
    Goal.all[..Int(next)],
    List.filled(192, 100),
    timetable,
  )
}

fn has_sums_on_one_line(tab: BrowserTab) -> Bool {
  figures = tab.bounding_boxes(css(".outlook dd"))
  figures.all(figure => figure.height < 30.0 and figure.y == figures[0].y)
    and not tab.overflows_horizontally(css(".outlook, .outlook :is(dl, dd)"))
}

test "no timetable moves the bars or breaks a sum, at any width and whichever goal is next" {
  set_time_limit(120s)
  next = each(Goal.all)
  tab = open_game(screen: Screen(Pointer.all[Int(next) % 2], 320, 800))
  var places = Map<Int, F64>()
  for timetable in timetables {
    tab.store(:local, "railway", thriving(next, timetable))
    for width in widths(Int(next)) {
      tab.resize(width, 800)
      y = tab.bounding_box(css(".down_fare")).y
      expect (width, y) == (width, places.get_or_insert(width, y))
      expect has_sums_on_one_line(tab)
    }
  }
}

test "the day's going by doesn't move the bars, even as the till gains a digit" {
  set_time_limit(120s)
  pointer = each(Pointer.all)
  tab = open_game(`{"day_number": 2, "cash": 99990}`, screen: Screen(pointer, 320, 800))
  tab.set_frame_rate(4)

  // About here the top bar goes from two rows to one.
  near_a_wrap = List.filled_by(30, i => 700 + i * 5) + List.filled_by(36, i => 1000 + i * 5)
  var places = Map<Int, F64>()
  for minutes in [1, 30] {
    tab.press("p")
    wait(250ms * minutes)
    tab.press("p")
    for width in widths(0) + near_a_wrap {
      tab.resize(width, 800)
      y = tab.bounding_box(css(".down_fare")).y
      expect (width, y) == (width, places.get_or_insert(width, y))
    }
  }

  expect tab.texts(css(".cash")) == ["$1,000.80"]
}

test "a level drag is level and moves nothing, however far the page is scrolled" {
  set_time_limit(120s)
  (pointer, width, height) = each((Pointer.mouse, 1280, 700), (Pointer.finger, 412, 900))

  // The last of these is as far as the page goes, so it would scroll back if it got any shorter.
  (setting, y) = each((Setting.down_fare, F64(height) - 50.0), (Setting.trips, -999.0))
  tab = open_game(screen: Screen(pointer, width, height))
  tab.click("Look at 17:00")
  scroll_to(tab, css(".lane.{setting.name}"), y)
  expect drag_level(tab, pointer, setting, 0, hours_a_move: 3) == []
  expect bars(tab, setting) == List.filled(16, "0")
}

test "the notice of an unreadable save doesn't move the bars as it goes" {
  set_time_limit(120s)
  tab = open_game("nonsense", screen: Screen(:mouse, 1280, 800))
  expect tab.is_visible(css(".unreadable"))
  expect drag_level(tab, :mouse, :up_fare, 45, hours_a_move: 3) == []
  expect bars(tab, :up_fare) == List.filled(16, "45") and not tab.is_visible(css(".unreadable"))
}

test "a level drag is level even if something else scrolls the page" {
  tab = open_game(screen: Screen(:mouse, 1280, 600))
  (first, last) = (bar_top(tab, :up_fare, 0, 45), bar_top(tab, :up_fare, 15, 45))
  press_at(tab, :mouse, first)
  scroll_to(tab, css(".up_fare"), first.y - 20.0)
  move_to(tab, :mouse, last)
  expect bar_top(tab, :up_fare, 15, 45) != last and bars(tab, :up_fare) == List.filled(16, "45")
}

test "advice that gains a line beside the bars doesn't scroll them" {
  set_time_limit(120s)
  tab = open_game(`{"day_number": 2}`, screen: Screen(:mouse, 1130, 400))
  scroll_to(tab, css(".operator"), each(-10.0, 10.0, 30.0))
  var heights = List<F64>()
  for trips in [0, 3] {
    expect drag_level(tab, :mouse, :trips, trips, hours_a_move: 15) == []
    heights.push(tab.bounding_box(css(".operator")).height)
  }

  expect heights[0] != heights[1]
}
