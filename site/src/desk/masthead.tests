import random
import test_tabs { BrowserTab, css, wait }
import ../helpers { Pointer, Screen, open_game, scrolls_sideways }

with test_tabs

test "on a phone 360 px wide, How to play is on the screen and opens the handbook" {
  tab = open_game(screen: Screen(:finger, 360, 740))
  button = tab.bounding_box("How to play")
  expect button.x + button.width <= 360.0 and not scrolls_sideways(tab)
  tab.tap("How to play")
  expect tab.is_visible("New railway")
}

// Each part of the top bar is wholly on the screen, clear of the others, and holds its own words.
fn expect_to_fit(tab: BrowserTab, pointer: Pointer, width: Int) {
  tab.resize(width, 740)
  expect (width, scrolls_sideways(tab)) == (width, false)
  parts = css("h1, .almanac > *, .controls button")
  expect (width, tab.overflows_horizontally(parts)) == (width, false)
  boxes = tab.bounding_boxes(parts)
  for index, box in boxes {
    expect 0.0 <= box.x and box.x + box.width <= F64(width) and 0.0 <= box.y
    expect not boxes[..index].any(other => other.overlaps(box))
  }

  buttons = tab.bounding_boxes(css(".controls button"))
  expect buttons.size == 6
  if pointer == :finger and width <= 560 {
    expect buttons.all(button => button.width >= 44.0 and button.height >= 44.0)
  }
}

test "from 320 px up the whole top bar fits, in the morning, with the line open and when paused" {
  set_time_limit(120s)
  saves = [
    `{}`,
    `{"day_number": 120, "cash": 123456}`,
    `{"day_number": 1000000, "cash": -123456789}`,
  ]
  (pointer, save) = (each(Pointer.all), each(0..saves.size))
  var dice = random.new(save)
  tab = open_game(saves[save], screen: Screen(pointer, 320, 740))
  tab.set_frame_rate(4)
  for label in ["Open the line", "Pause", "Resume"] {
    expect tab.texts(css(".play")) == [label]
    for width in [320, 360, 375, 390, 400, 561, 961, 320 + dice.below(240), 560 + dice.below(700)] {
      expect_to_fit(tab, pointer, width)
    }

    tab.press("p")
    wait(1s)
  }

  tab.resize(320, 740)
  tab.tap("How to play")
  expect tab.is_visible("New railway")
}
