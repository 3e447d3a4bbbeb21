// The bars stay where they are while they're drawn on, and a sum stays on one line.
import test_tabs { BrowserTab, css }
import ../helpers { Pointer, bars, drag_level, open_on, outlook, scroll_to }

with test_tabs

test "a level drag into a loss sets every hour alike, in a window 980 px wide" {
  set_time_limit(120s)
  tab = open_on(:mouse, 980, 800)
  tab.click("Book the boiler")
  moves = drag_level(tab, :mouse, :down_fare, -10)
  expect bars(tab, "down_fare") == List.filled(16, "−10") and moves == []
  expect outlook(tab) == ["−$2.00", "308", "121", "71%"]
}

test "the bars never move on the way to a loss of $150.55, which is on one line" {
  set_time_limit(120s)
  (pointer, width, height) = each((Pointer.mouse, 961, 800), (Pointer.finger, 1024, 768))
  tab = open_on(pointer, width, height, `{"booked": ["piano", "boiler", "bell"]}`)
  scroll_to(tab, css(".trips"), F64(height) - 90.0)
  expect drag_level(tab, pointer, :down_fare, -25, hours_a_move: 3) == []
  expect drag_level(tab, pointer, :up_fare, -25, hours_a_move: 3) == []
  expect drag_level(tab, pointer, :trips, 6, hours_a_move: 3) == []
  expect outlook(tab)[..2] == ["−$150.55", "357"]
  figures = tab.bounding_boxes(css(".outlook dd"))
  expect figures[0].height == figures[1].height
    and not tab.overflows_horizontally(css(".outlook dd"))
  expect figures[0].x + figures[0].width + 8.0 <= figures[1].x
}
