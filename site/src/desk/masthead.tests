import test_tabs { BrowserTab, css, wait }
import ../helpers { Pointer, open_on }

with test_tabs

fn scrolls_sideways(tab: BrowserTab) -> Bool { tab.overflows_horizontally(css("html")) }

test "on a phone 360 px wide, How to play is on the screen and opens the handbook" {
  tab = open_on(:finger, 360, 740)
  button = tab.bounding_box("How to play")
  expect button.x + button.width <= 360.0 and not scrolls_sideways(tab)
  tab.tap("How to play")
  expect tab.is_visible("New railway")
}
