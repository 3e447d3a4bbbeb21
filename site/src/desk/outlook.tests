// The forecast follows the bars. That it comes true is in session.tests.
import test_tabs { open_tab }
import ../helpers { outlook, repeat_key }

with test_tabs

test "paying the stone to ride down at eleven lifts the whole day's forecast" {
  tab = open_tab("/")
  expect outlook(tab) == ["$13.65", "106", "323", "37%"]
  repeat_key(tab, "Downhill fare at 11:00", "down", 8)
  expect outlook(tab) == ["$14.70", "132", "297", "45%"]
  tab.reload()
  expect outlook(tab) == ["$14.70", "132", "297", "45%"]
}
