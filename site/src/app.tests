import test_tabs { css, open_tab }

with test_tabs

test "the page opens on the hillside" {
  tab = open_tab("/")
  expect tab.texts(css("h1")) == ["Downhill Pays for Uphill"]
  expect tab.count(css("svg.scene")) == 1
}
