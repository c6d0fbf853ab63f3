import test_tabs { css, open_tab }

with test_tabs

test "the page opens on an arch whose line escapes" {
  tab = open_tab("/")
  expect tab.count(css(".elevation .stone")) == 15
  expect tab.count(css(".elevation .crossing")) == 16
  expect tab.count(css(".elevation .escape")) > 0
}
