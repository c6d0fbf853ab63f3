import test_tabs { css, open_tab }

with test_tabs

test "the page opens on an arch whose line escapes" {
  tab = open_tab("/")
  expect tab.count(css(".elevation .stone")) == 15
  expect tab.count(css(".elevation .crossing")) == 16
  expect tab.count(css(".elevation .escape")) > 0
}

test "the page fits a phone, a tablet and a laptop" {
  tab = open_tab("/")
  tab.resize(each(340, 800, 1150), 800)
  expect not tab.overflows_horizontally(css("html"))
  expect not tab.overflows_horizontally(css(".figures"))
}

test "random use never breaks the page" {
  set_time_limit(120s)
  open_tab("/").run_random_steps(80)
}
