import test_tabs { css, open_tab }
import ./steps { figure, findings, headline }

with test_tabs

test "the page opens on an arch whose line escapes" {
  tab = open_tab("/")
  expect tab.count(css(".elevation .stone")) == 15
  expect tab.count(css(".elevation .crossing")) == 16
  expect tab.count(css(".elevation .escape")) > 0
}

test "the example in README.md runs as it's shown" {
  tab = open_tab("/")
  expect headline(tab) == "This line doesn’t fit"
  expect findings(tab).starts_with("It escapes at joints 3 and 10–13.")

  tab.click("Find the safest line")
  expect headline(tab) == "This line fits"
  expect (figure(tab, "Total weight"), figure(tab, "Thrust")) == (156.9, 33.9)

  tab.click("Greatest load for load 1")
  expect tab.is_visible(
    "The arch can carry load 1 at 38 kN, which is the greatest weight for which a line was found."
  )
  expect figure(tab, "Total weight") == 174.9

  for _ in 0..2 { tab.click("Undo") }
  expect headline(tab) == "This line doesn’t fit" and tab.is_disabled("Undo")
}

test "the page fits a phone, a tablet and a laptop" {
  tab = open_tab("/")
  tab.resize(each(340, 800, 1150), 800)
  expect not tab.overflows_horizontally(css("html"))
  expect not tab.overflows_horizontally(css(".figures"))
}

test "random use never breaks the page" {
  set_time_limit(120s)
  open_tab("/").run_random_steps(80)
}
