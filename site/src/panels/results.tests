// The expected numbers were worked out separately, from the formulas for sectors of a ring.
import test_tabs { css, open_tab }
import ../steps { figure, findings, headline, is_about, number }

with test_tabs

test "the opening line's faults are named, and marked at the same joints" {
  tab = open_tab("/")
  expect headline(tab) == "This line doesn’t fit"
  expect findings(tab)
    == "It escapes at joints 3 and 10–13. It would open a hinge at joints 3 and 12."
  expect tab.count(css(".elevation .escape")) == 5 and tab.count(css(".elevation .hinge")) == 2
  expect [3, 10, 11, 12, 13].all(joint => tab.count(css(".escape[data-joint='{joint}']")) == 1)
  expect is_about(number(tab, ".escape[data-joint='12']", "cx"), 233.2)
  expect is_about(number(tab, ".escape[data-joint='12']", "cy"), -169.5)
  expect is_about(number(tab, ".hinge[data-joint='12']", "cx"), 242.7)
}

test "the opening figures" {
  tab = open_tab("/")
  expect is_about(figure(tab, "Total weight"), 156.848, within: 0.06)
  expect figure(tab, "Thrust") == 30.4
  expect figure(tab, "Left support") == 82.0 and figure(tab, "Right support") == 74.8
  expect is_about(figure(tab, "Thickness used"), 139.04, within: 1.0)
  expect figure(tab, "Friction used") == 68.0
}

test "points that give no line give no figures but the weight" {
  tab = open_tab("/")
  tab.click("Flat")
  tab.click("Centre the points")
  expect tab.texts(css(".figures dd")) == ["106.3 kN", "–", "–", "–", "–", "–"]
}
