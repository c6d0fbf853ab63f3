import test_tabs { css, open_tab }
import ../steps { is_about, number }

test "the polygon has each weight once, and its outer rays are the abutments' forces"
    with test_tabs {
  tab = open_tab("/")
  expect tab.count(css(".forces .stone")) == 15 and tab.count(css(".ray")) == 16
  expect tab.count(css(".ray.escaping")) == 5

  // The one load is 20 kN.
  scale = number(tab, ".forces .iron", "height") / 20.0
  (x, y) = (number(tab, ".pole", "cx"), number(tab, ".pole", "cy"))
  expect is_about((number(tab, ".ray[data-joint='0']", "x2") - x) / scale, 30.4)
  expect is_about((y - number(tab, ".ray[data-joint='0']", "y2")) / scale, 82.0)
  expect is_about((y - number(tab, ".ray[data-joint='15']", "y2")) / scale, -74.8)
  expect tab.is_visible("Thrust 30.4 kN")
}
