import test_tabs { BrowserTab, css, open_tab }
import ../geometry/vec { Vec }
import ../steps { figure, is_about, number, points_of }

with test_tabs

fn crossing(tab: BrowserTab, joint: Int) -> Vec {
  dot = ".elevation .crossing[data-joint='{joint}']"
  Vec(number(tab, dot, "cx"), number(tab, dot, "cy"))
}

// In degrees, going rightward. The sheet's y axis points down.
fn rise(from: Vec, to: Vec) -> F64 { ((from.y - to.y) / (to.x - from.x)).atan().to_degrees() }

test "the piece of the catenary's line that matches no ray is dashed, with a stroke at each end" {
  tab = open_tab("/")
  expect tab.count(css(".elevation :is(.dashed, .stroke)")) == 0

  tab.click("Catenary")
  expect tab.count(css(".elevation .dashed")) == 1 and tab.count(css(".elevation .stroke")) == 2
  expect points_of(tab, ".elevation .dashed") == [crossing(tab, 5), crossing(tab, 6)]
  for (joint, degrees) in [(5, 58.0), (6, -1.0)] {
    ends = points_of(tab, ".stroke[data-joint='{joint}']")
    expect is_about(rise(ends[0], ends[1]), degrees, within: 0.6)
    expect (ends[0].toward(ends[1], 0.5) - crossing(tab, joint)).length() < 0.15
  }

  expect figure(tab, "Thrust") == 14.8
}
