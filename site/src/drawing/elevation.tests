// No claim says what a view draws, so this reads back a lopsided arch that's worked out by hand.
//
// Its stones weigh 17.6, 26.4 and 35.2 kN, at x = -1917, 56 and 2042, and 10 kN hangs at -1500.
// Moments about C give 40.5 kN at A, and those about B then give a thrust of 119.7 kN.
import test_tabs { BrowserTab, css }
import ../steps { figure, findings, headline, number, open_saved }
import ../study/assorted { wedge }
import ../study/pins { Pin, whole }
import ../study/study { Load, Study }

with test_tabs

fn open_wedge() -> BrowserTab {
  plan = Study {
    shape: wedge,
    stone_count: 3,
    loads: [Load { place: 250, kilonewtons: 10 }],
    pins: [Pin.on_joint(0, 3, 0), Pin.on_joint(1, 3, whole), Pin.on_joint(3, 3, 0)],
  }

  open_saved(plan)
}

// The two ends of a stone's underside, and then those of its top.
fn corners(tab: BrowserTab, stone: Int) -> List<Text> {
  selector = css(".elevation polygon:nth-child({stone + 1} of .stone)")
  points = (tab.attribute(selector, "points") else "").split(' ').list()
  [0, points.size / 2 - 1, points.size / 2, points.size - 1].map(at => "{points[at]}")
}

test "the stones and the hook are drawn where they're weighed, and the line where it's judged" {
  tab = open_wedge()
  expect corners(tab, 0) == ["-300.0,-100.0", "-100.0,-100.0", "-100.0,-150.0", "-300.0,-130.0"]
  expect corners(tab, 1) == ["-100.0,-100.0", "100.0,-100.0", "100.0,-170.0", "-100.0,-150.0"]
  expect corners(tab, 2) == ["100.0,-100.0", "300.0,-100.0", "300.0,-190.0", "100.0,-170.0"]
  expect (number(tab, "circle.iron", "cx"), number(tab, "circle.iron", "cy")) == (-150.0, -100.0)

  crossings = [0, 1, 2, 3].map(joint => ".elevation .crossing[data-joint='{joint}']")
  expect crossings.map(it => (number(tab, it, "cx"), number(tab, it, "cy")))
    == [(-300.0, -100.0), (-100.0, -150.0), (100.0, -150.7), (300.0, -100.0)]
}

test "a line that touches the faces fits, and stops fitting a millimetre further out" {
  tab = open_wedge()
  expect ["Total weight", "Thrust", "Left support", "Right support"].map(it => figure(tab, it))
    == [89.2, 119.7, 40.5, 48.7]
  expect headline(tab) == "This line fits" and figure(tab, "Thickness used") == 100.0
  expect tab.count(css(".page.accepted")) == 1
  expect tab.texts(css(".meaning")) == ["So the arch can stand, as long as its abutments hold."]

  tab.press_in("Point B", "shift+up")
  expect headline(tab) == "This line doesn’t fit" and figure(tab, "Thickness used") == 101.0
  expect findings(tab) == "It escapes at joint 1. It would open a hinge at joints 0, 1 and 3."
  expect tab.count(css(".page.accepted")) == 0
  expect tab.has_text(css(".meaning"), "Another line may still fit.")
}

test "a line that's inside every joint doesn't fit if it needs more friction than there is" {
  // The right abutment needs 48.7 / 119.7, which is 0.407.
  tab = open_wedge()
  tab.type("Friction coefficient", "41")
  expect headline(tab) == "This line fits" and figure(tab, "Friction used") == 100.0
  tab.type("Friction coefficient", "40")
  expect headline(tab) == "This line doesn’t fit" and figure(tab, "Friction used") == 102.0
  expect findings(tab) == "It slides at joint 3. It would open a hinge at joints 0, 1 and 3."
}
