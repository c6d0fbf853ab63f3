import test_tabs { BrowserTab, css, open_tab }
import ../geometry/vec { Vec }
import ../steps { figure, is_about, number, open_saved, points_of }
import ../study/assorted { random_study }
import ./gaps { gap_between, widest_slip_stroke }

with test_tabs

fn crossing(tab: BrowserTab, joint: Int) -> Vec {
  dot = ".elevation .crossing[data-joint='{joint}']"
  Vec(number(tab, dot, "cx"), number(tab, dot, "cy"))
}

// In degrees, going rightward. The sheet's y axis points down.
fn rise(from: Vec, to: Vec) -> F64 { ((from.y - to.y) / (to.x - from.x)).atan().to_degrees() }

test "the piece of the catenary's line that matches no ray is dashed, with a stroke at each end" {
  tab = open_tab("/")
  expect tab.count(css(".elevation :is(.dashed, .stroke)")) == 0

  tab.click("Catenary")
  expect tab.count(css(".elevation .dashed")) == 1 and tab.count(css(".elevation .stroke")) == 2
  expect points_of(tab, ".elevation .dashed") == [crossing(tab, 5), crossing(tab, 6)]
  for (joint, degrees) in [(5, 58.0), (6, -1.0)] {
    ends = points_of(tab, ".stroke[data-joint='{joint}']")
    expect is_about(rise(ends[0], ends[1]), degrees, within: 0.6)
    expect (ends[0].toward(ends[1], 0.5) - crossing(tab, joint)).length() < 0.15
  }

  expect figure(tab, "Thrust") == 14.8
}

fn ray(tab: BrowserTab, joint: Int) -> Vec {
  line = ".ray[data-joint='{joint}']"
  Vec(number(tab, line, "x2"), number(tab, line, "y2"))
    - Vec(number(tab, line, "x1"), number(tab, line, "y1"))
}

fn degrees_from_parallel(one: Vec, other: Vec) -> F64 {
  degrees = one.angle_to(other).abs().to_degrees()
  min(degrees, 180.0 - degrees)
}

// The sheet rounds each end of a piece to a tenth of a unit, which can turn it by this much.
fn doubt(along: Vec) -> F64 { min(0.142 / along.length(), 1.0).asin().to_degrees() }

// Reading a whole line back is slow, so study/pieces.tests has the many rings.
test "a drawn piece is solid just when it's within 3° of a drawn ray of its stone" {
  set_time_limit(120s)
  tab = open_saved(random_study(each(1, 2, 3)))
  if each(false, true) { tab.click("Find the safest line") }

  rays = List.filled_by(tab.count(css(".ray")), joint => ray(tab, joint))
  crossings = List.filled_by(rays.size, joint => crossing(tab, joint))
  var stone = 0, stroked = Set<Int>()
  for part in 1..=tab.count(css(".elevation .thrust")) {
    selector = ".elevation :nth-child({part} of .thrust)"
    (points, is_solid) = (points_of(tab, selector), tab.count(css("{selector}.dashed")) == 0)
    for at in 1..points.size {
      along = points[at] - points[at - 1]
      if along.length() == 0.0 { continue }

      off = min(
        degrees_from_parallel(along, rays[stone]),
        degrees_from_parallel(along, rays[stone + 1]),
      )
      if is_solid {
        expect off <= 3.0 + doubt(along)
      } else {
        expect off > 3.0 - doubt(along)
        stroked.add(stone)
        stroked.add(stone + 1)
      }

      if points[at] == crossings[stone + 1] { stone += 1 }
    }
  }

  expect stone == rays.size - 1
  expect tab.count(css(".elevation .stroke")) == stroked.size
  for joint in stroked {
    ends = points_of(tab, ".stroke[data-joint='{joint}']")
    expect degrees_from_parallel(ends[1] - ends[0], rays[joint]) <= doubt(ends[1] - ends[0])
    expect (ends[0].toward(ends[1], 0.5) - crossings[joint]).length() < 0.15
  }
}

test "the horseshoe's line is dashed up both haunches, and solid elsewhere" {
  tab = open_tab("/")
  tab.click("Remove load 1")
  tab.click("Horseshoe")
  expect tab.count(css(".elevation .dashed")) == 8 and tab.count(css(".elevation .stroke")) == 10
  for at, joint in [1, 2, 3, 4, 10, 11, 12, 13] {
    expect points_of(tab, ".elevation :nth-child({at + 1} of .dashed)")
      == [crossing(tab, joint), crossing(tab, joint + 1)]
  }
}

test "with 41 stones, each sliding joint is marked, and no two marks overlap" {
  tab = open_tab("/")
  tab.click("Remove load 1")
  tab.type("Number of stones", "41")
  tab.type("Friction coefficient", "20")
  sliding = [0, 1, 2, 12, 13, 14, 15, 16, 25, 26, 27, 28, 29, 39, 40, 41]
  expect tab.count(css(".elevation .slip")) == sliding.size

  marks = sliding.map(joint => {
    [1, 2, 3].map(part => points_of(tab, ".slip[data-joint='{joint}'] > :nth-child({part})"))
  })

  for at in 1..marks.size {
    expect gap_between(marks[at - 1], marks[at]) > widest_slip_stroke
  }
}
