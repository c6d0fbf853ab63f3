import test_tabs { BrowserTab, css, open_tab }
import ../steps { drawing, is_in_view, open_saved, point, points_of, pull }
import ../study/assorted { massive, wedge }
import ../study/study { Fill, Load, Study }

with test_tabs

fn corners(tab: BrowserTab, selector: Str) -> List<(F64, F64)> {
  points_of(tab, selector).map(it => (it.x, it.y))
}

test "each stone's share is drawn where it's weighed, up to the surface" {
  fill = Fill { is_on: true, depth_centimetres: -30, kilonewtons_per_cubic_metre: 10 }
  tab = open_saved(Study { shape: wedge, stone_count: 3, fill })
  expect corners(tab, ".surface") == [(0.0, -160.0), (-300.0, -160.0)]
  expect tab.count(css(".share")) == 2

  first = corners(tab, ".share[data-stone='0'] polygon")
  expect first[0] == (-300.0, -130.0)
  expect first[first.size - 3..] == [(-100.0, -150.0), (-100.0, -160.0), (-300.0, -160.0)]
  second = corners(tab, ".share[data-stone='1'] polygon")
  expect second[0] == (-100.0, -150.0)
    and second[second.size - 2..] == [(0.0, -160.0), (-100.0, -160.0)]
}

test "there's a share for each stone that carries fill, and a low surface is in two parts" {
  tab = open_tab("/")
  expect tab.count(css(".share, .surface")) == 0
  tab.click("Fill over the arch")
  expect tab.count(css(".share")) == 15
  expect corners(tab, ".surface") == [(360.0, -390.0), (-360.0, -390.0)]

  tab.type("Depth at the crown", "-180")
  expect tab.count(css(".surface")) == 2 and tab.count(css(".share")) == 6
  expect [0, 1, 2, 12, 13, 14].all(it => tab.count(css(".share[data-stone='{it}']")) == 1)
}

test "the sheet makes room for the deepest fill, so a change of depth never moves the arch" {
  tab = open_tab("/")
  tab.click("Pointed")
  expect tab.attribute(drawing(), "viewBox") == "-460 -510 920 620"
  tab.click("Fill over the arch")
  expect tab.attribute(drawing(), "viewBox") == "-460 -650 920 760"
  tab.type("Depth at the crown", "150")
  expect tab.attribute(drawing(), "viewBox") == "-460 -650 920 760" and is_in_view(tab, ".surface")
}

test "on a taller sheet a handle still follows the pointer, and the surface stays in view" {
  tab = open_tab("/")
  tab.click("Fill over the arch")
  tab.type("Depth at the crown", "150")
  pull(tab, (0.0, 3.87), (0.0, 3.97))
  expect tab.attribute(drawing(), "viewBox") == "-460 -550 920 660"
  expect tab.attribute("Handle 4 of the outer curve", "transform") == "translate(0 -397)"

  point(tab, 0.0, 4.87)
  expect tab.attribute("Handle 4 of the outer curve", "transform") == "translate(0 -487)"
  expect is_in_view(tab, ".surface")
  tab.pointer_up()
  expect is_in_view(tab, ".surface")
}

test "the heaviest loads on the highest and widest fill are in view" {
  loads = [0, 500, 1000].map(place => Load { place, kilonewtons: 150, mounting: :on_top })
  fill = Fill { is_on: each(true, false), depth_centimetres: 150 }
  tab = open_saved(Study { shape: massive, fill, loads })
  tab.resize(390, 800)
  expect tab.count(css(".post")) == 3 and is_in_view(tab, ".weight, .post, .surface, .level-knob")
}
