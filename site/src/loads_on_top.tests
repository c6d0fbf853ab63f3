// Loads on top, as they're set, moved and read on the page.
import test_tabs { BrowserTab, css, open_tab }
import ./steps {
  are_about, copied_link, drag, figure, headline, is_about, is_in_view, main_forces, number,
  points_of, stacked, weight_so_far,
}

with test_tabs

fn open_with_load_on_top() -> BrowserTab {
  tab = open_tab("/")
  tab.type("Position of load 1", "On top")
  tab
}

const on_the_bare_ring = [156.9, 29.8, 82.8, 74.1]

fn foot(tab: BrowserTab) -> (F64, F64) {
  (number(tab, "circle.iron", "cx"), number(tab, "circle.iron", "cy"))
}

// What the table adds from one joint to the next.
fn carried(tab: BrowserTab, stone: Int) -> F64 {
  weight_so_far(tab, stone + 1) - weight_so_far(tab, stone)
}

test "with no fill, a load on top stands on one stone, and Undo hangs it again" {
  tab = open_with_load_on_top()
  expect foot(tab) == (-143.0, -330.4) and tab.count(css(".spread, .chain")) == 0
  expect are_about([4, 5, 6].map(stone => carried(tab, stone)), [9.1, 29.1, 9.1])
  expect main_forces(tab) == on_the_bare_ring and tab.is_visible("Doesn’t spread")

  tab.click("Undo")
  expect tab.value("Position of load 1") == "hung" and figure(tab, "Thrust") == 30.4
  expect tab.count(css(".chain")) == 1 and not tab.is_visible("Doesn’t spread")
}

test "on a metre of fill, a load on top spreads over three stones, in a reload and a link too" {
  set_time_limit(120s)
  tab = open_with_load_on_top()
  tab.click("Fill over the arch")
  tab.type("Depth at the crown", "100")
  expect tab.is_visible("Spreads over 1.30 m") and foot(tab) == (-143.0, -460.0)
  expect are_about(stacked(tab, "iron"), [4.3, 10.6, 5.1])
  expect main_forces(tab) == [386.6, 66.7, 197.6, 189.0]

  expect tab.count(css(".spread")) == 3
  floor = [4, 5, 6].flat_map(it => points_of(tab, ".spread[data-stone='{it}'] polyline"))
  expect is_about(floor[0].x, -207.8) and is_about(floor[floor.size - 1].x, -78.2)

  friend = open_tab(copied_link(tab), browser: "friend")
  tab.reload()
  for other in [tab, friend] {
    expect main_forces(other) == [386.6, 66.7, 197.6, 189.0]
    expect other.value("Position of load 1") == "on_top" and other.is_visible("1.00 m")
  }

  tab.click("Fill over the arch")
  expect main_forces(tab) == on_the_bare_ring
  tab.click("Fill over the arch")
  expect tab.is_visible("1.00 m")
}

test "at the far left end, a load on top can't spread, and the first stone takes it all" {
  tab = open_with_load_on_top()
  tab.click("Fill over the arch")
  if each(true, false) {
    drag(tab, (-1.43, 4.65), (-4.0, 4.65))
  } else {
    for _ in 0..19 { tab.press_in("Load 1 on top", "left") }
  }

  expect foot(tab) == (-360.0, -390.0) and are_about(stacked(tab, "iron"), [20.0])
  expect weight_so_far(tab, 1) == 34.0
  expect ["Total weight", "Left support", "Right support"].map(it => figure(tab, it))
    == [295.9, 158.9, 137.0]
}

test "a load stays on top when the one before it is removed" {
  tab = open_tab("/")
  tab.click("Hang a load")
  tab.type("Position of load 2", "On top")
  tab.click("Fill over the arch")
  tab.click("Remove load 1")
  expect tab.value("Position of load 1") == "on_top" and tab.is_visible("Spreads over 1.13 m")
  expect headline(tab) == "This line fits" and main_forces(tab) == [285.9, 42.8, 139.5, 146.4]
}

test "the search follows a load that's put on top" {
  tab = open_tab("/")
  tab.click("Search again at every change")
  hung = figure(tab, "Thrust")
  tab.type("Position of load 1", "On top")
  expect tab.is_visible("This is the safest line found.") and figure(tab, "Thrust") != hung
}

test "on the deepest fill, the surface and the load are in view and can be dragged" {
  set_time_limit(120s)
  tab = open_with_load_on_top()
  tab.resize(each(1280, 390), 800)
  tab.click("Pointed")
  tab.click("Fill over the arch")
  tab.type("Depth at the crown", "150")
  tab.type("Load 1", each("20", "150"))
  expect is_in_view(tab, ".surface, .spread, .movable")

  (x, y) = foot(tab)
  drag(tab, (x / 100.0, 6.55), (1.0, 6.55))
  expect is_about(foot(tab).0, 100.0, within: 0.6) and foot(tab).1 == y
  expect is_in_view(tab, ".surface, .spread, .movable")

  drag(tab, (each(-2.0, 4.4), 5.8), (-2.0, 5.3))
  expect tab.is_visible("1.00 m")
}
