import test_tabs { BrowserTab, css, open_tab }
import ../steps { amount, is_about, point }

with test_tabs

test "the table has the working for each joint" {
  tab = open_tab("/")
  expect tab.texts(css("tr[data-joint='0'] td"))
    == ["0", "0.0 kN", "87.5 kN", "300 mm", "62%", "inside"]

  // Six stones of 9.12 kN and the 20 kN load lie to the left of joint 6.
  // The true circle gives 74.74 kN and 76.6 mm, and the page's is set out to whole millimetres.
  cells = tab.texts(css("tr[data-joint='6'] td"))
  expect is_about(amount(cells[1]), 74.74, within: 0.1)
    and is_about(amount(cells[3]), 76.6, within: 1.0)
  expect [cells[2], cells[4], cells[5]] == ["31.3 kN", "14%", "inside"]

  expect tab.texts(css("tr[data-joint='3'] td"))[3..]
    == ["5 mm outside", "21%", "escapes, inner hinge"]
}

test "pointing at a joint picks out its ray and its row" {
  tab = open_tab("/")
  point(tab, -1.05, 3.2)
  expect tab.is_visible("Joint 6: 31.3 kN, inside")
  expect tab.attribute(css(".ray.inspected"), "data-joint") == "6"
  expect tab.attribute(css("tr.inspected"), "data-joint") == "6"
  point(tab, 0.0, 0.5)
  expect tab.count(css(".inspected")) == 0
}

test "a joint that's cut away while it's being looked at is let go" {
  tab = open_tab("/")
  point(tab, 3.4, 0.7)
  expect tab.count(css(".readout")) == 1
  tab.press_in("Number of stones", "home")
  expect tab.count(css(".readout")) == 0 and tab.count(css(".elevation .stone")) == 3
}

test "pointing at a row draws its force on the arch" {
  tab = open_tab("/")
  tab.hover(css("tr[data-joint='0']"))

  // The arrow is 130 units long, and points along (30.4, 82.0) through A.
  arrow = tab.attribute(css(".force-arrow"), "points") else ""
  expect arrow.starts_with("-352.6,61.0 -307.4,-61.0 ")
}

test "a joint's force and its ray can be picked out with the keys alone" {
  tab = open_tab("/")
  for _ in 0..6 { tab.press_in("Pick out a joint", "right") }
  expect tab.is_visible("Joint 6: 31.3 kN, inside")
  expect tab.attribute(css(".ray.inspected"), "data-joint") == "6"
}

fn picked_out(tab: BrowserTab) -> List<Text?> {
  [
    tab.texts(css(".readout")).first(),
    tab.attribute(css(".force-arrow"), "points"),
    tab.attribute(css(".ray.inspected"), "data-joint"),
    tab.attribute(css("tr.inspected"), "data-joint"),
  ]
}

test "at every joint, the keys show all that the pointer does, and change nothing" {
  set_time_limit(120s)
  (keys, pointer) = (open_tab("/"), open_tab("/", browser: "mouse"))
  keys.focus("Pick out a joint")
  for joint in 0..=15 {
    pointer.hover(css("tr[data-joint='{joint}']"))
    expect picked_out(keys) == picked_out(pointer)
    keys.press("right")
  }

  keys.press("tab")
  expect keys.count(css(".inspected")) == 0 and keys.is_disabled("Undo")
}

test "a joint that's tapped in the drawing stays picked out when the slider loses the focus" {
  tab = open_tab("/")
  tab.focus("Pick out a joint")
  point(tab, -1.05, 3.2)
  tab.pointer_down()
  tab.pointer_up()
  expect tab.is_visible("Joint 6: 31.3 kN, inside")
}

// The cells of a row that show whole, without scrolling sideways.
fn cells_in_sight(tab: BrowserTab, joint: Int) -> List<Text> {
  (cells, panel) = ("tr[data-joint='{joint}'] td", tab.bounding_box(css(".joints")))
  var shown = List<Text>()
  for at, text in tab.texts(css(cells)) {
    cell = css("{cells}:nth-child({at + 1})")
    box = tab.bounding_box(cell)

    // The panel has a border of 1 pixel, and 14 of padding.
    is_in_panel = panel.x + 14.0 <= box.x and box.x + box.width <= panel.x + panel.width - 14.0
    if is_in_panel and not tab.overflows_horizontally(cell) { shown.push(text) }
  }

  shown
}

test "on a phone, a joint's clearance, friction and state show beside its number" {
  tab = open_tab("/")
  tab.resize(390, 800)
  tab.click("Remove load 1")
  tab.type("Number of stones", "41")
  tab.type("Friction coefficient", "20")
  expect cells_in_sight(tab, 0) == ["0", "300 mm", "181%", "inside, slides"]

  tab.scroll_by(css(".joints .pin-first"), 400.0, 0.0)
  cells = cells_in_sight(tab, 0)
  expect cells[0] == "0" and cells[cells.size - 2..] == ["0.0 kN", "72.8 kN"]

  tab.resize(1400, 800)
  expect cells_in_sight(tab, 0) == ["0", "0.0 kN", "72.8 kN", "300 mm", "181%", "inside, slides"]
}

test "on a phone, every row shows its first four cells whole, however long their words are" {
  set_time_limit(120s)
  tab = open_tab("/")
  tab.resize(390, 800)
  (shape, friction) = each(("Semicircle", "5"), ("Catenary", "5"), ("Horseshoe", "60"))
  tab.click(shape)
  tab.type("Friction coefficient", friction)
  if shape == "Horseshoe" { tab.type("Load 1", "150") }

  expect tab.texts(css(".joints th"))[..4] == ["Joint", "From a face", "Friction used", "State"]
  for heading in tab.texts(css(".joints th")) {
    expect not tab.overflows_horizontally(css(".joints th span:not(:has(*))", text: heading))
  }

  for joint in 0..=15 {
    expect cells_in_sight(tab, joint) == tab.texts(css("tr[data-joint='{joint}'] td"))[..4]
  }
}
