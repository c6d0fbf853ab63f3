import test_tabs { BrowserTab, css, open_tab }
import ../steps {
  amount, drag, drawn_line, drawing, figure, findings, headline, is_about, open_touch_screen, point,
  pull,
}

with test_tabs

fn place_of(tab: BrowserTab, label: Str) -> Text? { tab.attribute(label, "transform") }

test "dragging the three points solves the opening puzzle, and each drag is one step to undo" {
  tab = open_tab("/")
  drag(tab, (-3.3, 0.0), (-3.4, 0.0))
  drag(tab, (3.3, 0.0), (3.6, 0.0))
  drag(tab, (0.345, 3.282), (0.35, 3.35))
  expect place_of(tab, "Point C") == "translate(360 0)"
  expect headline(tab) == "This line fits" and tab.count(css(".elevation .escape")) == 0

  for _ in 0..3 { tab.click("Undo") }
  expect tab.is_disabled("Undo") and figure(tab, "Thrust") == 30.4
  for _ in 0..3 { tab.click("Redo") }
  expect headline(tab) == "This line fits"
}

test "a click, even one that wobbles, leaves nothing to undo" {
  tab = open_tab("/")
  tab.click("Point B")
  drag(tab, (2.86, 1.65), (2.87, 1.66))
  expect tab.is_disabled("Undo")
}

test "Escape or Undo in the middle of a drag puts it back, and lets go" {
  tab = open_tab("/")
  pull(tab, (3.3, 0.0), (3.6, 0.0))
  expect place_of(tab, "Point C") == "translate(360 0)"
  tab.press(each("escape", "ctrl+z"))
  point(tab, 3.8, 0.0)
  tab.pointer_up()
  expect place_of(tab, "Point C") == "translate(330 0)" and tab.is_disabled("Undo")
}

test "a second finger is ignored, and a touch that's canceled is put back" {
  tab = open_touch_screen()
  tab.finger_down(drawing(), 330.0, 0.0)
  tab.finger_move(drawing(), 360.0, 0.0)
  tab.finger_down(drawing(), -330.0, 0.0, finger: 2)
  tab.finger_move(drawing(), -290.0, 0.0, finger: 2)
  tab.finger_up(finger: 2)
  expect place_of(tab, "Point A") == "translate(-330 0)"
  expect place_of(tab, "Point C") == "translate(360 0)"
  tab.cancel_touch()
  expect place_of(tab, "Point C") == "translate(330 0)"
}

test "dragging the outer curve out adds weight, and it can't be dragged through the inner" {
  tab = open_tab("/")
  pull(tab, (0.0, 3.87), (0.0, 4.3))
  heavier = figure(tab, "Total weight")
  expect heavier > 165.0

  point(tab, 0.0, 2.0)
  expect tab.is_visible("The curves can’t touch, fold or leave the sheet.")
  tab.pointer_up()
  expect figure(tab, "Total weight") == heavier and tab.count(css(".blocked")) == 0
}

test "a load that's dragged to the other side takes its weight there" {
  tab = open_tab("/")
  drag(tab, (-1.191, 1.8), (1.191, 1.8))
  expect is_about(figure(tab, "Left support"), 74.8)
    and is_about(figure(tab, "Right support"), 82.0)
}

test "the arrow keys move points, loads and handles" {
  tab = open_tab("/")
  tab.press_in("Point A", "up")
  expect place_of(tab, "Point A") == "translate(-331.2 0)"
  tab.press_in("Point A", "shift+down")
  expect place_of(tab, "Point A") == "translate(-331.1 0)"
  tab.press_in("Point B", "left")
  expect place_of(tab, "Point B") == "translate(-34.5 -328.2)"
  tab.press_in("Hanging load 1", "up")
  expect is_about(figure(tab, "Total weight"), 157.85)
  tab.press_in("Handle 1 of the outer curve", "left")
  expect place_of(tab, "Handle 7 of the outer curve") == "translate(389 0)"
}

test "the keys stop a load at 1 kN, and those that do nothing leave nothing to undo" {
  tab = open_tab("/")
  tab.type("Position of load 1", "On top")
  tab.type("Load 1", "2")
  for _ in 0..3 { tab.press_in("Load 1 on top", "down") }
  expect tab.value("Load 1") == "1" and figure(tab, "Total weight") == 137.9
  tab.click("Undo")
  expect tab.value("Load 1") == "2"
}

test "the keys stop a load at 150 kN, and those that do nothing leave nothing to undo" {
  tab = open_tab("/")
  tab.type("Load 1", "149")
  for _ in 0..3 { tab.press_in("Hanging load 1", "up") }
  expect tab.value("Load 1") == "150"
  tab.click("Undo")
  expect tab.value("Load 1") == "149"
}

test "a point that's moved outside turns red, and the line still goes through it" {
  tab = open_tab("/")
  expect tab.count(css(".pin.outside")) == 0
  drag(tab, (3.3, 0.0), (3.9, 0.0))
  expect tab.texts(css(".pin.outside")) == ["C"]
  expect tab.count(css(".overshoot[points='360.0,0.0 390.0,0.0']")) == 1

  line = drawn_line(tab).map(it => (it.x, it.y))
  expect line.first() == (-330.0, 0.0) and line.has((34.5, -328.2)) and line.last() == (390.0, 0.0)
}

test "an arrow key that would close the ring up says why it did nothing" {
  tab = open_tab("/")
  tab.type("Thickness", "10")
  for _ in 0..3 { tab.press_in("Handle 4 of the outer curve", "down") }
  expect tab.is_visible("The curves can’t touch, fold or leave the sheet.")
  tab.click("Undo")
  expect tab.count(css(".blocked")) == 0
}

test "a finger that's resting on a point doesn't take back what another does on a slider" {
  tab = open_touch_screen()
  tab.finger_down(drawing(), 330.0, 0.0)
  tab.finger_move(drawing(), 360.0, 0.0)
  tab.finger_down("Number of stones", 80.0, 8.0, finger: 2)
  tab.finger_move("Number of stones", 200.0, 8.0, finger: 2)
  tab.finger_move(drawing(), 359.0, 0.0)
  tab.finger_up(finger: 2)
  tab.finger_up()
  expect tab.count(css(".elevation .stone")) > 30
}

// Each slider's thumb starts this far along it.
const thumbs: List<(Text, F64)> = [
  ("Thickness", 0.458),
  ("Number of stones", 0.33),
  ("Friction coefficient", 0.57),
  ("Load 1", 0.16),
]

// The first finger drags the outer curve's crown, and the second a slider. Either may start.
test "when two fingers work at once, neither takes back what the other has done" {
  set_time_limit(120s)
  (slider, thumb) = thumbs[each(0..4)]
  tab = open_touch_screen()
  width = tab.bounding_box(slider).width
  if each(true, false) {
    tab.finger_down(drawing(), 0.0, -387.0)
    tab.finger_move(drawing(), 0.0, -400.0)
    tab.finger_down(slider, width * thumb, 8.0, finger: 2)
    tab.finger_move(slider, width * 0.7, 8.0, finger: 2)
    slid = tab.value(slider)
    tab.finger_move(drawing(), 0.0, -401.0)
    if each(true, false) { tab.finger_up() } else { tab.cancel_touch() }
    expect tab.value(slider) == slid
  } else {
    tab.finger_down(slider, width * thumb, 8.0, finger: 2)
    tab.finger_move(slider, width * (thumb + 0.03), 8.0, finger: 2)
    tab.finger_down(drawing(), 0.0, -387.0)
    tab.finger_move(drawing(), 0.0, -430.0)
    tab.finger_move(slider, width * (thumb + 0.15), 8.0, finger: 2)

    // The crown's handle was at -387, and no slide of that length raises it this far.
    place = place_of(tab, "Handle 4 of the outer curve") else ""
    expect amount(place.replace("translate(0 ", "").replace(")", "")) < -415.0
  }
}

test "the surface is moved by a drag, which is one step to undo, and by the keys" {
  tab = open_tab("/")
  tab.click("Fill over the arch")
  pull(tab, (-2.0, 3.9), (-2.0, 5.0))
  expect tab.is_visible("1.40 m")
  point(tab, -2.0, 1.8)
  tab.pointer_up()
  expect tab.is_visible("−1.80 m") and place_of(tab, "Surface of the fill") == "translate(440 -180)"

  tab.click("Undo")
  expect tab.is_visible("0.30 m")
  for key in ["up", "up", "shift+down"] { tab.press_in("Surface of the fill", key) }
  expect tab.value("Depth at the crown") == "35"
}

test "a finger on the surface lets go when another switches the fill off" {
  tab = open_touch_screen()
  tab.click("Fill over the arch")
  tab.finger_down(drawing(), 440.0, -390.0)
  tab.finger_move(drawing(), 440.0, -420.0)
  tab.press_in("Fill over the arch", "space")
  tab.finger_move(drawing(), 440.0, -480.0)
  tab.finger_up()
  expect figure(tab, "Total weight") == 156.9
  tab.click("Fill over the arch")
  expect tab.is_visible("0.60 m")
}
