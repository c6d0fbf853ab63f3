// Runs of changes to the thickness.
import random { Rng }
import test_tabs { BrowserTab, open_tab }
import ./geometry/vec { Vec }
import ./steps { copied_link, figure, headline, points_of }
import ./study/presets { Preset }

with test_tabs

// Where the two curves' handles are, in millimetres.
fn handles(tab: BrowserTab) -> List<Vec> {
  List.filled_by(14, at => points_of(tab, ".elevation :nth-child({at + 1} of .stalk)")[0] * 10.0)
}

fn widest_gap(some_handles: [Vec], others: [Vec]) -> F64 {
  List.filled_by(14, at => (some_handles[at] - others[at]).length()).max()
    else panic("there are 14")
}

test "the keys take the pointed arch down to 10 cm and back, and it carries what it did" {
  set_time_limit(120s)
  tab = open_tab("/")
  tab.click("Pointed")
  tab.type("Load 1", "36")
  before = handles(tab)
  for key in ["left", "right"] {
    for _ in 0..46 { tab.press_in("Thickness", key) }
  }

  expect tab.value("Thickness") == "56" and widest_gap(handles(tab), before) <= 5.0
  expect (figure(tab, "Total weight") - 161.4).abs() <= 0.5
  tab.click("Find the safest line")
  expect headline(tab) == "This line fits"
  tab.click("Greatest load for load 1")
  expect tab.value("Load 1") is "39" | "40"
}

test "the keys take the basket down to 10 cm and back, with a search after every step" {
  set_time_limit(120s)
  tab = open_tab("/")
  tab.click("Basket")
  for key in ["left", "right"] {
    for _ in 0..55 {
      tab.press_in("Thickness", key)
      tab.click("Find the safest line")
    }
  }

  expect tab.value("Thickness") == "65" and figure(tab, "Total weight") == 152.5
  tab.click("Greatest load for load 1")
  expect tab.value("Load 1") == "17"
}

test "one slide takes the pointed arch to 40 cm" {
  tab = open_tab("/")
  tab.click("Pointed")
  tab.type("Thickness", "40")
  expect figure(tab, "Total weight") == 109.3
}

test "a run of thickness changes goes on in another browser, through a link" {
  set_time_limit(120s)
  tab = open_tab("/")
  tab.click("Pointed")
  for _ in 0..46 { tab.press_in("Thickness", "left") }

  friend = open_tab(copied_link(tab), browser: "friend")
  expect figure(friend, "Total weight") == 42.2
  for _ in 0..46 { friend.press_in("Thickness", "right") }
  expect friend.value("Thickness") == "56"
  expect (figure(friend, "Total weight"), figure(friend, "Thrust")) == (145.0, 19.4)
}

test "a crown that's thickened by its handle stays thicker at the next slide" {
  set_time_limit(120s)
  tab = open_tab("/")
  tab.type("Thickness", "40")
  is_moved = each(true, false)
  if is_moved {
    for _ in 0..10 { tab.press_in("Handle 4 of the outer curve", "up") }
    expect tab.value("Thickness") == "43" and figure(tab, "Total weight") == 117.4
  }

  tab.type("Thickness", "70")
  expect (figure(tab, "Total weight"), figure(tab, "Thrust"))
    == if is_moved { (179.1, 36.2) } else { (179.6, 34.5) }
}

// Every other shape has a handle moved first, and so is no longer one that a button gives.
fn open_shaped(preset: Preset, browser: Str) -> BrowserTab {
  tab = open_tab("/", browser: browser)
  tab.type("Thickness", "35")
  tab.click(preset.label)
  if Int(preset) % 2 == 1 {
    tab.type("Thickness", "45")
    tab.press_in("Handle 3 of the outer curve", "up")
  }

  tab
}

fn change_thickness(tab: BrowserTab, edit rng: Rng) {
  match rng.below(3) {
    0 => tab.press_in("Thickness", if rng.below(2) == 0 { "home" } else { "end" })
    1 => {
      // The slider's ends are rounded, so the pointer keeps a little inside them.
      track = tab.bounding_box("Thickness").width - 8.0
      tab.point_at("Thickness", 4.0 + track * rng.float(), 8.0)
      tab.pointer_down()
      tab.pointer_up()
    }
    else => {
      key = if rng.below(2) == 0 { "left" } else { "right" }
      for _ in 0..6 { tab.press_in("Thickness", key) }
    }
  }
}

fn leave_the_shape_alone(tab: BrowserTab, edit rng: Rng) {
  match rng.below(7) {
    0 => tab.click("Find the safest line")
    1 => tab.click("Fill over the arch")
    2 => tab.press_in("Number of stones", "right")
    3 => tab.press_in("Point B", "up")
    4 => tab.press_in("Handle 4 of the inner curve", "left")  // Mirroring holds the crown still.
    5 => tab.reload()
    else => {
      tab.click(if tab.attribute("Flat", "aria-pressed") == "true" { "Basket" } else { "Flat" })
      tab.click("Undo")
    }
  }
}

test "any run of changes to the thickness gives the ring that one slide does" {
  set_time_limit(120s)
  preset = each(Preset.all)
  var rng = random.new(Int(preset))
  tab = open_shaped(preset, "run")
  for _ in 0..10 {
    change_thickness(tab, edit rng)
    leave_the_shape_alone(tab, edit rng)
  }

  direct = open_shaped(preset, "slide")
  for other in [tab, direct] { other.type("Thickness", "70") }
  expect tab.value("Thickness") == "70" and handles(tab) == handles(direct)
}
