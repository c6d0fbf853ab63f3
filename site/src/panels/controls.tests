import test_tabs { BrowserTab, css, open_tab }
import ../steps { drag, figure, findings, headline, is_about }

with test_tabs

test "recutting the ring changes the stones but not its weight" {
  tab = open_tab("/")
  count = each(3, 22, 41)
  tab.type("Number of stones", "{count}")
  expect tab.count(css(".elevation .stone")) == count and tab.count(css(".ray")) == count + 1
  expect is_about(figure(tab, "Total weight"), 156.85)
}

test "the material and the thickness set the stones' weight, and leave the load's alone" {
  tab = open_tab("/")
  tab.type("Material", "Granite, 27 kN/m³")
  expect is_about(figure(tab, "Total weight"), 167.95 + 20.0)
  tab.type("Thickness", "30")
  expect is_about(figure(tab, "Total weight"), 83.97 + 20.0)
}

test "with less friction, the joints that need more are marked as sliding" {
  tab = open_tab("/")

  // Joints 0, 5 and 15 need 0.37, 0.37 and 0.41, and no other needs more than 0.28.
  tab.type("Friction coefficient", "30")
  expect findings(tab).contains("It slides at joints 0, 5 and 15.")
  expect tab.texts(css("tr[data-joint='5'] .over")) == ["inside, slides"]
  expect tab.count(css(".elevation .slip")) == 3 and tab.count(css(".slip[data-joint='5']")) == 1
}

test "loads are hung up to the limit, weighed and removed one at a time" {
  tab = open_tab("/")
  for _ in 0..5 { tab.click("Hang a load") }
  expect tab.is_disabled("Hang a load") and is_about(figure(tab, "Total weight"), 206.85)

  tab.type("Load 2", "55")
  tab.click("Remove load 1")
  expect tab.texts(css(".weight text:not(.unit)")) == ["55", "10", "10", "10", "10"]
  expect tab.value("Load 1") == "55" and is_about(figure(tab, "Total weight"), 231.85)

  for _ in 0..5 { tab.click("Remove load 1") }
  expect tab.is_visible("The arch carries only its own weight.")
  expect is_about(figure(tab, "Total weight"), 136.85)
}

test "a flat arch's centred points are in a row, which gives no line until one is moved" {
  tab = open_tab("/")
  tab.click("Flat")
  expect headline(tab) == "This line fits"
  tab.click("Centre the points")
  expect headline(tab) == "These points give no line" and tab.is_visible("No line, so no polygon")
  for _ in 0..20 { tab.press_in("Point B", "up") }
  expect headline(tab) == "This line fits"
}

test "with mirroring off, only one side moves" {
  tab = open_tab("/")
  tab.click("Drag both sides at once")
  tab.press_in("Handle 1 of the outer curve", "left")
  expect tab.attribute("Handle 1 of the outer curve", "transform") == "translate(-389 0)"
  expect tab.attribute("Handle 7 of the outer curve", "transform") == "translate(387 0)"
}

test "a whole slide is one step to undo" {
  tab = open_tab("/")
  tab.point_at("Number of stones", 80.0, 8.0)
  tab.pointer_down()
  for x in [120.0, 160.0, 200.0] { tab.point_at("Number of stones", x, 8.0) }
  tab.pointer_up()
  expect tab.count(css(".elevation .stone")) > 30
  tab.click("Undo")
  expect tab.value("Number of stones") == "15" and tab.is_disabled("Undo")
}

test "sliding the thickness down and back again leaves the shape as it was" {
  tab = open_tab("/")
  thumb = tab.bounding_box("Thickness").width * 0.458
  tab.point_at("Thickness", thumb, 8.0)
  tab.pointer_down()
  tab.point_at("Thickness", 1.0, 8.0)
  expect tab.is_visible("10 cm")
  tab.point_at("Thickness", thumb, 8.0)
  tab.pointer_up()
  expect tab.attribute("Semicircle", "aria-pressed") == "true"
}

// Its crown is much thinner than the rest, so the curves would meet there if it were thinned.
fn open_pinched() -> BrowserTab {
  tab = open_tab("/")
  drag(tab, (0.0, 3.87), (0.0, 3.4))
  tab
}

test "a key that the thickness slider can't obey says why" {
  tab = open_pinched()
  before = tab.value("Thickness")
  tab.press_in("Thickness", "home")
  expect tab.value("Thickness") == before
  expect tab.is_visible("The curves can’t touch, fold or leave the sheet.")
}

test "however a change of shape is refused, the reason shows until the next edit" {
  set_time_limit(120s)
  tab = open_pinched()
  match each("slider's key", "slider's track", "handle's key") {
    "slider's key" => for _ in 0..4 { tab.press_in("Thickness", "pagedown") }
    "slider's track" => {
      tab.point_at("Thickness", 1.0, 8.0)
      tab.pointer_down()
      tab.pointer_up()
    }
    else => for _ in 0..5 { tab.press_in("Handle 4 of the outer curve", "down") }
  }

  expect tab.count(css(".blocked")) == 1
  tab.press_in("Number of stones", "right")
  expect tab.count(css(".blocked")) == 0
}
