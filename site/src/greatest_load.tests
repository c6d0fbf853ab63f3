// The greatest load, as it's asked for and read on the page. phones.tests has the small screens.
import test_tabs { BrowserTab, css, open_tab }
import ./steps { amount, copied_link, drawn_line, figure, headline, is_about, open_touch_screen }

with test_tabs

const first = "Greatest load for load 1"
const second = "Greatest load for load 2"

fn sentence(tab: BrowserTab) -> Text { tab.texts(css(".banner .load-limit")).join("") }

fn carries(load: Int, kilonewtons: Int) -> Text {
  "The arch can carry load {load} at {kilonewtons} kN, "
    + "which is the greatest weight for which a line was found."
}

fn has_thrust(tab: BrowserTab, kilonewtons: F64) -> Bool {
  is_about(figure(tab, "Thrust"), kilonewtons, within: 0.5)
}

test "the opening arch's greatest load is 38 kN, however often it's asked for" {
  tab = open_tab("/")
  expect sentence(tab) == "" and tab.texts(css(".mounting button")) == ["Greatest load"]
  for _ in 0..2 {
    tab.click(first)
    expect tab.value("Load 1") == "38" and headline(tab) == "This line fits"
    expect figure(tab, "Total weight") == 174.9 and has_thrust(tab, 40.3)
    expect sentence(tab) == carries(1, 38) and tab.is_visible("This is the safest line found.")
  }

  tab.click("Undo")
  expect tab.value("Load 1") == "20" and tab.is_disabled("Undo")
}

test "one Undo takes the greatest load back, and Redo, a reload and a link give no sentence" {
  set_time_limit(120s)
  tab = open_tab("/")
  before = drawn_line(tab)
  tab.click(first)
  after = drawn_line(tab)
  tab.click("Undo")
  expect tab.value("Load 1") == "20" and figure(tab, "Thrust") == 30.4
  expect drawn_line(tab) == before and sentence(tab) == ""

  tab.click("Redo")
  expect tab.value("Load 1") == "38" and headline(tab) == "This line fits"
  expect drawn_line(tab) == after and sentence(tab) == ""

  tab.click("Undo")
  tab.click(first)
  friend = open_tab(copied_link(tab), browser: "friend")
  expect sentence(tab) == carries(1, 38)
  tab.reload()
  for other in [tab, friend] {
    expect other.value("Load 1") == "38" and headline(other) == "This line fits"
    expect drawn_line(other) == after and sentence(other) == ""
  }
}

test "a load on top of the fill stays there, and its limit depends on the stones" {
  set_time_limit(120s)
  tab = open_tab("/")
  tab.type("Position of load 1", "On top")
  tab.click("Fill over the arch")
  tab.click(first)
  expect tab.value("Load 1") == "101" and tab.value("Position of load 1") == "on_top"
  expect figure(tab, "Total weight") == 376.9 and has_thrust(tab, 75.9)

  tab.type("Number of stones", "41")
  tab.click(first)
  expect tab.value("Load 1") == "96" and sentence(tab) == carries(1, 96)
}

test "on the catenary, the greatest load is less than the load weighed" {
  tab = open_tab("/")
  tab.click("Catenary")
  tab.click(first)
  expect tab.value("Load 1") == "10" and headline(tab) == "This line fits"
  expect figure(tab, "Thickness used") == 94.0 and figure(tab, "Total weight") == 70.6
}

test "the rampant arch's greatest load is 94 kN" {
  tab = open_tab("/")
  tab.click("Rampant")
  tab.click(first)
  expect tab.value("Load 1") == "94" and headline(tab) == "This line fits"
  expect figure(tab, "Total weight") == 186.5
}

test "each load has its own greatest weight, with the other as it is" {
  tab = open_tab("/")
  tab.click("Hang a load")
  tab.click(second)
  expect (tab.value("Load 1"), tab.value("Load 2")) == ("20", "91")
  expect figure(tab, "Total weight") == 247.9 and sentence(tab) == carries(2, 91)

  tab.click("Undo")
  tab.click(first)
  expect (tab.value("Load 1"), tab.value("Load 2")) == ("54", "10")
  expect figure(tab, "Total weight") == 200.9 and sentence(tab) == carries(1, 54)
}

test "friction can set the greatest load" {
  tab = open_tab("/")
  tab.type("Friction coefficient", "35")
  tab.click(first)
  expect tab.value("Load 1") == "7" and figure(tab, "Total weight") == 143.9
}

test "if the arch carries 150 kN, the sentence says that the slider ends there" {
  tab = open_tab("/")
  tab.click("Segmental")
  tab.click(first)
  expect tab.value("Load 1") == "150" and figure(tab, "Total weight") == 235.4
  expect headline(tab) == "This line fits"
  expect sentence(tab)
    == "The arch can carry load 1 at 150 kN, and the slider ends there, so no heavier weight was tried."
}

test "after the greatest load, each change gets the safest line, and keeps the weight" {
  tab = open_tab("/")
  tab.click("Search again at every change")
  tab.click("Least thrust")
  tab.click(first)
  expect tab.value("Load 1") == "38" and sentence(tab) == carries(1, 38)

  tab.type("Material", "Granite, 27 kN/m³")
  expect tab.value("Load 1") == "38" and sentence(tab) == ""
  expect figure(tab, "Total weight") == 206.0 and tab.is_visible("This is the safest line found.")
}

test "if no weight will do, the load keeps its own, and the arch isn't condemned" {
  tab = open_tab("/")
  weight = each("20", "150")
  tab.click("Horseshoe")
  tab.type("Load 1", weight)
  tab.click(first)
  expect tab.value("Load 1") == weight and headline(tab) == "No line found"
  expect sentence(tab)
    == "No line was found with load 1 at any weight from 1 to 150 kN, so it stays at {weight} kN."
  expect tab.has_text(css(".meaning"), "doesn’t show that the arch must fall")
}

test "the greatest load's sentence goes at the next edit or search, even one that moves nothing" {
  set_time_limit(120s)
  tab = open_tab("/")
  tab.click(first)
  expect sentence(tab) == carries(1, 38)
  match each("button", "slider", "point") {
    "button" => tab.click(each("Find the safest line", "Most thrust", "Remove load 1"))
    "slider" => tab.type("Load 1", "37")
    else => tab.press_in("Point B", "up")
  }

  expect sentence(tab) == ""
}

test "the greatest load's button works from the keyboard, and keeps the focus" {
  tab = open_tab("/")
  tab.press_in("Position of load 1", "tab")
  tab.press(each("enter", "space"))
  expect tab.value("Load 1") == "38" and tab.is_focused(first)
  tab.press("ctrl+z")
  expect tab.value("Load 1") == "20"
}

test "the greatest load's button fits its panel at any width, and works by a tap" {
  set_time_limit(120s)
  tab = open_touch_screen(size: (each(340, 800, 1280), 800))
  tab.type("Position of load 1", "On top")
  tab.click("Fill over the arch")
  tab.tap(first)
  expect tab.value("Load 1") == "101" and sentence(tab) == carries(1, 101)
  expect not tab.overflows_horizontally(css(".load"))
    and not tab.overflows_horizontally(css("html"))
}

test "a load at the end of a slippery arch gets at least the 132 kN that a search finds" {
  set_time_limit(120s)
  tab = open_tab("/")
  tab.type("Number of stones", "25")
  tab.type("Friction coefficient", "32")
  tab.click("Fill over the arch")
  tab.type("Depth at the crown", "140")
  for _ in 0..3 { tab.click("Hang a load") }
  tab.type("Position of load 1", "On top")
  for _ in 0..19 { tab.press_in("Load 1 on top", "left") }
  tab.click(first)
  (weight, line) = (tab.value("Load 1"), drawn_line(tab))
  expect amount(weight) >= 132.0 and headline(tab) == "This line fits"

  tab.click(first)
  expect tab.value("Load 1") == weight and drawn_line(tab) == line
  tab.click("Undo")
  expect tab.value("Load 1") == "20"
}

test "a greatest load is found where the search succeeds at only a few weights" {
  set_time_limit(120s)
  tab = open_tab("/")
  tab.click("Segmental")
  tab.type("Number of stones", "13")
  tab.type("Friction coefficient", "12")
  for _ in 0..4 { tab.click("Hang a load") }
  for _ in 0..32 { tab.press_in("Hanging load 1", "right") }
  tab.click(first)
  expect 23.0 <= amount(tab.value("Load 1")) <= 37.0 and headline(tab) == "This line fits"
}

test "a thin pointed arch carries 120 kN, though its line has no room to spare" {
  set_time_limit(120s)
  tab = open_tab("/")
  tab.click("Pointed")
  tab.type("Thickness", "21")
  tab.click("Fill over the arch")
  for _ in 0..4 { tab.click("Hang a load") }
  for _ in 0..13 { tab.press_in("Hanging load 1", "left") }
  tab.click(first)
  expect tab.value("Load 1") == "120" and headline(tab) == "This line fits"
  expect figure(tab, "Total weight") == 353.9
}
