// Runs of changes to the thickness. The figures are the owner's.
import test_tabs { BrowserTab, open_tab }
import ./geometry/vec { Vec }
import ./steps { figure, headline, points_of }

with test_tabs

// Where the two curves' handles are, in millimetres.
fn handles(tab: BrowserTab) -> List<Vec> {
  List.filled_by(14, at => points_of(tab, ".elevation :nth-child({at + 1} of .stalk)")[0] * 10.0)
}

fn widest_gap(some_handles: [Vec], others: [Vec]) -> F64 {
  List.filled_by(14, at => (some_handles[at] - others[at]).length()).max()
    else panic("there are 14")
}

test "the keys take the pointed arch down to 10 cm and back, and it carries what it did" {
  set_time_limit(120s)
  tab = open_tab("/")
  tab.click("Pointed")
  tab.type("Load 1", "36")
  before = handles(tab)
  for key in ["left", "right"] {
    for _ in 0..46 { tab.press_in("Thickness", key) }
  }

  expect tab.value("Thickness") == "56" and widest_gap(handles(tab), before) <= 5.0
  expect (figure(tab, "Total weight") - 161.4).abs() <= 0.5
  tab.click("Find the safest line")
  expect headline(tab) == "This line fits"
  tab.click("Greatest load for load 1")
  expect tab.value("Load 1") is "39" | "40"
}

test "so they do the basket, with a search after every step" {
  set_time_limit(120s)
  tab = open_tab("/")
  tab.click("Basket")
  for key in ["left", "right"] {
    for _ in 0..55 {
      tab.press_in("Thickness", key)
      tab.click("Find the safest line")
    }
  }

  expect tab.value("Thickness") == "65" and figure(tab, "Total weight") == 152.5
  tab.click("Greatest load for load 1")
  expect tab.value("Load 1") == "17"
}

test "one slide takes the pointed arch to 40 cm" {
  tab = open_tab("/")
  tab.click("Pointed")
  tab.type("Thickness", "40")
  expect figure(tab, "Total weight") == 109.3
}
