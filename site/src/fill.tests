// The fill, as it's set and read on the page.
import test_tabs { css, open_tab }
import ./steps {
  are_about, figure, findings, headline, is_about, main_forces, stacked, weight_parts,
  weight_so_far,
}

with test_tabs

test "fill over the opening arch is weighed, searched and undone" {
  tab = open_tab("/")
  expect weight_parts(tab) == [136.9, 0.0, 20.0] and tab.count(css(".forces .fill")) == 0

  tab.click("Fill over the arch")
  expect tab.is_visible("0.30 m") and tab.is_visible("18 kN/m³")
  expect tab.texts(css(".parts dt")) == ["Stones", "Fill", "Loads"]
  expect weight_parts(tab) == [136.9, 139.0, 20.0]
  expect main_forces(tab) == [295.9, 46.9, 151.6, 144.3]
  expect findings(tab).starts_with("It escapes at joint 12.")

  tab.click("Find the safest line")
  expect headline(tab) == "This line fits"
  expect is_about(
    max(figure(tab, "Thickness used"), figure(tab, "Friction used")),
    61.0,
    within: 1.0,
  )

  for _ in 0..2 { tab.click("Undo") }
  expect main_forces(tab)[..2] == [156.9, 30.4] and not tab.is_checked("Fill over the arch")
}

test "each stone's fill is in the polygon and the table, and a low surface fills the haunches" {
  tab = open_tab("/")
  tab.click("Remove load 1")
  tab.click("Fill over the arch")
  expect tab.is_visible("The arch carries only its own weight and the fill.")
  expect headline(tab) == "This line fits" and figure(tab, "Thrust") == 41.1
  expect are_about(stacked(tab, "fill")[..8], [4.8, 11.5, 14.1, 13.5, 10.8, 7.6, 5.1, 4.2])
  expect weight_so_far(tab, 1) == 14.0 and weight_so_far(tab, 2) == 34.6

  tab.type("Depth at the crown", "-180")
  expect tab.is_visible("−1.80 m") and weight_parts(tab)[1] == 10.1
  expect tab.count(css(".forces .fill")) == 6
}

test "fill lets a thin ring stand, and under too much the search only says that it found no line" {
  tab = open_tab("/")
  tab.click("Remove load 1")
  tab.type("Thickness", "30")
  tab.click("Search again at every change")
  expect headline(tab) == "No line found"

  tab.click("Fill over the arch")
  expect headline(tab) == "This line fits" and figure(tab, "Total weight") == 197.7
  expect is_about(
    max(figure(tab, "Thickness used"), figure(tab, "Friction used")),
    81.0,
    within: 1.0,
  )

  tab.type("Depth at the crown", "150")
  expect headline(tab) == "No line found" and figure(tab, "Total weight") == 346.7
  expect tab.has_text(css(".meaning"), "doesn’t show that the arch must fall")
}

test "the fill follows the shape, and keeps its depth" {
  tab = open_tab("/")
  tab.click("Remove load 1")
  tab.click("Horseshoe")
  tab.click("Fill over the arch")
  shares = stacked(tab, "fill")
  expect weight_parts(tab)[1] == 106.6 and shares.size == 13
  expect are_about([shares[0], shares[12]], [3.8, 3.8])

  tab.click("Flat")
  expect tab.is_visible("0.30 m")
  tab.type("Depth at the crown", "100")
  tab.type("Weight of the fill", "20")
  expect weight_parts(tab)[1] == 113.3
  tab.type("Depth at the crown", "-5")
  expect weight_parts(tab)[1] == 0.0
}

test "the fill's settings go in steps, are each an edit, and outlast the switch and a reload" {
  tab = open_tab("/")
  tab.click("Fill over the arch")
  tab.press_in("Depth at the crown", "right")
  tab.press_in("Weight of the fill", "left")
  tab.click("Fill over the arch")
  expect figure(tab, "Total weight") == 156.9

  tab.click("Undo")
  tab.click("Undo")
  expect tab.is_visible("0.35 m") and tab.is_visible("18 kN/m³")

  for _ in 0..2 { tab.click("Redo") }
  tab.reload()
  tab.click("Fill over the arch")
  expect tab.is_visible("0.35 m") and tab.is_visible("17 kN/m³")
}
