import test_tabs { css, open_tab }
import ../steps { drag, drawn_line, figure, findings, headline, is_about, open_saved }
import ../geometry/compass { flat }
import ../study/assorted { heavy_footed }
import ../study/study { Study }

with test_tabs

test "the search solves the opening puzzle, as one step however often it's asked" {
  tab = open_tab("/")
  tab.click("Find the safest line")
  tab.click("Find the safest line")
  expect headline(tab) == "This line fits" and tab.is_visible("This is the safest line found.")
  expect findings(tab) == "The line stays inside all 16 joints and within the friction limit."

  tab.click("Undo")
  expect headline(tab) == "This line doesn’t fit" and tab.is_disabled("Undo")
  expect tab.count(css(".origin")) == 0
}

test "the least and the most thrust are those of a separate linear program, and open hinges" {
  tab = open_tab("/")
  tab.click("Least thrust")
  expect is_about(figure(tab, "Thrust"), 30.18) and tab.count(css(".elevation .crack")) == 3
  tab.click("Most thrust")
  expect is_about(figure(tab, "Thrust"), 38.47) and tab.count(css(".elevation .crack")) == 3
  expect headline(tab) == "This line fits"
    and tab.is_visible("This line has the most thrust found.")
}

test "a flat arch has no greatest thrust, and the page says where the search stopped" {
  tab = open_tab("/")
  tab.click("Flat")
  tab.click("Most thrust")
  expect tab.is_visible("The search stops at a thrust of 10 times the weight, and more may fit.")
  expect tab.has_text(css(".banner"), "and more may fit. The line stays inside all 16 joints")
}

test "at the ceiling, the most thrust doesn't tilt a symmetrical arch" {
  tab = open_tab("/")
  tab.click("Remove load 1")
  tab.click("Flat")
  tab.click("Most thrust")
  expect headline(tab) == "This line fits" and is_about(figure(tab, "Thrust"), 863.4, within: 17.2)
  expect is_about(figure(tab, "Left support"), 43.2, within: 2.0)
  expect is_about(figure(tab, "Right support"), 43.2, within: 2.0)
  expect figure(tab, "Friction used") <= 87.0
  expect tab.is_visible("The search stops at a thrust of 10 times the weight, and more may fit.")
}

test "a failed search finds no line, doesn't condemn the arch, and is forgotten at a change" {
  set_time_limit(120s)
  tab = open_tab("/")
  tab.type(each("Thickness", "Friction coefficient"), "20")
  tab.click(each("Find the safest line", "Least thrust", "Most thrust"))
  expect headline(tab) == "No line found"
  expect tab.has_text(css(".meaning"), "doesn’t show that the arch must fall")
  expect tab.has_text(css(".origin"), "This is the search’s nearest miss.")

  tab.click("Hang a load")
  expect headline(tab) == "This line doesn’t fit"
}

test "the search can follow each change, until a point is moved by hand" {
  tab = open_tab("/")
  tab.click("Search again at every change")
  expect headline(tab) == "This line fits"
  drag(tab, (-1.191, 1.8), (1.191, 1.8))
  expect tab.is_visible("This is the safest line found.")
  tab.type("Load 1", "150")
  expect headline(tab) == "No line found"

  tab.press_in("Point B", "up")
  expect not tab.is_checked("Search again at every change")
  expect headline(tab) == "This line doesn’t fit"
}

test "a search that follows each change lets go of a point that's dragged" {
  tab = open_tab("/")
  tab.click("Search again at every change")
  drag(tab, (3.5, 0.0), (3.1, 0.0))
  expect not tab.is_checked("Search again at every change")
  expect headline(tab) == "This line doesn’t fit"
}

test "centring the points or starting over switches off the search at every change" {
  tab = open_tab("/")
  button = each("Centre the points", "Start over")
  if button == "Start over" { tab.click("Pointed") }
  tab.click("Search again at every change")
  tab.click(button)
  expect not tab.is_checked("Search again at every change")
  expect headline(tab) == "This line doesn’t fit" and figure(tab, "Thrust") == 30.4
}

test "a search's report goes when its line is undone, and doesn't come back with it" {
  tab = open_tab("/")
  tab.click("Most thrust")
  tab.click("Undo")
  tab.click("Redo")
  expect headline(tab) == "This line fits" and tab.count(css(".origin")) == 0
  expect is_about(figure(tab, "Thrust"), 38.47)
}

test "each goal finds a line beside a heavy load, and a reload shows that same line" {
  set_time_limit(120s)
  tab = open_saved(heavy_footed)
  expect headline(tab) == "This line doesn’t fit" and tab.count(css(".elevation .stone")) == 25

  tab.click(each("Find the safest line", "Least thrust", "Most thrust"))
  expect headline(tab) == "This line fits" and tab.has_text(css(".origin"), "found.")
  line = drawn_line(tab)
  tab.reload()
  expect headline(tab) == "This line fits" and drawn_line(tab) == line
}

// It spans 5.2 m and is 94 mm deep, so by hand it needs about 150 × 1.9 × 3.3 / 5.2 / 0.094 kN.
test "a line is found for a thin lintel, though it has to push with over ten times its weight" {
  set_time_limit(120s)
  tab = open_tab("/")
  tab.click("Flat")
  tab.type("Thickness", "10")
  tab.type("Load 1", "150")
  expect headline(tab) == "This line fits" and figure(tab, "Thrust") > 3000.0
  tab.click("Least thrust")
  expect is_about(figure(tab, "Thrust"), 1924.0, within: 20.0)

  tab.click("Centre the points")
  tab.click(each("Find the safest line", "Least thrust", "Most thrust"))
  expect headline(tab) == "This line fits"
}

test "the safest line says where the search stopped, if it's pushing that hard" {
  tab = open_saved(Study { shape: flat(2400.0, 100.0, 2000.0), friction: 100 })
  tab.click("Find the safest line")
  expect tab.texts(css(".origin"))
    == ["The search stops at a thrust of 10 times the weight, and a safer line may need more."]

  tab.click("Hang a load")
  tab.type("Load 1", "150")
  tab.click("Most thrust")
  expect tab.is_visible("The search stops at a thrust of 30 times the weight, and more may fit.")
}
