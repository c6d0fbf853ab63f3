import test_tabs { css, open_tab }
import ../steps { headline }

with test_tabs

test "the help opens by its button or its key, and closes" {
  tab = open_tab("/")
  if each(true, false) { tab.click("How it works") } else { tab.press("?") }
  expect tab.is_visible("Things to try")
  tab.click("Close")
  expect not tab.is_visible("Things to try")
}

test "the dashed piece is in the key, and the help explains it" {
  tab = open_tab("/")
  expect tab.texts(css(".legend li:has(.dashed)")) == ["matches no ray"]
  expect tab.texts(css(".legend li:has(.stroke)")) == ["along its ray"]
  tab.click("How it works")
  expect tab.has_text(css(".help"), "more than 3° from the rays of both joints, it’s dashed")
}

test "the help explains the fill and the loads on top, and says what's left out" {
  tab = open_tab("/")
  tab.click("How it works")
  expect tab.has_text(css(".help"), "its sideways pressure is left out")
  expect tab.has_text(css(".help"), "over a width equal to the depth of fill beneath it")
}

test "the help explains the greatest load, and what it doesn't show" {
  tab = open_tab("/")
  tab.click("How it works")
  expect tab.has_text(css(".help"), "sets it to the heaviest weight at which a line is found")
  expect tab.has_text(css(".help"), "doesn’t show that more would bring the arch down")
}

test "the experiments that the help suggests come out as it implies" {
  set_time_limit(120s)
  (shape, centimetres, expected) = each(
    ("Semicircle", "36", "This line fits"),
    ("Semicircle", "34", "No line found"),
    ("Catenary", "10", "This line fits"),
    ("Horseshoe", "55", "No line found"),
    ("Horseshoe", "85", "This line fits"),
  )
  tab = open_tab("/")
  tab.click("Search again at every change")
  tab.click("Remove load 1")
  tab.click(shape)
  tab.type("Thickness", centimetres)
  expect tab.is_visible("{centimetres} cm") and headline(tab) == expected
}
