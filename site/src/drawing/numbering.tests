import test_tabs { BrowserTab, css, open_tab }
import ../steps { open_saved }
import ../study/assorted { heavy_footed }

with test_tabs

fn numbers() -> Text { css(".joint-numbers text") }

fn has_overlap(tab: BrowserTab) -> Bool {
  boxes = tab.bounding_boxes(numbers())
  for at, box in boxes {
    if boxes[..at].any(other => other.overlaps(box)) { return true }
  }

  false
}

test "on a phone, a flat arch of 41 stones has fewer numbers, and a wider window has them back" {
  tab = open_tab("/")
  tab.resize(390, 800)
  expect tab.count(numbers()) == 16

  tab.click("Flat")
  tab.type("Number of stones", "41")
  expect not has_overlap(tab)
  expect tab.texts(numbers()).join(" ")
    == "0 1 2 3 4 5 6 7 8 10 12 14 16 18 20 22 24 26 28 30 32 34 36 38 41"

  tab.resize(1280, 800)
  expect not has_overlap(tab) and tab.count(numbers()) == 42
}

test "no two joint numbers overlap on any shape with 41 stones, or on a small ring" {
  set_time_limit(120s)
  tab = open_saved(heavy_footed)
  tab.resize(each(390, 1280), 800)
  tab.type("Number of stones", "41")
  expect not has_overlap(tab) and tab.count(numbers()) >= 8

  for shape in tab.texts(css(".presets button")) {
    tab.click(shape)
    expect not has_overlap(tab) and tab.count(numbers()) >= 21
  }
}
