// Making a link and opening it. saves.tests has old and damaged ones, beside such saves.
import test_tabs { css, open_tab }
import ./steps { copied_link, figure, link_holding, link_to, shows }
import ./study/presets { Preset, opening }
import ./study/study { Scaling }

with test_tabs

test "a link opens the same study for a friend, once, and Undo brings back their own" {
  tab = open_tab("/")
  tab.click("Pointed")
  tab.click("Least thrust")
  link = copied_link(tab)

  friend = open_tab("/", browser: "friend")
  friend.click("Remove load 1")
  friend.visit(link)
  expect friend.texts(css(".figures dd")) == tab.texts(css(".figures dd"))
  friend.click("Undo")
  friend.reload()
  expect friend.is_visible("The arch carries only its own weight.")
}

test "a link is refused if a setting of the fill is out of range, even while it's off" {
  set_time_limit(120s)
  tab = open_tab("/")
  (depth, weight, is_sound) = each(
    (-300, 5, true),
    (150, 27, true),
    (-305, 18, false),
    (155, 18, false),
    (32, 18, false),
    (30, 4, false),
    (30, 28, false),
  )
  text = json.encode(Study { shape: Preset.flat.shape() })
    .replace(`"depth_centimetres":30`, "\"depth_centimetres\":{depth}")
    .replace(`_metre":18`, "_metre\":{weight}")
  tab.visit(link_holding(text))
  expect shows(tab, :flat) == is_sound
  expect tab.is_visible("That link doesn’t hold an arch that can be built.") != is_sound
}

test "a link can't make the thickness slider give another shape, or break it" {
  var from = Preset.flat.shape()
  if each(true, false) { from.outer = from.inner }
  tab = open_tab(link_to(Study { ..opening, scaling: Scaling { from, centimetres: 60 } }))
  tab.type("Thickness", "30")
  expect figure(tab, "Total weight") == 88.4
}
