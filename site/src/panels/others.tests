// The studies that one tab keeps when a link takes their place. ../tabs.tests has several tabs.
import json
import test_tabs { css, open_tab }
import ../steps { link_to, shows }
import ../study/presets { Preset, opening }

with test_tabs

test "someone who looks at a link can still get their own study back on the next visit" {
  tab = open_tab("/")
  tab.click("Pointed")
  tab.visit(link_to(Study { shape: Preset.flat.shape() }))
  tab.close()

  later = open_tab("/")
  expect shows(later, :flat)
  later.click("Open study 1")
  expect shows(later, :pointed)
}

test "a link, and any undoing and redoing of it, leaves both studies kept" {
  set_time_limit(120s)
  tab = open_tab("/")
  tab.click("Pointed")
  tab.visit(link_to(Study { shape: Preset.flat.shape() }))
  tab.click("Basket")
  (steps, latest, other) = each(
    ("Undo Undo", Preset.pointed, Preset.flat),
    ("Undo Undo Redo", Preset.flat, Preset.pointed),
    ("Undo Undo Redo Redo", Preset.basket, Preset.pointed),
  )
  for step in steps.split(' ') { tab.click(step) }
  tab.reload()
  expect shows(tab, latest) and tab.count(css(".other")) == 1
  tab.click("Open study 1")
  expect shows(tab, other)
  tab.click("Open study 1")
  expect shows(tab, latest)
}

test "edits that happen to pass through a kept study don't carry it off" {
  tab = open_tab("/")
  tab.press_in("Number of stones", "right")
  tab.visit(link_to(Study { ..opening, stone_count: 17 }))
  for _ in 0..3 { tab.press_in("Number of stones", "left") }
  expect tab.texts(css(".other span")) == ["16 stones, 1 load"]
}

test "a study is only discarded when that's asked for, and can be brought back" {
  tab = open_tab("/")
  tab.click("Pointed")
  tab.visit(link_to(Study { shape: Preset.flat.shape() }))
  tab.click("Discard study 1")
  expect tab.count(css(".other")) == 0

  is_wanted = each(true, false)
  if is_wanted { tab.click("Bring it back") }
  tab.reload()
  expect shows(tab, :flat) and tab.count(css(".other")) == if is_wanted { 1 } else { 0 }
}

test "the one study that an earlier version of the page kept isn't lost to a link" {
  tab = open_tab("/")
  tab.store(:local, "study", json.encode(Study { shape: Preset.pointed.shape() }))
  tab.visit(link_to(Study { shape: Preset.flat.shape() }))
  tab.reload()
  tab.click("Open study 1")
  expect shows(tab, :pointed)
}
