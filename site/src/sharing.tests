import test_tabs { BrowserTab, css, open_tab }
import ./steps { copied_link, figure, headline, link_holding, link_to, main_forces }
import ./study/presets { Preset, opening }
import ./study/study { Scaling }

with test_tabs

test "work outlasts a reload, and so does undoing it" {
  tab = open_tab("/")
  tab.click("Find the safest line")
  tab.reload()
  expect headline(tab) == "This line fits"

  tab.click("Start over")
  expect headline(tab) == "This line doesn’t fit"
  tab.click("Undo")
  tab.reload()
  expect headline(tab) == "This line fits"
}

test "a link opens the same study for a friend, once, and Undo brings back their own" {
  tab = open_tab("/")
  tab.click("Pointed")
  tab.click("Least thrust")
  link = copied_link(tab)

  friend = open_tab("/", browser: "friend")
  friend.click("Remove load 1")
  friend.visit(link)
  expect friend.texts(css(".figures dd")) == tab.texts(css(".figures dd"))
  friend.click("Undo")
  friend.reload()
  expect friend.is_visible("The arch carries only its own weight.")
}

fn shows(tab: BrowserTab, preset: Preset) -> Bool {
  tab.attribute(preset.label, "aria-pressed") == "true"
}

test "someone who looks at a link can still get their own study back on the next visit" {
  tab = open_tab("/")
  tab.click("Pointed")
  tab.visit(link_to(Study { shape: Preset.flat.shape() }))
  tab.close()

  later = open_tab("/")
  expect shows(later, :flat)
  later.click("Open study 1")
  expect shows(later, :pointed)
}

test "an edit in a tab that was left open doesn't erase what was made in another" {
  forgotten = open_tab("/")
  tab = open_tab("/")
  tab.click("Pointed")
  tab.close()

  forgotten.click("Hang a load")
  forgotten.reload()
  forgotten.click("Open study 1")
  expect shows(forgotten, :pointed)
}

test "a study outlasts its tab, when the next one starts over" {
  tab = open_tab("/")
  tab.click("Pointed")
  tab.type("Number of stones", "27")
  tab.close()

  later = open_tab("/")
  later.click("Start over")
  later.click("Flat")
  later.reload()
  expect shows(later, :flat) and figure(later, "Total weight") == 106.3
  expect later.texts(css(".other span")) == ["27 stones, 1 load"]
  later.click("Open study 1")
  expect shows(later, :pointed) and figure(later, "Total weight") == 145.4
}

test "a link, and any undoing and redoing of it, leaves both studies kept" {
  set_time_limit(120s)
  tab = open_tab("/")
  tab.click("Pointed")
  tab.visit(link_to(Study { shape: Preset.flat.shape() }))
  tab.click("Basket")
  (steps, latest, other) = each(
    ("Undo Undo", Preset.pointed, Preset.flat),
    ("Undo Undo Redo", Preset.flat, Preset.pointed),
    ("Undo Undo Redo Redo", Preset.basket, Preset.pointed),
  )
  for step in steps.split(' ') { tab.click(step) }
  tab.reload()
  expect shows(tab, latest) and tab.count(css(".other")) == 1
  tab.click("Open study 1")
  expect shows(tab, other)
  tab.click("Open study 1")
  expect shows(tab, latest)
}

test "two tabs that start from one study and take turns keep one study each" {
  first = open_tab("/")
  first.click("Pointed")
  expect first.count(css(".other")) == 0

  second = open_tab("/")
  second.click("Flat")
  expect second.texts(css(".other span")) == ["15 stones, 1 load"]
  for _ in 0..2 {
    first.click("Hang a load")
    second.press_in("Number of stones", "right")
  }

  first.close()
  second.reload()
  expect shows(second, :flat) and second.value("Number of stones") == "17"
  expect second.texts(css(".other span")) == ["15 stones, 3 loads"]
}

test "edits that happen to pass through a kept study don't carry it off" {
  tab = open_tab("/")
  tab.press_in("Number of stones", "right")
  tab.visit(link_to(Study { ..opening, stone_count: 17 }))
  for _ in 0..3 { tab.press_in("Number of stones", "left") }
  expect tab.texts(css(".other span")) == ["16 stones, 1 load"]
}

test "a study is only discarded when that's asked for, and can be brought back" {
  tab = open_tab("/")
  tab.click("Pointed")
  tab.visit(link_to(Study { shape: Preset.flat.shape() }))
  tab.click("Discard study 1")
  expect tab.count(css(".other")) == 0

  is_wanted = each(true, false)
  if is_wanted { tab.click("Bring it back") }
  tab.reload()
  expect shows(tab, :flat) and tab.count(css(".other")) == if is_wanted { 1 } else { 0 }
}

test "the one study that an earlier version of the page kept isn't lost to a link" {
  tab = open_tab("/")
  tab.store(:local, "study", json.encode(Study { shape: Preset.pointed.shape() }))
  tab.visit(link_to(Study { shape: Preset.flat.shape() }))
  tab.reload()
  tab.click("Open study 1")
  expect shows(tab, :pointed)
}

// The pointed arch with one load, as the page wrote it before there was any fill.
const older_study =
  `{"shape":{"inner":[{"x":-2500,"y":0},{"x":-2191,"y":1541},{"x":-1313,"y":2844},`
    + `{"x":0,"y":3708},{"x":1313,"y":2844},{"x":2191,"y":1541},{"x":2500,"y":0}],`
    + `"outer":[{"x":-3050,"y":0},{"x":-2670,"y":1820},{"x":-1593,"y":3337},{"x":0,"y":4296},`
    + `{"x":1593,"y":3337},{"x":2670,"y":1820},{"x":3050,"y":0}]},"stone_count":15,`
    + `"material":"sandstone","friction":60,"loads":[{"place":370,"kilonewtons":20}],`
    + `"pins":[{"place":0,"across":500},{"place":500,"across":500},{"place":1000,"across":500}]}`

test "an older save or link opens with no fill, and its loads hung" {
  tab = open_tab("/")
  match each("link", "list of saves", "single save") {
    "link" => tab.visit(link_holding(older_study))
    "list of saves" => {
      tab.store(:local, "studies", "[{older_study}]")
      tab.reload()
    }
    else => {
      tab.store(:local, "study", older_study)
      tab.reload()
    }
  }

  expect shows(tab, :pointed) and not tab.is_checked("Fill over the arch")
  expect tab.value("Position of load 1") == "hung"
  expect main_forces(tab) == [145.4, 19.5, 76.5, 68.9]
}

test "a link is refused if a setting of the fill is out of range, even while it's off" {
  set_time_limit(120s)
  tab = open_tab("/")
  (depth, weight, is_sound) = each(
    (-300, 5, true),
    (150, 27, true),
    (-305, 18, false),
    (155, 18, false),
    (32, 18, false),
    (30, 4, false),
    (30, 28, false),
  )
  text = json.encode(Study { shape: Preset.flat.shape() })
    .replace(`"depth_centimetres":30`, "\"depth_centimetres\":{depth}")
    .replace(`_metre":18`, "_metre\":{weight}")
  tab.visit(link_holding(text))
  expect shows(tab, :flat) == is_sound
  expect tab.is_visible("That link doesn’t hold an arch that can be built.") != is_sound
}

test "a link can't make the thickness slider give another shape, or break it" {
  var from = Preset.flat.shape()
  if each(true, false) { from.outer = from.inner }
  tab = open_tab(link_to(Study { ..opening, scaling: Scaling { from, centimetres: 60 } }))
  tab.type("Thickness", "30")
  expect figure(tab, "Total weight") == 88.4
}

fn damaged_studies() -> List<Text> {
  var crossed = copy opening
  crossed.shape.outer[3].y = 100
  ["nonsense", json.encode(crossed), json.encode(opening).replace(":15,", ":100000,")]
}

test "a damaged link is turned down" {
  tab = open_tab(link_holding(damaged_studies()[each(0..3)]))
  expect tab.is_visible("That link doesn’t hold an arch that can be built.")
  expect figure(tab, "Thrust") == 30.4
}

test "a damaged save gives way to the opening arch" {
  set_time_limit(120s)
  tab = open_tab("/")
  damaged = damaged_studies()[each(0..3)]
  if each(true, false) {
    tab.store(:local, "study", damaged)
  } else {
    tab.store(:local, "studies", "[{damaged}]")
  }

  tab.reload()
  expect figure(tab, "Thrust") == 30.4
}

test "if the browser's storage is full, the page says so and goes on" {
  tab = open_tab("/")
  tab.set_storage_full(true)
  tab.click("Pointed")
  tab.click("Flat")
  expect shows(tab, :flat) and tab.screen().contains("save")
}
