// What the page reads back from the browser, and saves and links that are old or damaged.
import json
import test_tabs { open_tab }
import ./steps { figure, headline, link_holding, main_forces, shows }
import ./study/presets { opening }

with test_tabs

test "work outlasts a reload, and so does undoing it" {
  tab = open_tab("/")
  tab.click("Find the safest line")
  tab.reload()
  expect headline(tab) == "This line fits"

  tab.click("Start over")
  expect headline(tab) == "This line doesn’t fit"
  tab.click("Undo")
  tab.reload()
  expect headline(tab) == "This line fits"
}

// The pointed arch with one load, as the page wrote it before there was any fill.
const older_study =
  `{"shape":{"inner":[{"x":-2500,"y":0},{"x":-2191,"y":1541},{"x":-1313,"y":2844},`
    + `{"x":0,"y":3708},{"x":1313,"y":2844},{"x":2191,"y":1541},{"x":2500,"y":0}],`
    + `"outer":[{"x":-3050,"y":0},{"x":-2670,"y":1820},{"x":-1593,"y":3337},{"x":0,"y":4296},`
    + `{"x":1593,"y":3337},{"x":2670,"y":1820},{"x":3050,"y":0}]},"stone_count":15,`
    + `"material":"sandstone","friction":60,"loads":[{"place":370,"kilonewtons":20}],`
    + `"pins":[{"place":0,"across":500},{"place":500,"across":500},{"place":1000,"across":500}]}`

test "an older save or link opens with no fill, and its loads hung" {
  tab = open_tab("/")
  match each("link", "list of saves", "single save") {
    "link" => tab.visit(link_holding(older_study))
    "list of saves" => {
      tab.store(:local, "studies", "[{older_study}]")
      tab.reload()
    }
    else => {
      tab.store(:local, "study", older_study)
      tab.reload()
    }
  }

  expect shows(tab, :pointed) and not tab.is_checked("Fill over the arch")
  expect tab.value("Position of load 1") == "hung"
  expect main_forces(tab) == [145.4, 19.5, 76.5, 68.9]
}

fn damaged_studies() -> List<Text> {
  var crossed = copy opening
  crossed.shape.outer[3].y = 100
  ["nonsense", json.encode(crossed), json.encode(opening).replace(":15,", ":100000,")]
}

test "a damaged link is turned down" {
  tab = open_tab(link_holding(damaged_studies()[each(0..3)]))
  expect tab.is_visible("That link doesn’t hold an arch that can be built.")
  expect figure(tab, "Thrust") == 30.4
}

test "a damaged save gives way to the opening arch" {
  set_time_limit(120s)
  tab = open_tab("/")
  damaged = damaged_studies()[each(0..3)]
  if each(true, false) {
    tab.store(:local, "study", damaged)
  } else {
    tab.store(:local, "studies", "[{damaged}]")
  }

  tab.reload()
  expect figure(tab, "Thrust") == 30.4
}

test "if the browser's storage is full, the page says so and goes on" {
  tab = open_tab("/")
  tab.set_storage_full(true)
  tab.click("Pointed")
  tab.click("Flat")
  expect shows(tab, :flat) and tab.screen().contains("save")
}
