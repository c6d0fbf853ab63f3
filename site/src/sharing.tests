import test_tabs { BrowserTab, css, open_tab }
import ./steps { figure, headline }
import ./study/presets { Preset, opening }

with test_tabs

test "work outlasts a reload, and so does undoing it" {
  tab = open_tab("/")
  tab.click("Find the safest line")
  tab.reload()
  expect headline(tab) == "This line fits"

  tab.click("Start over")
  expect headline(tab) == "This line doesn’t fit"
  tab.click("Undo")
  tab.reload()
  expect headline(tab) == "This line fits"
}

test "a link opens the same study for a friend, once, and Undo brings back their own" {
  tab = open_tab("/")
  tab.click("Pointed")
  tab.click("Least thrust")
  tab.click("Copy link")
  link = tab.copied() else panic("nothing was copied")
  expect link.starts_with("http")

  friend = open_tab("/", browser: "friend")
  friend.click("Remove load 1")
  friend.visit("/?{link.cut('?').1 else ""}")
  expect friend.texts(css(".figures dd")) == tab.texts(css(".figures dd"))
  friend.click("Undo")
  friend.reload()
  expect friend.is_visible("The arch carries only its own weight.")
}

fn link_to(plan: Study) -> Text { "/?study={codec.base64_url(json.encode(plan))}" }

fn shows(tab: BrowserTab, preset: Preset) -> Bool {
  tab.attribute(preset.label, "aria-pressed") == "true"
}

test "someone who looks at a link can still get their own study back on the next visit" {
  tab = open_tab("/")
  tab.click("Pointed")
  tab.visit(link_to(Study { shape: Preset.flat.shape() }))
  tab.close()

  later = open_tab("/")
  expect shows(later, :flat)
  later.click("Open study 1")
  expect shows(later, :pointed)
}

test "an edit in a tab that was left open doesn't erase what was made in another" {
  forgotten = open_tab("/")
  tab = open_tab("/")
  tab.click("Pointed")
  tab.close()

  forgotten.click("Hang a load")
  forgotten.reload()
  forgotten.click("Open study 1")
  expect shows(forgotten, :pointed)
}

fn damaged_studies() -> List<Text> {
  var crossed = copy opening
  crossed.shape.outer[3].y = 100
  ["nonsense", json.encode(crossed), json.encode(opening).replace(":15,", ":100000,")]
}

test "a damaged link is turned down" {
  tab = open_tab("/?study={codec.base64_url(damaged_studies()[each(0..3)])}")
  expect tab.is_visible("That link doesn’t hold an arch that can be built.")
  expect figure(tab, "Thrust") == 30.4
}

test "a damaged save gives way to the opening arch" {
  tab = open_tab("/")
  tab.store(:local, "study", damaged_studies()[each(0..3)])
  tab.reload()
  expect figure(tab, "Thrust") == 30.4
}
