// Several tabs, and later visits, which all share the browser's storage.
import random
import test_tabs { BrowserTab, css, open_tab }
import ./steps { figure, shows }

with test_tabs

const stones = "Number of stones"

// `has_saved` is false while the tab still shows the study that it opened on.
data Visit { tab: BrowserTab, has_saved: Bool = false }

// The other studies, each known by its number of stones.
fn listed(tab: BrowserTab) -> List<Text> { tab.texts(css(".other span")).map(it => it.cut(' ').0) }

// A closed tab can do nothing to save its study, so it stands for one that's asleep too. There are
// few studies to choose from, so the tabs often arrive at the same one.
test "whatever other tabs do, each closed tab's study is still kept, and is listed once" {
  set_time_limit(120s)
  var rng = random.new(each(0..6)), left = Set<Text>()
  var visits = List.filled_by(2, _ => Visit { tab: open_tab("/") })
  for _ in 0..40 {
    edit visit = visits[rng.below(2)]
    before = visit.tab.value(stones)
    match rng.below(10) {
      0 if visit.tab.is_enabled("Undo") => visit.tab.click("Undo")
      1 if visit.tab.is_enabled("Redo") => visit.tab.click("Redo")
      2 if not listed(visit.tab).is_empty() => visit.tab.click("Open study 1")
      3 => visit.tab.click("Start over")
      4 => {
        if visit.has_saved and before != "15" { left.add(before) }
        visit.tab.close()
        visit = Visit { tab: open_tab("/") }
        continue
      }
      else => visit.tab.type(stones, "{20 + rng.below(6)}")
    }

    if visit.tab.value(stones) != before { visit.has_saved = true }
    kept = listed(visit.tab) + [visit.tab.value(stones)]
    expect Set.of(kept).size == kept.size
    for count in left { expect kept.has(count) }
  }
}

test "a study that two tabs both made outlasts the one that goes on" {
  (first, second) = (open_tab("/"), open_tab("/"))
  for tab in [first, second] { tab.type(stones, "27") }
  (closed, open) = each((first, second), (second, first))
  closed.close()
  open.type(stones, "30")
  expect listed(open) == ["27"]
}

test "a run of edits in one tab leaves one study, through Undo, Redo and Start over" {
  set_time_limit(120s)
  earlier = open_tab("/")
  earlier.type(stones, "27")
  earlier.close()

  tab = open_tab("/")
  for step in ["Pointed", "Undo", "Redo", "Hang a load", "Start over", "Undo", "Least thrust"] {
    tab.click(step)
  }

  tab.type(stones, "30")
  expect listed(tab) == ["27"]

  // This begins a second study from the earlier visit's, and then edits her own two in turn.
  for count in ["31", "32", "33"] {
    tab.click("Open study 1")
    tab.type(stones, count)
  }

  tab.reload()
  expect listed(tab) == ["32", "27"]
}

test "a study that was discarded and brought back is still its own tab's" {
  earlier = open_tab("/")
  earlier.type(stones, "27")
  earlier.close()

  tab = open_tab("/")
  tab.type(stones, "30")
  for step in ["Discard study 1", "Bring it back", "Open study 1"] { tab.click(step) }
  tab.type(stones, "31")
  expect listed(tab) == ["30", "27"]
}

test "an edit in a tab that was left open doesn't erase what was made in another" {
  forgotten = open_tab("/")
  tab = open_tab("/")
  tab.click("Pointed")
  tab.close()

  forgotten.click("Hang a load")
  forgotten.reload()
  forgotten.click("Open study 1")
  expect shows(forgotten, :pointed)
}

test "a study outlasts its tab, when the next one starts over" {
  tab = open_tab("/")
  tab.click("Pointed")
  tab.type("Number of stones", "27")
  tab.close()

  later = open_tab("/")
  later.click("Start over")
  later.click("Flat")
  later.reload()
  expect shows(later, :flat) and figure(later, "Total weight") == 106.3
  expect later.texts(css(".other span")) == ["27 stones, 1 load"]
  later.click("Open study 1")
  expect shows(later, :pointed) and figure(later, "Total weight") == 145.4
}

test "two tabs that start from one study and take turns keep one study each" {
  first = open_tab("/")
  first.click("Pointed")
  expect first.count(css(".other")) == 0

  second = open_tab("/")
  second.click("Flat")
  expect second.texts(css(".other span")) == ["15 stones, 1 load"]
  for _ in 0..2 {
    first.click("Hang a load")
    second.press_in("Number of stones", "right")
  }

  first.close()
  second.reload()
  expect shows(second, :flat) and second.value("Number of stones") == "17"
  expect second.texts(css(".other span")) == ["15 stones, 3 loads"]
}

test "a reload is a new visit, whose edits leave the last one's study in the list" {
  tab = open_tab("/")
  tab.click("Pointed")
  tab.reload()
  for count in ["27", "30"] { tab.type(stones, count) }
  expect tab.texts(css(".other span")) == ["15 stones, 1 load"]
}

test "a study that another tab shows can't be edited away or discarded until that tab closes" {
  set_time_limit(120s)
  first = open_tab("/")
  first.type(stones, "27")
  second = open_tab("/")
  first.type(stones, "30")
  expect second.value(stones) == "27" and first.texts(css(".other span")) == ["27 stones, 1 load"]

  first.click("Discard study 1")
  expect listed(first) == ["27"]

  second.close()
  first.click("Discard study 1")
  first.reload()
  expect first.value(stones) == "30" and listed(first).is_empty()
}
