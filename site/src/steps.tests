// Helpers for the page tests.
import codec
import json
import test_tabs { BrowserTab, css, open_blank_tab, open_tab }
import ./geometry/vec { Vec }
import ./study/presets { Preset }
import ./study/shelf { Entry }
import ./study/study { Study }

// Opens the page on a study that an earlier visit saved.
pub fn open_saved(plan: Study) -> BrowserTab {
  tab = open_tab("/")
  entries: List<Entry> = [Entry(plan, "an earlier tab")]
  tab.store(:local, "studies", json.encode(entries))
  tab.reload()
  tab
}

// `size` is the screen's width and height, if that matters.
pub fn open_touch_screen(address: Str = "/", size: (Int, Int)? = none) -> BrowserTab {
  tab = open_blank_tab()
  tab.add_touch_screen()
  if size is some((width, height)) { tab.resize(width, height) }
  tab.visit(address)
  tab
}

pub fn link_to(plan: Study) -> Text { link_holding(json.encode(plan)) }

// A link with any text in place of a study's.
pub fn link_holding(text: Str) -> Text { "/?study={codec.base64_url(text)}" }

// Presses "Copy link", and gives the link as an address that another tab can visit.
pub fn copied_link(tab: BrowserTab) -> Text {
  tab.click("Copy link")
  link = tab.copied() else panic("nothing was copied")
  if not link.starts_with("http") { panic("the link isn't a whole address") }
  "/?{link.cut('?').1 else panic("the link holds no study")}"
}

pub fn headline(tab: BrowserTab) -> Text { tab.texts(css(".banner h2")).join("") }

// Whether the ring has a preset's shape.
pub fn shows(tab: BrowserTab, preset: Preset) -> Bool {
  tab.attribute(preset.label, "aria-pressed") == "true"
}

pub fn findings(tab: BrowserTab) -> Text { tab.texts(css(".findings")).join("") }

// The number under a label, without its unit.
pub fn figure(tab: BrowserTab, label: Str) -> F64 {
  at = tab.texts(css(".figures dt")).find(label) else panic("there's no such figure")
  amount(tab.texts(css(".figures dd"))[at])
}

// The stones, the fill and the loads.
pub fn weight_parts(tab: BrowserTab) -> List<F64> { tab.texts(css(".parts dd")).map(amount) }

// The total weight, the thrust and the two supports.
pub fn main_forces(tab: BrowserTab) -> List<F64> { tab.texts(css(".figures dd"))[..4].map(amount) }

pub fn weight_so_far(tab: BrowserTab, joint: Int) -> F64 {
  amount(tab.texts(css("tr[data-joint='{joint}'] td"))[1])
}

// The kilonewtons of each stretch of the force polygon that has a class, going by its height.
pub fn stacked(tab: BrowserTab, class: Str) -> List<F64> {
  last = tab.count(css(".ray")) - 1
  whole = number(tab, ".ray[data-joint='{last}']", "y2") - number(tab, ".ray[data-joint='0']", "y2")
  scale = figure(tab, "Total weight") / whole
  List.filled_by(tab.count(css(".forces .{class}")), at => {
    number(tab, ".forces :nth-child({at + 1} of .{class})", "height") * scale
  })
}

// Forces may differ by 0.1 kN.
pub fn are_about(found: [F64], expected: [F64]) -> Bool {
  found.size == expected.size
    and List.filled_by(found.size, at => found[at] - expected[at]).all(it => it.abs() <= 0.1001)
}

pub fn amount(text: Str) -> F64 {
  text.cut(' ').0.replace("%", "").to_float() else panic("the figure isn't a number")
}

pub fn number(tab: BrowserTab, selector: Str, attribute: Str) -> F64 {
  tab.attribute(css(selector), attribute)?.to_float() else panic("there's no such number")
}

// The corners of a polyline, in the sheet's units.
pub fn points_of(tab: BrowserTab, selector: Str) -> List<Vec> {
  points = tab.attribute(css(selector), "points") else panic("there's no such polyline")
  points.split(' ')
    .list()
    .map(pair => Vec(amount(pair.cut(',').0), amount(pair.cut(',').1 else "")))
}

// The ends of the line's pieces, from the left.
pub fn drawn_line(tab: BrowserTab) -> List<Vec> {
  List
    .filled_by(tab.count(css(".elevation .thrust")), at => at + 1)
    .flat_map(part => points_of(tab, ".elevation :nth-child({part} of .thrust)"))
}

pub fn is_about(found: F64, expected: F64, within: F64 = 0.2) -> Bool {
  (found - expected).abs() <= within
}

pub fn drawing() -> Text { css(".elevation") }

// Whether all that a selector matches is inside the drawing.
pub fn is_in_view(tab: BrowserTab, selector: Str) -> Bool {
  frame = tab.bounding_box(drawing())
  tab.bounding_boxes(css(selector)).all(box => {
    frame.x <= box.x
      and box.x + box.width <= frame.x + frame.width
      and frame.y <= box.y
      and box.y + box.height <= frame.y + frame.height
  })
}

// Points are given in metres, with y upward.
pub fn point(tab: BrowserTab, x: F64, y: F64) { tab.point_at(drawing(), x * 100.0, y * -100.0) }

// Starts a drag, and leaves the button down.
pub fn pull(tab: BrowserTab, from: (F64, F64), to: (F64, F64)) {
  point(tab, from.0, from.1)
  tab.pointer_down()
  point(tab, to.0, to.1)
}

pub fn drag(tab: BrowserTab, from: (F64, F64), to: (F64, F64)) {
  pull(tab, from, to)
  tab.pointer_up()
}
