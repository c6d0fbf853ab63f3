// Helpers for the page tests.
import test_tabs { BrowserTab, css }
import ./geometry/vec { Vec }

pub fn headline(tab: BrowserTab) -> Text { tab.texts(css(".banner h2")).join("") }

pub fn findings(tab: BrowserTab) -> Text { tab.texts(css(".findings")).join("") }

// The number under a label, without its unit.
pub fn figure(tab: BrowserTab, label: Str) -> F64 {
  at = tab.texts(css(".figures dt")).find(label) else panic("there's no such figure")
  amount(tab.texts(css(".figures dd"))[at])
}

pub fn amount(text: Str) -> F64 {
  text.cut(' ').0.replace("%", "").to_float() else panic("the figure isn't a number")
}

pub fn number(tab: BrowserTab, selector: Str, attribute: Str) -> F64 {
  tab.attribute(css(selector), attribute)?.to_float() else panic("there's no such number")
}

// The corners of a polyline, in the sheet's units.
pub fn points_of(tab: BrowserTab, selector: Str) -> List<Vec> {
  points = tab.attribute(css(selector), "points") else panic("there's no such polyline")
  points.split(' ')
    .list()
    .map(pair => Vec(amount(pair.cut(',').0), amount(pair.cut(',').1 else "")))
}

// The ends of the line's pieces, from the left.
pub fn drawn_line(tab: BrowserTab) -> List<Vec> {
  List
    .filled_by(tab.count(css(".elevation .thrust")), at => at + 1)
    .flat_map(part => points_of(tab, ".elevation :nth-child({part} of .thrust)"))
}

pub fn is_about(found: F64, expected: F64, within: F64 = 0.2) -> Bool {
  (found - expected).abs() <= within
}

pub fn drawing() -> Text { css(".elevation") }

// Points are given in metres, with y upward.
pub fn point(tab: BrowserTab, x: F64, y: F64) { tab.point_at(drawing(), x * 100.0, y * -100.0) }

// Starts a drag, and leaves the button down.
pub fn pull(tab: BrowserTab, from: (F64, F64), to: (F64, F64)) {
  point(tab, from.0, from.1)
  tab.pointer_down()
  point(tab, to.0, to.1)
}

pub fn drag(tab: BrowserTab, from: (F64, F64), to: (F64, F64)) {
  pull(tab, from, to)
  tab.pointer_up()
}
