// Helpers for the page tests.
import test_tabs { BrowserTab, css }

pub fn headline(tab: BrowserTab) -> Text { tab.texts(css(".banner h2")).join("") }

pub fn findings(tab: BrowserTab) -> Text { tab.texts(css(".findings")).join("") }

// The number under a label, without its unit.
pub fn figure(tab: BrowserTab, label: Str) -> F64 {
  at = tab.texts(css(".figures dt")).find(label) else panic("there's no such figure")
  text = tab.texts(css(".figures dd"))[at]
  text.replace(" kN", "").replace("%", "").to_float() else panic("the figure isn't a number")
}

pub fn number(tab: BrowserTab, selector: Str, attribute: Str) -> F64 {
  tab.attribute(css(selector), attribute)?.to_float() else panic("there's no such number")
}

pub fn is_about(found: F64, expected: F64, within: F64 = 0.2) -> Bool {
  (found - expected).abs() <= within
}
