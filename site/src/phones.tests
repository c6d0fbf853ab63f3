// The page on small touch screens.
import test_tabs { BrowserTab, css, open_blank_tab }
import ./steps { drawing, figure }

with test_tabs

data Phone { tab: BrowserTab, width: F64, height: F64 }

fn open_phone(size: (Int, Int)) -> Phone {
  tab = open_blank_tab()
  tab.add_touch_screen()
  tab.resize(size.0, size.1)
  tab.visit("/")
  Phone { tab, width: F64(size.0), height: F64(size.1) }
}

fn Phone.scrolled(self) -> F64 { -@tab.bounding_box(css("html")).y }

// `from` and `to` are fractions of the screen's height. Returns false if the page didn't move.
fn Phone.swipe(self, x: F64, from: F64, to: F64) -> Bool {
  before = @scrolled()
  @tab.finger_down(css("html"), x, before + from * @height)
  @tab.finger_move(css("html"), x, before + to * @height)
  @tab.finger_up()
  @scrolled() != before
}

test "held sideways, a thumb swipes down the whole page and back, and edits nothing" {
  set_time_limit(120s)
  phone = open_phone(each((667, 375), (740, 360), (640, 360)))
  (tab, has_fill) = (phone.tab, each(false, true))
  if has_fill {
    tab.click("Fill over the arch")
    tab.reload()
  }

  total = if has_fill { 295.9 } else { 156.9 }
  while phone.swipe(40.0, 0.1, 0.9) {}
  while phone.swipe(phone.width - 40.0, 0.9, 0.1) {}
  table = tab.bounding_box(css(".joints"))
  expect table.y + table.height <= phone.height

  while phone.swipe(40.0, 0.1, 0.9) {}
  expect phone.scrolled() == 0.0
  expect figure(tab, "Total weight") == total and tab.is_disabled("Undo")

  before = tab.attribute("Point B", "transform")
  tab.finger_down(drawing(), 34.5, -328.2)
  tab.finger_move(drawing(), 36.0, -350.0)
  tab.finger_up()
  expect tab.attribute("Point B", "transform") != before
}
