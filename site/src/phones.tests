// The page on small touch screens.
import test_tabs { BrowserTab, css, open_tab, wait }
import ./drawing/grips { weight_reach, weight_scale }
import ./drawing/sheet { millimetres_per_pixel, millimetres_per_unit }
import ./geometry/vec { Vec }
import ./steps { drawing, figure, headline, link_to, open_touch_screen }
import ./study/assorted { massive }
import ./study/presets { Preset, opening }
import ./study/study { Fill, Load, Study }

with test_tabs

data Phone { tab: BrowserTab, width: F64, height: F64 }

// No study has a taller drawing.
const tallest = Study {
  shape: massive,
  fill: Fill { is_on: true },
  loads: [Load { place: 370, kilonewtons: 20, mounting: :on_top }],
}

fn open_phone(size: (Int, Int)) -> Phone {
  Phone { tab: open_touch_screen(size: size), width: F64(size.0), height: F64(size.1) }
}

fn Phone.scrolled(self) -> F64 { -@tab.bounding_box(css("html")).y }

// `from` and `to` are fractions of the screen's height. Returns false if the page didn't move.
fn Phone.swipe(self, x: F64, from: F64, to: F64) -> Bool {
  before = @scrolled()
  @tab.finger_down(css("html"), x, before + from * @height)
  @tab.finger_move(css("html"), x, before + to * @height)
  @tab.finger_up()
  @scrolled() != before
}

test "on a sideways phone, a thumb swipes down the whole page and back, and edits nothing" {
  set_time_limit(120s)
  phone = open_phone(each((667, 375), (740, 360), (640, 360)))
  (tab, has_fill) = (phone.tab, each(false, true))
  if has_fill {
    tab.click("Fill over the arch")
    tab.reload()
  }

  total = if has_fill { 295.9 } else { 156.9 }
  while phone.swipe(40.0, 0.1, 0.9) {}
  while phone.swipe(phone.width - 40.0, 0.9, 0.1) {}
  table = tab.bounding_box(css(".joints"))
  expect table.y + table.height <= phone.height

  while phone.swipe(40.0, 0.1, 0.9) {}
  expect phone.scrolled() == 0.0
  expect figure(tab, "Total weight") == total and tab.is_disabled("Undo")

  before = tab.attribute("Point B", "transform")
  tab.finger_down(drawing(), 34.5, -328.2)
  tab.finger_move(drawing(), 36.0, -350.0)
  tab.finger_up()
  expect tab.attribute("Point B", "transform") != before
}

// The drawing doesn't scroll under a finger, so it mustn't ever fill the screen.
test "on any screen, the drawing leaves a thumb's width beside it, or above and below it" {
  set_time_limit(120s)
  tab = open_touch_screen(address: link_to(each(opening, tallest)), size: (320, 320))
  for width in 320..=960 by 55 {
    for height in 320..=800 by 60 {
      tab.resize(width, height)
      frame = tab.bounding_box(drawing())
      beside = max(frame.x, F64(width) - frame.x - frame.width)
      expect max(beside, F64(height) - frame.height) >= 44.0
    }
  }
}

test "on a sideways phone, a finger drags a point, a handle, the stones, a load and the surface" {
  set_time_limit(120s)
  tab = open_touch_screen(size: (640, 360))
  tab.click("Fill over the arch")
  for (label, x, y) in [
    ("Point C", 330.0, 0.0),
    ("Hanging load 1", -119.0, -180.0),
    ("Surface of the fill", 440.0, -390.0),
    ("Handle 6 of the inner curve", 304.0, -128.0),  // This is on the stones beside it.
    ("Handle 4 of the outer curve", 0.0, -387.0),
  ] {
    before = tab.attribute(label, "transform")
    tab.finger_down(drawing(), x, y)
    tab.finger_move(drawing(), x - 15.0, y - 25.0)
    tab.finger_up()
    expect tab.attribute(label, "transform") != before
  }
}

test "on a sideways phone, the usual sheet fits the screen's height" {
  size = each((667, 375), (740, 304), (568, 270))
  expect open_touch_screen(size: size).bounding_box(drawing()).height <= F64(size.1)
}

test "a weight that's held on a phone is within a unit of the reach that the sheet allows for" {
  tab = open_tab("/")
  tab.resize(390, 800)
  tab.hover("Hanging load 1")
  wait(1s)
  knob = tab.bounding_box(css(".weight .knob"))
  scale = millimetres_per_pixel(tab.bounding_box(drawing()).width) / weight_scale(20)
  spare = weight_reach - Vec(knob.width, knob.height) * (scale / 2.0)
  expect [spare.x, spare.y].all(it => 0.0 <= it <= millimetres_per_unit)
}

// Whether the headline and the sentence with the limit are all on the screen, below the drawing.
fn shows_answer(tab: BrowserTab, height: Int) -> Bool {
  frame = tab.bounding_box(drawing())
  tab.bounding_boxes(css(".banner :is(h2, .load-limit)")).all(box => {
    max(frame.y + frame.height, 0.0) <= box.y and box.y + box.height <= F64(height)
  })
}

test "on a short phone, the greatest load's headline and sentence are in view" {
  set_time_limit(120s)
  size = each((375, 553), (360, 560), (390, 664), (667, 375))
  tab = open_touch_screen(size: size)
  tab.tap("Pointed")
  tab.tap("Fill over the arch")
  tab.type("Position of load 1", "On top")
  tab.tap("Greatest load for load 1")
  expect headline(tab) == "This line fits" and tab.has_text(css(".load-limit"), "load 1 at 99 kN")
  expect shows_answer(tab, size.1)
}

// What a browser leaves of some phones' screens, upright and sideways.
const screens = [
  (320, 454), (360, 480), (375, 553), (414, 628), (430, 740), (400, 480), (568, 270), (740, 304),
  (844, 340), (932, 430), (390, 800), (700, 360),
]

// These give each of the three sentences, under drawings of several heights.
const answered = [
  opening,
  Study { ..opening, fill: Fill { is_on: true } },
  tallest,
  Study { ..tallest, shape: Preset.horseshoe.shape(), friction: 5 },
]

test "on any small screen, every answer about the greatest load starts in view" {
  set_time_limit(120s)
  (link, has_touch) = (link_to(each(answered)), each(true, false))
  tab = if has_touch { open_touch_screen(address: link, size: screens[0]) } else { open_tab(link) }
  button = "Greatest load for load 1"
  for (width, height) in screens {
    tab.resize(width, height)
    if has_touch { tab.tap(button) } else { tab.click(button) }
    expect tab.is_visible(css(".load-limit")) and shows_answer(tab, height)
  }
}
