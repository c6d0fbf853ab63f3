// What the pointer and the arrow keys do in the drawing.
import ../bench
import ../geometry/vec { Vec }
import ../statics/arch { Point }
import ../study/analysis { Analysis }
import ../study/study { max_depth }
import ./grips { Grip }
import ./headroom { top_for }
import ./inspector
import ./sheet

const mouse_reach_pixels = 18.0
const finger_reach_pixels = 28.0
const wobble_pixels = 3.0
const least_reach_millimetres = 260.0

// Each move is worked out from where the drag began, so that rounding doesn't build up.
data Drag { pointer: Int, grip: Grip, from: Vec, start: Analysis, sheet_top: F64 }

var drag: Drag? = none
var has_moved = false
pub var mirrors = true

// Anything else that ends the edit, such as Undo, Escape or a slider, ends the drag too.
live ongoing = if bench.editor == :hand { @drag } else { none }
pub live held = @ongoing?.grip

// The sheet has room for the deepest fill, so the arch holds still while the surface moves. During
// a drag it only grows if it has to, and the pointer is measured on the sheet as it was.
live steady_top = @ongoing?.sheet_top else top_for(bench.current, max_depth)

pub live sheet_top =
  min(@steady_top, top_for(bench.current, bench.current.study.fill.depth_centimetres))

pub fn set_mirrors(is_on: Bool) { @mirrors = is_on }

pub fn press(event: PointerEvent) {
  is_second_finger = @ongoing is some(other) and other.pointer != event.id
  if event.button != 0 or is_second_finger { return }

  bench.commit()
  from = sheet.point_at(event.x, event.y, event.width, @steady_top)
  inspector.look_near(from)
  pixels = if event.touch { finger_reach_pixels } else { mouse_reach_pixels }
  reach = max(pixels * sheet.millimetres_per_pixel(event.width), least_reach_millimetres)
  grip = grips.grip_at(bench.current, from, reach) else return
  @drag = Drag { pointer: event.id, grip, from, start: bench.current, sheet_top: @steady_top }
  @has_moved = false
  bench.begin(:hand)
}

pub fn move(event: PointerEvent) {
  point = sheet.point_at(event.x, event.y, event.width, @steady_top)
  now = @ongoing else return inspector.look_near(point)
  if now.pointer != event.id { return }

  // A click or a tap often wobbles, and shouldn't change the arch.
  by = point - now.from
  slack = wobble_pixels * sheet.millimetres_per_pixel(event.width)
  if not @has_moved and by.length() < slack { return }

  @has_moved = true
  inspector.look_at(none)
  take_over(now.grip)
  bench.preview(grips.dragged(now.start, now.grip, by, @mirrors))
}

pub fn release(event: PointerEvent) {
  if @ongoing?.pointer == event.id { bench.commit() }
}

pub fn abandon(event: PointerEvent) {
  if @ongoing?.pointer == event.id { bench.cancel() }
}

pub fn nudge(grip: Grip, event: KeyEvent) {
  if event.ctrl or event.meta or event.alt { return }

  size = if event.shift { 2 } else { 20 }
  steps = match event.key {
    "ArrowLeft" => Point { x: -size, y: 0 }
    "ArrowRight" => Point { x: size, y: 0 }
    "ArrowUp" => Point { x: 0, y: size }
    "ArrowDown" => Point { x: 0, y: -size }
    else => return
  }

  event.prevent_default()
  take_over(grip)
  bench.change(grips.nudged(bench.current, grip, steps, @mirrors))
}

// Someone who moves a pin wants their own line, so the search has to let go of it.
fn take_over(grip: Grip) {
  if grip is :pin(_) { bench.set_keeps_searching(false) }
}
