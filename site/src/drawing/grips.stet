// The things in the drawing that can be moved: where each is, and what moving it does.
import ../geometry/curve { handle_count }
import ../geometry/ring { Face, encloses }
import ../geometry/vec { Vec, nearest_int }
import ../statics/arch { Point }
import ../study/analysis { Analysis }
import ../study/masonry { hook_at }
import ../study/pins { max_across, min_across, whole }
import ../study/standing { footing_at, outer_at }
import ../study/study { Study, depth_step, max_load_kilonewtons }
import ./sheet

// A `pair` is both curves at once, which is what's held when the stones themselves are dragged.
pub type Grip = pin(Int) | load(Int) | handle(Face, Int) | pair(Int) | surface

// Handles stand off from their curves, so that a pin on a face doesn't cover one.
const stalk_length = 270.0
const chain_length = 950.0

// A load on top stands on a post, which lifts it clear of the handles and the joints' numbers.
pub const post_length = 750.0

// Half the width and the height of the weight that loads.stet draws, in the sheet's units.
const weight_half_size = Vec(21.0, 17.0)

// The style sheets enlarge a knob by these: --knob-size in narrow.css, and --lift in drawing.css.
const phone_knob_size = 1.7
const held_lift = 1.2

// How many millimetres a weight reaches from its middle before weight_scale, where it's largest:
// held, on a phone. It's rounded up to whole units.
const largest_half_size = weight_half_size * (phone_knob_size * held_lift)

pub const weight_reach =
  Vec(largest_half_size.x.ceil(), largest_half_size.y.ceil()) * sheet.millimetres_per_unit

// The surface's knob is at the side of the sheet, where it's clear of the handles and the loads.
const surface_knob_x = 4400.0

// A pin that's dragged to within this many thousandths of a face lands exactly on it.
const snap = 25

pub fn position(shown: Analysis, grip: Grip) -> Vec {
  match grip {
    :pin(index) => Vec.at(shown.trial.waypoints[index].point)
    :load(index) => weight_position(shown, index)
    :pair(index) => shown.study.shape.pair(index).middle()
    :handle(face, index) => {
      rung = shown.study.shape.pair(index)
      stalk = (rung.outer - rung.inner).with_length(stalk_length)
      if face == :inner { rung.inner - stalk } else { rung.outer + stalk }
    }

    // Under a low ring the surface can be below the sheet, so its knob stops at the ground.
    :surface => Vec(surface_knob_x, max(surface_of(shown), sheet.ground))
  }
}

fn surface_of(shown: Analysis) -> F64 {
  shown.masonry.fill?.surface else panic("only fill has a surface")
}

// A load's hook, or the point that it stands on.
pub fn root_of(shown: Analysis, load: Int) -> Vec {
  shown.masonry.loads[load].footing?.point
    else hook_at(shown.masonry.ring, shown.study.loads[load].place)
}

pub fn weight_scale(kilonewtons: Int) -> F64 { 0.85 + F64(kilonewtons).sqrt() / 20.0 }

// At the side of the sheet, a large weight sits off centre on its post to stay in view.
fn weight_position(shown: Analysis, index: Int) -> Vec {
  (load, root) = (shown.study.loads[index], root_of(shown, index))
  if load.mounting == :hung { return root - Vec(0.0, chain_length) }

  limit = -sheet.left * sheet.millimetres_per_unit - weight_reach.x * weight_scale(load.kilonewtons)
  Vec(root.x.clamp(-limit, limit), root.y + post_length)
}

// What a press at `point` takes hold of: the nearest grip in reach, or else the stones, or else
// the fill's surface anywhere along it.
pub fn grip_at(shown: Analysis, point: Vec, reach: F64) -> Grip? {
  has_fill = shown.masonry.fill is not none
  var marked = List.filled_by(3, index => Grip.pin(index))
    + List.filled_by(shown.study.loads.size, index => Grip.load(index))
    + List.filled_by(handle_count, index => Grip.handle(:inner, index))
    + List.filled_by(handle_count, index => Grip.handle(:outer, index))
  if has_fill { marked.push(:surface) }

  nearest = try marked.min_by(grip => (position(shown, grip) - point).length())
  if (position(shown, nearest) - point).length() <= reach { return nearest }
  if not shown.masonry.stones.any(stone => encloses(stone.outline, point)) {
    return if has_fill and is_near_surface(shown, point, reach) { :surface } else { none }
  }

  pairs = List.filled_by(handle_count, index => Grip.pair(index))
  pairs.min_by(grip => (position(shown, grip) - point).length())
}

fn is_near_surface(shown: Analysis, point: Vec, reach: F64) -> Bool {
  (point.y - position(shown, :surface).y).abs() <= reach
    and point.x >= shown.masonry.top.leftmost() - reach
}

// The study after a grip has been dragged `by` so many millimetres.
pub fn dragged(start: Analysis, grip: Grip, by: Vec, mirrors: Bool) -> Study {
  match grip {
    :pin(index) => pin_near(start, index, position(start, grip) + by)
    :load(index) => load_near(start, index, root_of(start, index) + by)
    :handle(face, index) => start.study.reshaped([face], index, by.rounded(), mirrors)
    :pair(index) => start.study.reshaped(Face.all, index, by.rounded(), mirrors)
    :surface => {
      rise = position(start, grip).y + by.y - surface_of(start)
      start.study.with_surface_raised(nearest_int(rise / F64(depth_step * 10)))
    }
  }
}

fn pin_near(start: Analysis, index: Int, target: Vec) -> Study {
  (first, last) = start.study.pin_range(index)
  (low, high) = (F64(min_across) / F64(whole), F64(max_across) / F64(whole))
  joint = nearest_of(first, last, at => start.masonry.bed(at).distance_to(target, low, high))
  across = nearest_int(start.masonry.bed(joint).fraction_at(target) * F64(whole))
  snapped = [0, whole].first_where(face => (across - face).abs() <= snap)
  start.study.with_pin(index, joint, snapped else across)
}

fn load_near(start: Analysis, index: Int, target: Vec) -> Study {
  (built, mounting) = (start.masonry, start.study.loads[index].mounting)
  nearest = nearest_of(0, whole, place => {
    match mounting {
      :hung => sideways_gap(hook_at(built.ring, place), target)
      :on_top => {
        outer = outer_at(built.ring, place)
        foot = footing_at(outer.x, built.top, built.fill?.surface).point

        // A place under an overhang has the same foot as one above it, which is preferred.
        sideways_gap(foot, target) + (built.top.landing(outer.x).point.y - outer.y) / 10.0
      }
    }
  })

  start.study.with_place(index, nearest)
}

// Height counts for little, so that the weight stays under the pointer as it's drawn sideways.
fn sideways_gap(from: Vec, to: Vec) -> F64 { Vec(to.x - from.x, (to.y - from.y) / 10.0).length() }

pub fn nearest_of(first: Int, last: Int, distance: fn(Int) -> F64) -> Int {
  List.filled_by(last - first + 1, at => first + at).min_by(at => distance(at)) else first
}

// The study after an arrow key. A step is a millimetre for a handle, and a thousandth for a pin
// or a load. The surface has steps of its own.
pub fn nudged(shown: Analysis, grip: Grip, steps: Point, mirrors: Bool) -> Study {
  plan = shown.study
  match grip {
    :pin(index) => {
      joint = shown.trial.waypoints[index].joint + steps.x.sign()
      plan.with_pin(index, joint, plan.pins[index].across + steps.y)
    }
    :load(index) => {
      load = plan.loads[index]
      place = (load.place + steps.x).clamp(0, whole)
      kilonewtons = (load.kilonewtons + steps.y.sign()).clamp(1, max_load_kilonewtons)
      plan.with_place(index, place).with_weight(index, kilonewtons)
    }
    :handle(face, index) => plan.reshaped([face], index, steps, mirrors)
    :pair(index) => plan.reshaped(Face.all, index, steps, mirrors)
    :surface => plan.with_surface_raised(steps.y.sign())
  }
}
