// The three points through which the line must pass. Each is on the bed of a joint, so there's
// never any doubt about which side of it a stone is on.
import ../statics/arch { Arch, Point }
import ../statics/thrust { Waypoint, are_in_a_row, line_through, passes }
import ../statics/verdict { Verdict, judge, would_accept }

// Positions are in thousandths.
pub const whole = 1000
pub const min_across = -whole
pub const max_across = 2 * whole

// How far along the arch something is, from the left springing.
pub type Place = Int where 0 <= it <= whole

// How far across a joint something is, from the inner face. It may be outside the stone.
pub type Across = Int where min_across <= it <= max_across

// A pin is on the joint nearest to its place, so it doesn't wander as the stones are recut.
pub data Pin { place: Place, across: Across }
pub type Pins = List<Pin> where it.size == 3

pub const centred: Pins = [
  Pin { place: 0, across: whole / 2 },
  Pin { place: whole / 2, across: whole / 2 },
  Pin { place: whole, across: whole / 2 },
]

pub fn Pin.on_joint(joint: Int, stone_count: Int, across: Int) -> Pin {
  require 0 <= joint <= stone_count and stone_count > 0
  claim if stone_count <= whole / 2 { is_nearest(joint, result, stone_count) }
  claim if min_across <= across <= max_across { result.across == across }

  Pin { place: joint * whole / stone_count, across: across.clamp(min_across, max_across) }
}

// No other joint is nearer to the pin's place.
pub spec fn is_nearest(joint: Int, pin: Pin, stone_count: Int) -> Bool {
  -whole < 2 * (joint * whole - pin.place * stone_count) <= whole
}

// The pins' joints. Where two would share one, they're moved apart.
pub fn joints_of(pins: Pins, stone_count: Int) -> List<Int> {
  require stone_count >= 2
  claim result.size == 3 and 0 <= result[0] < result[1] < result[2] <= stone_count
  claim every wanted: List<Int> {
    if wanted.size == 3
        and wanted[0] < wanted[1] < wanted[2]
        and every at, pin in pins { is_nearest(wanted[at], pin, stone_count) } {
      result == wanted
    }
  }

  nearest = pins.map(pin => (pin.place * stone_count + whole / 2) / whole)
  middle = nearest[1].clamp(1, stone_count - 1)
  [nearest[0].clamp(0, middle - 1), middle, nearest[2].clamp(middle + 1, stone_count)]
}

// The waypoint is `across` thousandths of the way over its joint, to the nearest millimetre.
pub spec fn lies_across(arch: Arch, waypoint: Waypoint, across: Int) -> Bool {
  if not (0 <= waypoint.joint < arch.joints.size) { return false }

  (inner, outer) = (arch.joints[waypoint.joint].inner, arch.joints[waypoint.joint].outer)
  x_error = (waypoint.point.x - inner.x) * whole - (outer.x - inner.x) * across
  y_error = (waypoint.point.y - inner.y) * whole - (outer.y - inner.y) * across
  2 * x_error.abs() <= whole and 2 * y_error.abs() <= whole
}

pub fn waypoint_at(arch: Arch, joint: Int, across: Across) -> Waypoint {
  claim result.joint == joint and lies_across(arch, result, across)

  (inner, outer) = (arch.joints[joint].inner, arch.joints[joint].outer)
  point = Point { x: between(inner.x, outer.x, across), y: between(inner.y, outer.y, across) }
  Waypoint { joint, point }
}

fn between(from: Int, to: Int, thousandths: Int) -> Int {
  from + ((to - from) * thousandths + whole / 2).floor_div(whole)
}

// Three pins, and what came of the line through them.
pub type Trial {
  pub readonly pins: Pins,
  pub readonly waypoints: List<Waypoint>,
  pub readonly verdict: Verdict?,
}
  claim @waypoints.size == 3
  claim (@verdict is none)
    == are_in_a_row(@waypoints[0].point, @waypoints[1].point, @waypoints[2].point)
  claim if @verdict is some(judged) {
    every waypoint in @waypoints { passes(judged.arch, judged.line, waypoint) }
  }

pub fn try_pins(arch: Arch, pins: Pins) -> Trial {
  require arch.stones.size >= 2
  claim result.pins == pins
  claim result.waypoints.map(waypoint => waypoint.joint) == joints_of(pins, arch.stones.size)
  claim every at, pin in pins { lies_across(arch, result.waypoints[at], pin.across) }
  claim if result.verdict is some(judged) { judged.arch == arch }

  (a, b, c) = waypoints_of(arch, pins)
  Trial {
    pins,
    waypoints: [a, b, c],
    verdict: line_through(arch, a, b, c).map(line => judge(arch, line)),
  }
}

// Whether the line through just these pins is accepted. It's quicker than try_pins, for trying many
// that mostly don't fit.
pub fn pins_fit(arch: Arch, pins: Pins) -> Bool {
  require arch.stones.size >= 2
  claim if try_pins(arch, pins) returns trial { result == trial.is_accepted() }

  (a, b, c) = waypoints_of(arch, pins)
  line_through(arch, a, b, c) is some(line) and would_accept(arch, line)
}

fn waypoints_of(arch: Arch, pins: Pins) -> (Waypoint, Waypoint, Waypoint) {
  joints = joints_of(pins, arch.stones.size)
  (
    waypoint_at(arch, joints[0], pins[0].across),
    waypoint_at(arch, joints[1], pins[1].across),
    waypoint_at(arch, joints[2], pins[2].across),
  )
}

pub fn Trial.is_accepted(self) -> Bool {
  claim result == (@verdict is some(judged) and judged.is_accepted)

  @verdict?.is_accepted else false
}
