// Proposes pins for a goal. This works in floating point and proves nothing, so whatever it
// proposes is judged like any other line.
//
// A line is three numbers: the left abutment's rightward push, its upward push and their moment.
// Every limit is linear in those, so the lines that fit form a convex set, with no false summits
// to get stuck on. Forces here are fractions of the whole weight, and lengths are in metres.
import ../geometry/vec { Vec }
import ../statics/arch { Arch }
import ../study/pins { Pin, Pins, max_across, min_across, whole }
import ./ellipsoid { Ellipsoid, Triple }

// If a straight line fits in an arch, it can take any thrust. So the search has to stop somewhere,
// and stops at this many times the whole weight.
pub const max_thrust = 10.0

const starting_radius = 500.0

// Each cut removes about a sixth of the volume, so these leave far less than a millimetre of doubt.
const cuts = 450

// `allowance` is the fraction of the thickness and of the friction that a line may use.
pub type Aim = least_used | least_thrust(allowance: F64) | most_thrust(allowance: F64)

// A quantity that depends linearly on the line.
data Linear { slope: Triple, offset: F64 }
Linear is vector

fn Linear.at(self, line: Triple) -> F64 { @slope.dot(line) + @offset }

// Neither demand on a joint may be larger than its pressure, in either direction.
data Demands { pressure: Linear, off_centre: Linear, sliding: Linear }

fn demands_at(loaded: Arch, joint: Int) -> Demands {
  total = F64(loaded.total_weight())
  burden = loaded.burden_before(joint)
  rightward = Linear { slope: Triple(1.0, 0.0, 0.0), offset: 0.0 }
  upward = Linear { slope: Triple(0.0, 1.0, 0.0), offset: -F64(burden.newtons) / total }
  moment = Linear { slope: Triple(0.0, 0.0, 1.0), offset: -F64(burden.moment) / total / 1000.0 }

  inner = Vec.at(loaded.joints[joint].inner) / 1000.0
  outer = Vec.at(loaded.joints[joint].outer) / 1000.0
  (middle, bed) = (inner.toward(outer, 0.5), outer - inner)
  Demands {
    pressure: rightward * bed.y - upward * bed.x,
    off_centre: (upward * middle.x - rightward * middle.y - moment) * 2.0,
    sliding: (rightward * bed.x + upward * bed.y) * (100.0 / F64(loaded.friction)),
  }
}

// The most that a line uses of any limit, and a direction in which that only gets worse.
fn tightest(joints: [Demands], line: Triple) -> (F64, Triple) {
  if line.a > max_thrust { return (F64.infinity(), Triple(1.0, 0.0, 0.0)) }

  var most = -1.0, worse = Triple(0.0, 0.0, 0.0)
  for joint in joints {
    pressure = joint.pressure.at(line)
    if pressure <= 0.0 { return (F64.infinity(), -joint.pressure.slope) }

    for demand in [joint.off_centre, joint.sliding] {
      used = demand.at(line) / pressure
      if used.abs() > most {
        most = used.abs()
        worse = demand.slope * used.sign() - joint.pressure.slope * most
      }
    }
  }

  (most, worse)
}

// A line's cost, which is infinite if it's out of bounds, and a direction in which that's no less.
fn cost_of(joints: [Demands], line: Triple, aim: Aim) -> (F64, Triple) {
  (used, worse) = tightest(joints, line)
  match aim {
    :least_used => (used, worse)
    :least_thrust(allowance) if used <= allowance => (line.a, Triple(1.0, 0.0, 0.0))
    :most_thrust(allowance) if used <= allowance => (-line.a, Triple(-1.0, 0.0, 0.0))
    else => (F64.infinity(), worse)
  }
}

fn best_line(joints: [Demands], aim: Aim) -> Triple? {
  var region = Ellipsoid.ball(starting_radius)
  var best: Triple? = none, least = F64.infinity()
  for _ in 0..cuts {
    (cost, worse) = cost_of(joints, region.centre, aim)
    if cost < least { (best, least) = (region.centre, cost) }
    region.cut(worse)
  }

  best
}

// The pins go at the springings and the crown, where rounding them disturbs the line least.
pub fn propose(loaded: Arch, aim: Aim) -> Pins? {
  count = loaded.stones.size
  joints = List.filled_by(count + 1, joint => demands_at(loaded, joint))
  line = try best_line(joints, aim)
  [0, (count + 1) / 2, count].map(joint => {
    across = (joints[joint].off_centre.at(line) / joints[joint].pressure.at(line) + 1.0) / 2.0
    Pin.on_joint(joint, count, (across * F64(whole)).round().to_int_clamped(min_across, max_across))
  })
}
