// Proposes pins for a goal. This works in floating point and proves nothing, so whatever it
// proposes is judged like any other line.
import ../statics/arch { Arch }
import ../study/pins { Pins }
import ./ellipsoid { Ellipsoid, Triple }
import ./limits { Demands, Tightest, demands_at, tightest }
import ./pinning { pin_down }

// If a straight line fits in an arch, it can take any thrust. So the search has to stop somewhere,
// and stops at this many times the whole weight.
pub const max_thrust = 10.0

const starting_radius = 500.0

// Each cut removes about a sixth of the volume, so these leave far less than a millimetre of doubt.
const cuts = 450

// `allowance` is the fraction of the thickness and of the friction that a line may use.
pub type Aim = least_used | least_thrust(allowance: F64) | most_thrust(allowance: F64)

// A line's cost, which is infinite if it's out of bounds, and a direction in which that's no less.
fn cost_of(joints: [Demands], line: Triple, aim: Aim) -> (F64, Triple) {
  if line.a > max_thrust { return (F64.infinity(), Triple(1.0, 0.0, 0.0)) }

  Tightest { used, worse } = tightest(joints, line)
  match aim {
    :least_used => (used, worse)
    :least_thrust(allowance) if used <= allowance => (line.a, Triple(1.0, 0.0, 0.0))
    :most_thrust(allowance) if used <= allowance => (-line.a, Triple(-1.0, 0.0, 0.0))
    else => (F64.infinity(), worse)
  }
}

fn best_line(joints: [Demands], aim: Aim) -> Triple? {
  var region = Ellipsoid.ball(starting_radius)
  var best: Triple? = none, least = F64.infinity()
  for _ in 0..cuts {
    (cost, worse) = cost_of(joints, region.centre, aim)
    if cost < least { (best, least) = (region.centre, cost) }
    region.cut(worse)
  }

  best
}

pub fn propose(loaded: Arch, aim: Aim) -> Pins? {
  joints = List.filled_by(loaded.joints.size, joint => demands_at(loaded, joint))
  pin_down(loaded, joints, try best_line(joints, aim), keeps_thrust: aim != :least_used)
}
