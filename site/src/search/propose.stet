// Proposes pins for a goal. This works in floating point and proves nothing, so whatever it
// proposes is judged like any other line.
import ../statics/arch { Arch }
import ../study/pins { Pins }
import ./ellipsoid { Ellipsoid, Triple }
import ./limits { Demands, Tightest, demands_at, tightest }
import ./pinning { Keeps, pin_down }

// If a straight line fits in an arch, it can take any thrust. So the search has to stop somewhere.
// A ceiling is the most thrust that it tries, as a multiple of the whole weight.
pub const usual_ceiling = 10

// A thin lintel can need more. Past the last of these, a line sags too little to be pinned down.
const higher_ceilings: List<Int> = [30, 100, 300, 1000]

// The search starts from a ball that's this many times as large as its ceiling.
const starting_radius = 50.0

// Each cut removes about a sixth of the volume, so these leave far less than a millimetre of doubt.
const cuts = 450

// `allowance` is the fraction of the thickness and of the friction that a line may use. `thrust`
// is a multiple of the whole weight, and may be above the ceiling.
pub type Aim =
  | least_used
  | least_used_at(thrust: F64)
  | least_thrust(allowance: F64)
  | most_thrust(allowance: F64)

// A line's cost, which is infinite if it's out of bounds, and a direction in which that's no less.
fn cost_of(joints: [Demands], line: Triple, aim: Aim, ceiling: Int) -> (F64, Triple) {
  if line.a > F64(ceiling) and aim is not :least_used_at(_) {
    return (F64.infinity(), Triple(1.0, 0.0, 0.0))
  }

  Tightest { used, worse } = tightest(joints, line)
  match aim {
    :least_used | :least_used_at(_) => (used, worse)
    :least_thrust(allowance) if used <= allowance => (line.a, Triple(1.0, 0.0, 0.0))
    :most_thrust(allowance) if used <= allowance => (-line.a, Triple(-1.0, 0.0, 0.0))
    else => (F64.infinity(), worse)
  }
}

fn best_line(joints: [Demands], aim: Aim, ceiling: Int) -> Triple? {
  var region = match aim {
    :least_used_at(thrust) => Ellipsoid.disc(thrust, starting_radius * thrust)
    else => Ellipsoid.ball(starting_radius * F64(ceiling))
  }

  var best: Triple? = none, least = F64.infinity()
  for _ in 0..cuts {
    (cost, worse) = cost_of(joints, region.centre, aim, ceiling)
    if cost < least { (best, least) = (region.centre, cost) }
    region.cut(worse)
  }

  best
}

fn demands_of(loaded: Arch) -> List<Demands> {
  List.filled_by(loaded.joints.size, joint => demands_at(loaded, joint))
}

pub fn propose(loaded: Arch, aim: Aim, ceiling: Int) -> Pins? {
  joints = demands_of(loaded)
  keeps: Keeps = match aim {
    :least_used => :safety
    :least_used_at(_) => :both
    else => :thrust
  }

  pin_down(loaded, joints, try best_line(joints, aim, ceiling), keeps)
}

// What to try if the usual ceiling gave no line. There's nothing if no line fits under the highest.
pub fn further_ceilings(loaded: Arch) -> List<Int> {
  if best_case(loaded) <= 1.0 { higher_ceilings } else { [] }
}

// How much of its limits the safest line uses, under the highest ceiling and before it has pins.
fn best_case(loaded: Arch) -> F64 {
  joints = demands_of(loaded)
  line = best_line(joints, :least_used, higher_ceilings[higher_ceilings.size - 1])
    else return F64.infinity()
  tightest(joints, line).used
}
