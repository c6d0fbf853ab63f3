// Chooses three pins whose line is as good as the optimiser's.
//
// A pin is rounded to a millimetre, and what that does to the line depends on where the pin is.
// Beside a heavy load on a springing, half a millimetre can throw the line out of the crown. So
// the pins start at the springings and the crown, and move to other joints if that spoils the line.
import ../geometry/vec { Vec }
import ../statics/arch { Arch }
import ../study/pins { Pin, Pins, joints_of, max_across, min_across, waypoint_at, whole }
import ./ellipsoid { Triple }
import ./limits { Demands, Linear, tightest }

// Rounding may cost this fraction of a limit, or of the thrust, before the pins are moved.
const tolerance = 0.005

// Under a great thrust, a slight tilt moves a lot of weight from one support to the other.
const fine_tolerance = 0.001

// The places that the pins start from. Moving one at a time can get stuck, so there are several.
const starts = [[0, 500, 1000], [100, 500, 900], [0, 350, 700], [300, 650, 1000]]

// How many pins are tried on each joint, to each side of the line.
const spread = 2
const max_rounds = 8

// A pin that might be chosen. `turning` is zero for the lines that pass through it.
data Peg { joint: Int, pin: Pin, turning: Linear }

// What the pins' line should share with the optimiser's. With just the thrust, it only has to fit.
pub type Keeps = safety | thrust | both

// The most that the pins' line should use of any limit, and the thrust that it should have.
data Wanted { keeps: Keeps, used: F64, thrust: F64 }

// How far a line is from what's wanted. Its limits matter more than its thrust.
data Shortfall { used: F64, thrust: F64 }
Shortfall is Ordered

const no_shortfall = Shortfall { used: 0.0, thrust: 0.0 }

data Choice { pegs: List<Peg>, shortfall: Shortfall }

pub fn pin_down(loaded: Arch, joints: [Demands], ideal: Triple, keeps: Keeps) -> Pins {
  used = tightest(joints, ideal).used
  slack = if keeps == :both { fine_tolerance } else { tolerance }
  as_safe = if used <= 1.0 { min(used + slack, 1.0) } else { used * (1.0 + slack) }
  wanted = Wanted { keeps, used: if keeps == :thrust { 1.0 } else { as_safe }, thrust: ideal.a }

  var best = choose(loaded, joints, ideal, wanted, starts[0])
  for start in starts[1..] {
    if best.shortfall.used == 0.0 { break }
    other = choose(loaded, joints, ideal, wanted, start)
    if other.shortfall < best.shortfall { best = other }
  }

  best.pegs.sorted_by(peg => peg.joint).map(peg => peg.pin)
}

// Swaps one peg at a time for a better one, until the line is good enough or no swap helps.
fn choose(loaded: Arch, joints: [Demands], ideal: Triple, wanted: Wanted, start: [Int]) -> Choice {
  places: Pins = start.map(place => Pin { place, across: 0 })
  var pegs = joints_of(places, loaded.stones.size).map(at => peg_near(loaded, joints, ideal, at, 0))
  var least = wanted.shortfall(joints, pegs[0], pegs[1], pegs[2])
  if least == no_shortfall { return Choice { pegs, shortfall: least } }

  var spares = List<Peg>()
  for joint in 0..joints.size {
    for steps in -spread..=spread { spares.push(peg_near(loaded, joints, ideal, joint, steps)) }
  }

  for _ in 0..max_rounds {
    before = least
    for at in 0..3 {
      if least == no_shortfall { break }

      (second, third) = (pegs[(at + 1) % 3], pegs[(at + 2) % 3])
      for spare in spares {
        if spare.joint == second.joint or spare.joint == third.joint { continue }
        shortfall = wanted.shortfall(joints, spare, second, third)
        if shortfall < least { (pegs[at], least) = (spare, shortfall) }
      }
    }

    if least == before { break }
  }

  Choice { pegs, shortfall: least }
}

// The pin that's about `steps` millimetres outward of where a line crosses a joint.
fn peg_near(loaded: Arch, joints: [Demands], line: Triple, joint: Int, steps: Int) -> Peg {
  (bed, demands) = (loaded.joints[joint], joints[joint])
  crossing = (demands.off_centre.at(line) / demands.pressure.at(line) + 1.0) / 2.0 * F64(whole)
  step = max(F64(whole) / (Vec.at(bed.outer) - Vec.at(bed.inner)).length(), 1.0)
  across = (crossing + F64(steps) * step).round().to_int_clamped(min_across, max_across)
  point = Vec.at(waypoint_at(loaded, joint, across).point) / 1000.0
  turning = demands.upward * point.x - demands.rightward * point.y - demands.moment
  Peg { joint, pin: Pin.on_joint(joint, loaded.stones.size, across), turning }
}

fn Wanted.shortfall(self, joints: [Demands], a: Peg, b: Peg, c: Peg) -> Shortfall {
  line = where_zero(a.turning, b.turning, c.turning)
    else return Shortfall { used: F64.infinity(), thrust: 0.0 }
  excess = max(tightest(joints, line).used - @used, 0.0)
  drift = max((line.a - @thrust).abs() - @thrust.abs() * tolerance, 0.0)
  match @keeps {
    :safety => Shortfall { used: excess, thrust: 0.0 }
    :thrust => Shortfall { used: excess, thrust: drift }

    // These are added, and the thrust counts double, or it would be given up for a little safety.
    :both => Shortfall { used: excess + 2.0 * drift / @thrust, thrust: 0.0 }
  }
}

// The line for which three quantities are all zero, by Cramer's rule, if there's just one.
fn where_zero(a: Linear, b: Linear, c: Linear) -> Triple? {
  (for_a, for_b, for_c) = (b.slope.cross(c.slope), c.slope.cross(a.slope), a.slope.cross(b.slope))
  determinant = a.slope.dot(for_a)
  if determinant.abs() < 1e-9 { return none }
  (for_a * a.offset + for_b * b.offset + for_c * c.offset) / -determinant
}
