// A second way to find which lines fit, which shares no code with the search or the judge.
//
// A line is the left abutment's thrust, its lift and their moment. Each joint gives that moment a
// floor and a ceiling, and there's a line just when every floor is under every ceiling. That leaves
// limits on the thrust and the lift alone, so the lines that fit are a polygon, which is cut out of
// a large rectangle.
import ../statics/arch { Arch }
import ../statics/samples { gable }
import ../study/built { arch_of }
import ../study/study { Study }

// Both are fractions of the whole weight.
data Push { thrust: F64, lift: F64 }

data Formula { per_thrust: F64, per_lift: F64, constant: F64 }
Formula is vector

fn Formula.at(self, push: Push) -> F64 {
  @per_thrust * push.thrust + @per_lift * push.lift + @constant
}

// The least and the most thrust, in newtons, of the lines that use no more than `allowance` of the
// thickness and of the friction, with a thrust of `min_thrust` to `max_thrust` times the weight.
// The defaults are no limit in practice, since a line with that much thrust sags less than a
// millimetre.
pub fn thrust_range(
  loaded: Arch,
  allowance: F64,
  max_thrust: F64 = 1e4,
  min_thrust: F64 = -1e3,
) -> (F64, F64)? {
  carried = loaded.fill + loaded.loads
  weights = loaded.stones.map(it => it.newtons) + carried.map(it => it.newtons)
  total = F64(weights.sum())
  var limits = List<Formula>(), floors = List<Formula>(), ceilings = List<Formula>()
  for at, joint in loaded.joints {
    behind = loaded.stones[..at].map(it => (it.newtons, it.x))
      + carried.filter(it => it.stone < at).map(it => (it.newtons, it.x))
    weight = F64(behind.sum(it => it.0)) / total
    moment = F64(behind.sum(it => it.0 * it.1)) / total
    (run, rise) = (F64(joint.outer.x - joint.inner.x), F64(joint.outer.y - joint.inner.y))

    // The abutment's moment, if the force crosses this joint near its outer and its inner face.
    [floor, ceiling] = [1.0 + allowance, 1.0 - allowance].map(twice => {
      (x, y) = (F64(joint.inner.x) + run * twice / 2.0, F64(joint.inner.y) + rise * twice / 2.0)
      Formula { per_thrust: -y, per_lift: x, constant: moment - weight * x }
    }) else panic("there are two")

    floors.push(floor)
    ceilings.push(ceiling)

    pressure = Formula { per_thrust: rise, per_lift: -run, constant: weight * run }
    shear = Formula { per_thrust: run, per_lift: rise, constant: -weight * rise }
    grip = pressure * (allowance * F64(loaded.friction) / 100.0)
    limits.extend([grip - shear, grip + shear])
  }

  for floor in floors { limits.extend(ceilings.map(ceiling => ceiling - floor)) }

  var region: List<Push> = [
    (min_thrust, -1e4),
    (max_thrust, -1e4),
    (max_thrust, 1e4),
    (min_thrust, 1e4),
  ].map(((thrust, lift)) => Push { thrust, lift })
  for limit in limits {
    if region.any(corner => limit.at(corner) < 0.0) { region = cut(region, limit) }
  }

  least = try region.min_by(corner => corner.thrust)
  most = try region.max_by(corner => corner.thrust)
  (least.thrust * total, most.thrust * total)
}

// The part of a convex polygon where a formula isn't negative.
fn cut(region: [Push], limit: Formula) -> List<Push> {
  var kept = List<Push>()
  for at, from in region {
    to = region[(at + 1) % region.size]
    (here, there) = (limit.at(from), limit.at(to))
    if here >= 0.0 { kept.push(from) }
    if (here >= 0.0) != (there >= 0.0) {
      part = here / (here - there)
      kept.push(Push {
        thrust: from.thrust + (to.thrust - from.thrust) * part,
        lift: from.lift + (to.lift - from.lift) * part,
      })
    }
  }

  kept
}

// How much of its limits the safest line uses. It's none if that's more than all of them.
pub fn least_used(loaded: Arch, max_thrust: F64 = 1e4, min_thrust: F64 = -1e3) -> F64? {
  _ = try thrust_range(loaded, 1.0, max_thrust, min_thrust)
  var low = 0.0, high = 1.0
  for _ in 0..14 {
    middle = (low + high) / 2.0
    if thrust_range(loaded, middle, max_thrust, min_thrust) is none {
      low = middle
    } else {
      high = middle
    }
  }

  high
}

// The study at the least friction that leaves it a line within `allowance`. If there's no such
// friction, it has the slider's greatest.
pub fn most_slippery(plan: Study, allowance: F64) -> Study {
  loaded = arch_of(plan)
  too_slippery = List
    .filled_by(95, at => 5 + at)
    .partition_point(it => thrust_range(Arch { ..loaded, friction: it }, allowance) is none)
  Study { ..plan, friction: 5 + too_slippery }
}

test "the model gives the gable's thrusts as they're worked out by hand" {
  // The weight acts 0.5 to 1.5 m from the foot, and the thrust 1.5 to 2.5 m above it.
  (friction, allowance, least, most) =
    each((100, 1.0, 200.0, 1000.0), (60, 1.0, 200.0, 600.0), (100, 0.8, 250.0, 800.0))
  range = thrust_range(gable(friction: friction), allowance) else panic("it stands")
  expect range.0.is_near(least, 1e-3) and range.1.is_near(most, 1e-3)
  expect thrust_range(gable(friction: 19), 1.0) is none
}
