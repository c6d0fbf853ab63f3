// The joints' limits, as the optimiser sees them.
//
// A line is three numbers: the left abutment's rightward push, its upward push and their moment.
// Every limit is linear in those, so the lines that fit form a convex set, with no false summits
// to get stuck on. Forces here are fractions of the whole weight, and lengths are in metres.
import ../geometry/vec { Vec }
import ../statics/arch { Arch }
import ./ellipsoid { Triple }

// A quantity that depends linearly on the line.
pub data Linear { slope: Triple, offset: F64 }
pub Linear is vector

pub fn Linear.at(self, line: Triple) -> F64 { @slope.dot(line) + @offset }

// The force across a joint, and what it asks of that joint. Neither of the last two may be larger
// than the pressure, in either direction.
pub data Demands {
  rightward: Linear,
  upward: Linear,
  moment: Linear,
  pressure: Linear,
  off_centre: Linear,
  sliding: Linear,
}

pub fn demands_at(loaded: Arch, joint: Int) -> Demands {
  total = F64(loaded.total_weight())
  burden = loaded.burden_before(joint)
  rightward = Linear { slope: Triple(1.0, 0.0, 0.0), offset: 0.0 }
  upward = Linear { slope: Triple(0.0, 1.0, 0.0), offset: -F64(burden.newtons) / total }
  moment = Linear { slope: Triple(0.0, 0.0, 1.0), offset: -F64(burden.moment) / total / 1000.0 }

  inner = Vec.at(loaded.joints[joint].inner) / 1000.0
  outer = Vec.at(loaded.joints[joint].outer) / 1000.0
  (middle, bed) = (inner.toward(outer, 0.5), outer - inner)
  Demands {
    rightward,
    upward,
    moment,
    pressure: rightward * bed.y - upward * bed.x,
    off_centre: (upward * middle.x - rightward * middle.y - moment) * 2.0,
    sliding: (rightward * bed.x + upward * bed.y) * (100.0 / F64(loaded.friction)),
  }
}

// The most that a line uses of any limit, and a direction in which that only gets worse.
pub data Tightest { used: F64, worse: Triple }

pub fn tightest(joints: [Demands], line: Triple) -> Tightest {
  var most = -1.0, worst = 0
  for at, joint in joints {
    pressure = joint.pressure.at(line)
    if pressure <= 0.0 {
      return Tightest { used: F64.infinity(), worse: -joint.pressure.slope }
    }

    used = max(joint.off_centre.at(line).abs(), joint.sliding.at(line).abs()) / pressure
    if used > most { (most, worst) = (used, at) }
  }

  joint = joints[worst]
  is_sliding = joint.sliding.at(line).abs() > joint.off_centre.at(line).abs()
  demand = if is_sliding { joint.sliding } else { joint.off_centre }
  Tightest {
    used: most,
    worse: demand.slope * demand.at(line).sign() - joint.pressure.slope * most,
  }
}
