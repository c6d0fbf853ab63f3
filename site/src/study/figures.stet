// The figures that sum a line up.
import ./analysis { Analysis }
import ./reading { most_used }

// Forces are in newtons, and what's used is a fraction of its limit.
pub data LineFigures {
  thrust: F64? = none,
  left_support: F64? = none,
  right_support: F64? = none,
  thickness_used: F64? = none,
  friction_used: F64? = none,
}

pub fn figures_of(shown: Analysis) -> LineFigures {
  // A line that doesn't exist has no figures.
  claim if shown.trial.verdict is none { identical(result, LineFigures {}) }

  // One that does has its forces, and has the others too unless it pulls on a joint.
  claim if shown.trial.verdict is not none {
    is_pressed = shown.readings.all(joint => joint.bearing is not none)
    result.thrust is not none
      and result.left_support is not none
      and result.right_support is not none
      and (result.thickness_used is not none) == is_pressed
      and (result.friction_used is not none) == is_pressed
  }

  readings = shown.readings
  LineFigures {
    thrust: readings.first()?.force.x,
    left_support: readings.first()?.force.y,
    right_support: readings.last().map(it => -it.force.y),
    thickness_used: most_used(readings, it => it.thickness_used()),
    friction_used: most_used(readings, it => it.friction_used),
  }
}
