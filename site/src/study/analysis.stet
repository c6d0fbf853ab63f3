// A study with all that follows from it, so that no two parts of the page can disagree.
import ../geometry/vec { Vec }
import ./masonry { Masonry, build }
import ./pins { Pins, Trial, try_pins }
import ./reading { Reading, read_joints }
import ./study { Study }

// There are no readings if the pins don't settle a line.
pub type Analysis {
  pub readonly study: Study,
  pub readonly masonry: Masonry,
  pub readonly trial: Trial,
  pub readonly readings: List<Reading>,
}
  // Each part is what the one before it gives, so none can be left over from an earlier study.
  claim identical(build(@study), some(@masonry))
  claim @trial == try_pins(@masonry.arch, @study.pins) and @trial.pins == @study.pins
  claim if @trial.verdict is some(judged) {
    identical(@readings, read_joints(judged)) and @readings.size == judged.arch.joints.size
  } else {
    @readings.is_empty()
  }
  // The verdict is always about the arch as it is now.
  claim if @trial.verdict is some(judged) { judged.arch == @masonry.arch }

// This is none if nothing could be built to the study's shape.
pub fn analyse(plan: Study) -> Analysis? {
  claim (result is none) == (build(plan) is none)
  claim if result is some(made) { made.study == plan }

  analysis_of(plan, try build(plan))
}

// The same stones and loads, with the line through other pins.
pub fn Analysis.with_pins(self, moved: Pins) -> Analysis {
  claim result.study == Study { ..@study, pins: moved } and identical(result.masonry, @masonry)

  analysis_of(Study { ..@study, pins: moved }, @masonry)
}

fn analysis_of(plan: Study, built: Masonry) -> Analysis {
  proved require identical(build(plan), some(built))

  trial = try_pins(built.arch, plan.pins)
  readings = trial.verdict.map(read_joints) else []
  Analysis { study: plan, masonry: built, trial, readings }
}

pub fn Analysis.path(self) -> List<Vec> {
  reading.path(@trial.verdict else return []).map(vertex => vertex.point)
}

pub fn Analysis.has_pin_on(self, joint: Int) -> Bool {
  @trial.waypoints.any(waypoint => waypoint.joint == joint)
}
