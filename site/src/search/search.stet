// Looks for a better line. The optimiser proposes, and the exact judge decides.
import ../statics/arch { Arch }
import ../study/pins { Pins, Trial, try_pins }
import ../study/reading { Reading, most_used, read_joints }
import ./propose { Aim, max_thrust, propose }

pub table Goal | label: Str {
  safest       | "Find the safest line"
  least_thrust | "Least thrust"
  most_thrust  | "Most thrust"
}

// There's no case for "the arch falls", since a search that fails hasn't shown that.
pub type Outcome = found(Trial) | no_line(nearest: Trial)

pub fn Outcome.trial(self) -> Trial {
  match self {
    :found(trial) | :no_line(trial) => trial
  }
}

// An extreme line grazes its limits, so rounding can put it outside. These leave more and more
// room.
const allowances = [0.996, 0.98, 0.9]

pub fn search(loaded: Arch, current: Pins, goal: Goal) -> Outcome {
  require loaded.stones.size >= 2
  claim if result is :found(trial) {
    trial.verdict is some(judged) and judged.is_accepted and judged.arch == loaded
  }

  claim if result is :no_line(nearest) { not nearest.is_accepted() }

  // The line can be worked out again from its pins, which are all that a study keeps.
  claim result.trial() == try_pins(loaded, result.trial().pins)

  // Someone who already has a line that fits is never told that none was found.
  claim if try_pins(loaded, current).is_accepted() { result is :found(_) }

  // The goal decides which line is found, and never whether one is.
  claim (result is :found(_)) == (try_pins(loaded, current).is_accepted() or finds_safest(loaded))

  var best = try_pins(loaded, current)
  if try_aim(loaded, :least_used) is some(safest) and is_better(safest, best, goal) {
    best = safest
  }

  if not best.is_accepted() { return :no_line(best) }

  for aim in bolder_aims(goal) {
    trial = try_aim(loaded, aim) else continue
    is_done = trial.is_accepted()
    if is_better(trial, best, goal) { best = trial }
    if is_done { break }
  }

  :found(best)
}

spec fn finds_safest(loaded: Arch) -> Bool {
  require loaded.stones.size >= 2

  try_aim(loaded, :least_used) is some(trial) and trial.is_accepted()
}

fn try_aim(loaded: Arch, aim: Aim) -> Trial? {
  require loaded.stones.size >= 2

  try_pins(loaded, try propose(loaded, aim))
}

// Whether a line pushes about as hard as the search will look, so that harder ones may fit too.
pub fn is_at_ceiling(trial: Trial) -> Bool {
  judged = trial.verdict else return false
  read_joints(judged)[0].force.x >= 0.95 * max_thrust * F64(judged.arch.total_weight())
}

// What to try for a goal once a line is known to fit, from the boldest to the most careful.
fn bolder_aims(goal: Goal) -> List<Aim> {
  match goal {
    :safest => []
    :least_thrust => allowances.map(allowance => Aim.least_thrust(allowance))
    :most_thrust => allowances.map(allowance => Aim.most_thrust(allowance))
  }
}

fn is_better(trial: Trial, other: Trial, goal: Goal) -> Bool {
  if trial.is_accepted() != other.is_accepted() { return trial.is_accepted() }
  cost(trial, goal) < cost(other, goal)
}

// Lines that don't fit are ranked by how near they come, whatever the goal.
fn cost(trial: Trial, goal: Goal) -> F64 {
  readings = read_joints(trial.verdict else return F64.infinity())
  match goal {
    :least_thrust if trial.is_accepted() => readings[0].force.x
    :most_thrust if trial.is_accepted() => -readings[0].force.x
    else =>
      most_used(readings, it => max(it.thickness_used(), it.friction_used)) else F64.infinity()
  }
}
