// Looks for a better line. The optimiser proposes, and the exact judge decides.
import ../statics/arch { Arch }
import ../study/pins { Pins, Trial, try_pins }
import ../study/reading { Reading, most_used, read_joints }
import ./propose { Aim, further_ceilings, propose, usual_ceiling }

pub table Goal | label: Str {
  safest       | "Find the safest line"
  least_thrust | "Least thrust"
  most_thrust  | "Most thrust"
}

// There's no case for "the arch falls", since a search that fails hasn't shown that.
pub type Outcome = found(Trial) | no_line(nearest: Trial)

pub fn Outcome.trial(self) -> Trial {
  match self {
    :found(trial) | :no_line(trial) => trial
  }
}

// An extreme line grazes its limits, so rounding can put it outside. These leave more and more
// room.
const allowances = [0.996, 0.98, 0.9]

pub fn search(loaded: Arch, current: Pins, goal: Goal) -> Outcome {
  require loaded.stones.size >= 2
  claim if result is :found(trial) {
    trial.verdict is some(judged) and judged.is_accepted and judged.arch == loaded
  }

  claim if result is :no_line(nearest) { not nearest.is_accepted() }

  // The line can be worked out again from its pins, which are all that a study keeps.
  claim result.trial() == try_pins(loaded, result.trial().pins)

  // Someone who already has a line that fits is never told that none was found. The goal decides
  // which line is found, and never whether one is.
  claim (result is :found(_)) == (try_pins(loaded, current).is_accepted() or proposal_fits(loaded))

  // Both sets of pins have been judged in full, so a quicker check of either has to agree.
  claim try_pins(loaded, current) returns _ and try_pins(loaded, result.trial().pins) returns _

  // The search for the safest line leaves the pins alone, or moves them to the arch's own.
  claim if goal == :safest {
    result.trial().pins == current or proposed_pins(loaded) == result.trial().pins
  }

  var best = try_pins(loaded, current)
  safest = try_safest(loaded)
  if safest.trial is some(trial) and is_better(trial, best, goal) { best = trial }
  if not best.is_accepted() { return :no_line(best) }

  for aim in bolder_aims(goal) {
    trial = try_aim(loaded, aim, safest.ceiling) else continue
    is_done = trial.is_accepted()
    if is_better(trial, best, goal) { best = trial }
    if is_done { break }
  }

  if goal != :most_thrust { return :found(best) }
  :found(steadied(loaded, made_good(loaded, best, safest.ceiling), safest.ceiling))
}

// Whether a search from these pins finds a line, which is theirs or else its own proposal.
pub fn search_succeeds(loaded: Arch, current: Pins) -> Bool {
  search(loaded, current, :safest) is :found(_)
}

// Rounding the pins can make about this much difference to a line's thrust, and to what it uses.
const thrust_doubt = 0.02
const safety_doubt = 0.01

// The boldest pins may only fit by giving up much of the thrust, and a more careful aim does
// better.
fn made_good(loaded: Arch, boldest: Trial, ceiling: Int) -> Trial {
  require loaded.stones.size >= 2

  trial = try_aim(loaded, :most_thrust(allowances[1]), ceiling) else return boldest
  is_bolder =
    times_weight(trial) - times_weight(boldest) > thrust_doubt * times_weight(boldest).abs()
  if trial.is_accepted() and is_bolder { trial } else { boldest }
}

// Many lines can have the ceiling's thrust, and this gives the safest in place of the boldest.
fn steadied(loaded: Arch, boldest: Trial, ceiling: Int) -> Trial {
  require loaded.stones.size >= 2

  thrust = times_weight(boldest)
  if thrust < F64(ceiling) / 2.0 { return boldest }  // This saves searching again.

  // Someone's own line may push harder still. It keeps that thrust, and only moves for a real gain.
  is_beyond = thrust > (1.0 + thrust_doubt) * F64(ceiling)
  (wanted, min_gain) = if is_beyond { (thrust, safety_doubt) } else { (F64(ceiling), 0.0) }
  trial = try_aim(loaded, :least_used_at(wanted), ceiling) else return boldest
  is_as_bold = times_weight(trial) >= near_ceiling * wanted
  is_safer = cost(boldest, :safest) - cost(trial, :safest) > min_gain
  if trial.is_accepted() and is_as_bold and is_safer { trial } else { boldest }
}

// A line's thrust, as a multiple of the whole weight.
fn times_weight(trial: Trial) -> F64 {
  judged = trial.verdict else return 0.0
  read_joints(judged)[0].force.x / F64(judged.arch.total_weight())
}

// Whether the search comes to a line by itself, with no help from the present pins.
spec fn proposal_fits(loaded: Arch) -> Bool {
  require loaded.stones.size >= 2

  proposed_pins(loaded) is some(pins) and try_pins(loaded, pins).is_accepted()
}

// The pins that the search for the safest line tries, wherever the present ones are.
pub fn proposed_pins(loaded: Arch) -> Pins? {
  require loaded.stones.size >= 2

  try_safest(loaded).trial?.pins
}

// The safest line under the lowest ceiling that has one, or else the nearest miss under the usual.
data Safest { trial: Trial?, ceiling: Int }

fn try_safest(loaded: Arch) -> Safest {
  require loaded.stones.size >= 2
  claim if result.trial is some(trial) { trial == try_pins(loaded, trial.pins) }

  usual = Safest { trial: try_aim(loaded, :least_used, usual_ceiling), ceiling: usual_ceiling }
  if usual.trial is some(trial) and trial.is_accepted() { return usual }

  for ceiling in further_ceilings(loaded) {
    trial = try_aim(loaded, :least_used, ceiling) else continue
    if trial.is_accepted() { return Safest { trial, ceiling } }
  }

  usual
}

fn try_aim(loaded: Arch, aim: Aim, ceiling: Int) -> Trial? {
  require loaded.stones.size >= 2

  try_pins(loaded, try propose(loaded, aim, ceiling))
}

const near_ceiling = 0.95

// The search's ceiling, if a line pushes about that hard, so that harder ones may fit too.
pub fn ceiling_reached(trial: Trial) -> Int? {
  judged = try trial.verdict
  thrust = times_weight(trial)
  if thrust < near_ceiling * F64(usual_ceiling) { return none }  // This saves searching again.

  ceiling = try_safest(judged.arch).ceiling
  if thrust >= near_ceiling * F64(ceiling) { ceiling } else { none }
}

// What to try for a goal once a line is known to fit, from the boldest to the most careful.
fn bolder_aims(goal: Goal) -> List<Aim> {
  match goal {
    :safest => []
    :least_thrust => allowances.map(allowance => Aim.least_thrust(allowance))
    :most_thrust => allowances.map(allowance => Aim.most_thrust(allowance))
  }
}

fn is_better(trial: Trial, other: Trial, goal: Goal) -> Bool {
  if trial.is_accepted() != other.is_accepted() { return trial.is_accepted() }
  cost(trial, goal) < cost(other, goal)
}

// Lines that don't fit are ranked by how near they come, whatever the goal.
fn cost(trial: Trial, goal: Goal) -> F64 {
  readings = read_joints(trial.verdict else return F64.infinity())
  match goal {
    :least_thrust if trial.is_accepted() => readings[0].force.x
    :most_thrust if trial.is_accepted() => -readings[0].force.x
    else =>
      most_used(readings, it => max(it.thickness_used(), it.friction_used)) else F64.infinity()
  }
}
