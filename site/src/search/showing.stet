// What the page shows: an analysis, and the report of the search that chose its line, if one did.
// They're one value so that no handler can leave a report beside a line that it isn't about.
import ../study/analysis { Analysis }
import ../study/pins { Pins }
import ../study/study { Study, max_load_kilonewtons }
import ./greatest { always_fails_at, greatest_load, is_within_reach }
import ./search { Goal, Outcome, search, search_succeeds }

// `tested_load` is the load whose greatest weight the search was for, if it was for that.
pub type Showing {
  pub readonly analysis: Analysis,
  pub readonly report: Outcome?,
  pub readonly tested_load: Int? = none,
}
  claim if @report is some(:found(trial)) { trial == @analysis.trial and trial.is_accepted() }
  claim if @report is some(:no_line(trial)) { trial == @analysis.trial and not trial.is_accepted() }
  claim if @tested_load is some(index) {
    0 <= index < @analysis.study.loads.size and @report is not none
  }

pub fn Showing.new(shown: Analysis) -> Showing {
  claim identical(result.analysis, shown) and result.report is none and result.tested_load is none

  Showing { analysis: shown, report: none }
}

pub fn Showing.searched(self, goal: Goal) -> Showing {
  // A search moves the pins and nothing else.
  claim result.analysis.study == Study { ..@analysis.study, pins: result.analysis.study.pins }
  claim result.report == search(@analysis.masonry.arch, @analysis.study.pins, goal)
  claim if @analysis.trial.is_accepted() { result.report is some(:found(_)) }
  claim result.tested_load is none

  outcome = search(@analysis.masonry.arch, @analysis.study.pins, goal)
  Showing { analysis: @analysis.with_pins(outcome.trial().pins), report: outcome }
}

// If no weight will do, the load keeps its own, and this is the search's nearest miss with that.
pub fn Showing.with_greatest_load(self, index: Int) -> Showing {
  require 0 <= index < @analysis.study.loads.size

  spec before = @analysis.study
  spec after = result.analysis.study
  spec had = before.loads[index].kilonewtons
  spec has = after.loads[index].kilonewtons
  spec is_carried = result.analysis.trial.is_accepted()

  // Nothing changes but that load's weight and the pins, and the weight only if a line then fits.
  claim after == Study { ..before.with_weight(index, has), pins: after.pins }
  claim is_carried or has == had
  claim result.tested_load == index
  claim any pins: Pins {
    result.report == search(result.analysis.masonry.arch, pins, :safest)
  }

  // The harms to rule out are a limit that's less than a search would have found already, and one
  // that moving the slider and searching disproves, from the points as they were or as they are
  // now, however many weights are tried first.
  claim if search_succeeds(@analysis.masonry.arch, before.pins) { is_carried and has >= had }
  claim is_within_reach(@analysis, index, after.pins)
  claim every heavier in (if is_carried { has + 1 } else { 1 })..=max_load_kilonewtons {
    always_fails_at(@analysis, index, heavier)
  }

  start = greatest_load(@analysis, index) else @analysis
  Showing { ..Showing(start).searched(:safest), tested_load: index }
}
