// What the page shows: an analysis, and the report of the search that chose its line, if one did.
// They're one value so that no handler can leave a report beside a line that it isn't about.
import ../study/analysis { Analysis, analyse }
import ../study/study { Study }
import ./greatest { greatest_load }
import ./search { Goal, Outcome, search }

// `tested_load` is the load whose greatest weight the search was for, if it was for that.
pub type Showing {
  pub readonly analysis: Analysis,
  pub readonly report: Outcome?,
  pub readonly tested_load: Int? = none,
}
  claim if @report is some(:found(trial)) { trial == @analysis.trial and trial.is_accepted() }
  claim if @report is some(:no_line(trial)) { trial == @analysis.trial and not trial.is_accepted() }

pub fn Showing.new(shown: Analysis) -> Showing {
  claim identical(result.analysis, shown) and result.report is none

  Showing { analysis: shown, report: none }
}

pub fn Showing.searched(self, goal: Goal) -> Showing {
  // A search moves the pins and nothing else.
  claim result.analysis.study == Study { ..@analysis.study, pins: result.analysis.study.pins }
  claim result.report == search(@analysis.masonry.arch, @analysis.study.pins, goal)
  claim if @analysis.trial.is_accepted() { result.report is some(:found(_)) }

  outcome = search(@analysis.masonry.arch, @analysis.study.pins, goal)
  Showing { analysis: @analysis.with_pins(outcome.trial().pins), report: outcome }
}

// If no weight will do, the load keeps its own, and this is the search's nearest miss with that.
pub fn Showing.with_greatest_load(self, index: Int) -> Showing {
  plan = greatest_load(@analysis.study, index) else @analysis.study
  start = Showing(analyse(plan) else panic("a load's weight doesn't change the shape"))
  Showing { ..start.searched(:safest), tested_load: index }
}
