// What the page shows: an analysis, and the report of the search that chose its line, if one did.
// They're one value so that no handler can leave a report beside a line that it isn't about.
import ../study/analysis { Analysis }
import ../study/study { Study }
import ./search { Goal, Outcome, search }

pub type Showing { pub readonly analysis: Analysis, pub readonly report: Outcome? }
  claim if @report is some(:found(trial)) { trial == @analysis.trial and trial.is_accepted() }
  claim if @report is some(:no_line(trial)) { trial == @analysis.trial and not trial.is_accepted() }

pub fn Showing.new(shown: Analysis) -> Showing {
  claim identical(result.analysis, shown) and result.report is none

  Showing { analysis: shown, report: none }
}

pub fn Showing.searched(self, goal: Goal) -> Showing {
  // A search moves the pins and nothing else.
  claim result.analysis.study == Study { ..@analysis.study, pins: result.analysis.study.pins }
  claim result.report == search(@analysis.masonry.arch, @analysis.study.pins, goal)
  claim if @analysis.trial.is_accepted() { result.report is some(:found(_)) }

  outcome = search(@analysis.masonry.arch, @analysis.study.pins, goal)
  Showing { analysis: @analysis.with_pins(outcome.trial().pins), report: outcome }
}
