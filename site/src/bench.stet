// The study that's on the bench, and its history.
//
// A drag or a slide is one edit: it's previewed many times, and then committed or canceled.
import storage
import extra/undo { History }
import ./search/search { Goal }
import ./search/showing { Showing }
import ./study/analysis { analyse }
import ./study/presets
import ./study/shelf { after_saving }
import ./study/study { Study }

// Each tab has a bench of its own, and the latest edit in any of them is the one that's kept.
live saved = storage.slot("study", presets.opening)

pub var shown = Showing(
  analyse(@saved.value) else analyse(presets.opening) else panic("the opening arch can't be built")
)

pub live current = @shown.analysis

// Whether the latest preview was turned down, because nothing could be built to its shape.
pub var is_blocked = false

// What came of the latest search. It's forgotten as soon as the study changes.
pub live report = @shown.report
pub var goal = Goal.safest
pub var keeps_searching = false

var before_edit: Study? = none
var history = History<Study>.new()

pub live is_editing = @before_edit is not none
pub live committed = @before_edit else @current.study
pub live can_undo = @history.can_undo()
pub live can_redo = @history.can_redo()

pub fn begin() {
  if @before_edit is none { @before_edit = @current.study }
}

pub fn preview(plan: Study) {
  begin()
  @is_blocked = not show(plan)
  if @keeps_searching and not @is_blocked { show_best_line() }
}

pub fn commit() {
  @is_blocked = false
  before = @before_edit.take() else return
  if before != @current.study {
    @history.record(before)
    save(before)
  }
}

pub fn cancel() {
  before = @before_edit.take() else return
  @is_blocked = false
  show(before)
}

// Makes a whole edit at once. If it's turned down, that's shown until the next one.
pub fn change(plan: Study) {
  commit()
  preview(plan)
  was_blocked = @is_blocked
  commit()
  @is_blocked = was_blocked
}

pub fn step_back() {
  commit()
  var plan = copy @current.study
  if @history.undo(edit plan) {
    before = copy @current.study
    show(plan)
    save(before)
  }
}

pub fn step_forward() {
  commit()
  var plan = copy @current.study
  if @history.redo(edit plan) {
    before = copy @current.study
    show(plan)
    save(before)
  }
}

pub fn search_for(wanted: Goal) {
  @goal = wanted
  commit()
  begin()
  show_best_line()
  commit()
}

pub fn set_keeps_searching(is_on: Bool) {
  @keeps_searching = is_on
  if is_on { search_for(@goal) }
}

fn show_best_line() { @shown = @shown.searched(@goal) }

fn save(made_from: Study?) {
  for plan in after_saving([@saved.value], @current.study, made_from) { @saved.set(plan) }
}

// Returns false, and changes nothing, if the study can't be built.
fn show(plan: Study) -> ignorable Bool {
  if plan == @current.study { return true }
  @shown = Showing(analyse(plan) else return false)
  true
}
