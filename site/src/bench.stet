// The study that's on the bench, and its history.
//
// A drag or a slide is one edit: it's previewed many times, and then committed or canceled.
import extra/undo { History }
import ./kept
import ./search/search { Goal }
import ./search/showing { Showing }
import ./study/analysis { analyse }
import ./study/presets
import ./study/study { Study }

// Each tab has a bench of its own, which starts from the latest study of any of them.
pub var shown = Showing(
  analyse(kept.studies.last() else presets.opening)
    else analyse(presets.opening)
    else panic("the opening arch can't be built")
)

pub live current = @shown.analysis

// Whether the latest preview was turned down, because nothing could be built to its shape.
pub var is_blocked = false

// What came of the latest search. It's forgotten as soon as the study changes.
pub live report = @shown.report
pub var goal = Goal.safest
pub var keeps_searching = false

// An edit is worked out from the study that it began on, so it can only have one editor.
pub type Editor = hand | slider(label: Text) | command
data Edit { by: Editor, before: Study }

var open_edit: Edit? = none

// Opening a study begins a new series of edits, and a save never replaces one of another series.
data Version { study: Study, series: Int }

var series = 0
var history = History<Version>.new()

pub live editor = @open_edit?.by
pub live committed = @open_edit?.before else @current.study
pub live can_undo = @history.can_undo()
pub live can_redo = @history.can_redo()

// Another tab may edit the study that's open here, and this one still has to be kept.
task hold_on {
  restart on kept.studies

  if @committed != presets.opening { kept.keep_spare(@committed) }
}

// If someone else is in the middle of an edit, that's committed as far as it has gone.
pub fn begin(by: Editor) {
  if @editor == by { return }
  commit()
  @open_edit = Edit { by, before: @current.study }
}

pub fn preview(plan: Study) {
  if @open_edit is none { panic("a preview is part of an edit that has begun") }
  @is_blocked = not show(plan)
  if @keeps_searching and not @is_blocked { show_best_line() }
}

pub fn commit() {
  @is_blocked = false
  before = @open_edit.take()?.before else return
  if before != @current.study {
    @history.record(Version { study: before, series: @series })
    kept.save(@current.study, before)
  }
}

pub fn cancel() {
  before = @open_edit.take()?.before else return
  @is_blocked = false
  show(before)
}

// Commits an edit that may have been too brief to watch. If it was turned down, that's shown until
// the next one.
pub fn finish() {
  was_blocked = @is_blocked
  commit()
  @is_blocked = was_blocked
}

// Makes a whole edit at once.
pub fn change(plan: Study) {
  begin(:command)
  preview(plan)
  finish()
}

// Puts a study from elsewhere on the bench, and keeps the one that was there. Returns false if it
// can't be built.
pub fn open(plan: Study) -> Bool {
  commit()
  before = present()
  if not show(plan) { return false }
  if plan != before.study {
    @history.record(before)
    @series += 1
    kept.save(plan, none)
  }

  true
}

pub fn step_back() {
  commit()
  var version = present()
  if @history.undo(edit version) { go_to(version) }
}

pub fn step_forward() {
  commit()
  var version = present()
  if @history.redo(edit version) { go_to(version) }
}

fn present() -> Version { Version { study: @current.study, series: @series } }

fn go_to(version: Version) {
  before = present()
  show(version.study)
  @series = version.series
  kept.save(version.study, if before.series == version.series { before.study } else { none })
}

pub fn search_for(wanted: Goal) {
  @goal = wanted
  begin(:command)
  show_best_line()
  commit()
}

pub fn find_greatest_load(index: Int) {
  @goal = :safest
  begin(:command)
  @shown = @shown.with_greatest_load(index)
  commit()
}

pub fn set_keeps_searching(is_on: Bool) {
  @keeps_searching = is_on
  if is_on { search_for(@goal) }
}

fn show_best_line() { @shown = @shown.searched(@goal) }

// Returns false, and changes nothing, if the study can't be built.
fn show(plan: Study) -> ignorable Bool {
  if plan == @current.study { return true }
  @shown = Showing(analyse(plan) else return false)
  true
}
