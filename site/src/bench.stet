// The study that's on the bench, and its history.
//
// A drag or a slide is one edit: it's previewed many times, and then committed or canceled.
import extra/undo { History }
import ./kept
import ./search/search { Goal }
import ./search/showing { Showing }
import ./study/analysis { analyse }
import ./study/presets
import ./study/shelf { Version, is_worth_keeping }
import ./study/study { Study }

// Each tab has a bench of its own, which starts from the latest study of any of them.
pub var shown = Showing(
  analyse(kept.studies.last() else presets.opening)
    else analyse(presets.opening)
    else panic("the opening arch can't be built")
)

pub live current = @shown.analysis

// Whether the latest preview was turned down, because nothing could be built to its shape.
pub var is_blocked = false

// What came of the latest search. It's forgotten as soon as the study changes.
pub live report = @shown.report
pub var goal = Goal.safest
pub var keeps_searching = false

// An edit is worked out from the study that it began on, so it can only have one editor.
pub type Editor = hand | slider(label: Text) | command

pub var editor: Editor? = none

// The study as it was last committed. While an edit is open, that's the one that it began on.
var version = Version(@shown.analysis.study)
var history = History<Version>.new()

pub live committed = @version.study
pub live can_undo = @history.can_undo()
pub live can_redo = @history.can_redo()

// Another tab may edit away or discard the study that's open here.
task put_back_if_missing {
  restart on kept.studies

  if is_worth_keeping(@committed) { kept.put_back(@committed) }
}

// If someone else is in the middle of an edit, that's committed as far as it has gone.
pub fn begin(by: Editor) {
  if @editor == by { return }
  commit()
  @editor = by
}

pub fn preview(plan: Study) {
  if @editor is none { panic("a preview is part of an edit that has begun") }
  @is_blocked = not show(plan)
  if @keeps_searching and not @is_blocked { show_best_line() }
}

pub fn commit() {
  @is_blocked = false
  @editor = none
  if @current.study != @committed { record(@version.edited(@current.study)) }
}

pub fn cancel() {
  if @editor is none { return }
  @editor = none
  @is_blocked = false
  show(@committed)
}

// Commits an edit that may have been too brief to watch. If it was turned down, that's shown until
// the next one.
pub fn finish() {
  was_blocked = @is_blocked
  commit()
  @is_blocked = was_blocked
}

// Makes a whole edit at once.
pub fn change(plan: Study) {
  begin(:command)
  preview(plan)
  finish()
}

// Puts a study from elsewhere on the bench, and keeps the one that was there. Returns false if it
// can't be built.
pub fn open(plan: Study) -> Bool {
  commit()
  if not show(plan) { return false }
  if plan != @committed { record(@version.opened(plan)) }
  true
}

pub fn step_back() {
  commit()
  var earlier = copy @version
  if @history.undo(edit earlier) { go_to(earlier) }
}

pub fn step_forward() {
  commit()
  var later = copy @version
  if @history.redo(edit later) { go_to(later) }
}

// Makes a new step for Undo to take back.
fn record(next: Version) {
  @history.record(@version)
  go_to(next)
}

fn go_to(next: Version) {
  show(next.study)
  kept.save(@version, next)
  @version = next
}

pub fn search_for(wanted: Goal) {
  @goal = wanted
  begin(:command)
  show_best_line()
  commit()
}

pub fn find_greatest_load(index: Int) {
  @goal = :safest
  begin(:command)
  @shown = @shown.with_greatest_load(index)
  commit()
}

pub fn set_keeps_searching(is_on: Bool) {
  @keeps_searching = is_on
  if is_on { search_for(@goal) }
}

fn show_best_line() { @shown = @shown.searched(@goal) }

// Returns false, and changes nothing, if the study can't be built.
fn show(plan: Study) -> ignorable Bool {
  if plan == @current.study { return true }
  @shown = Showing(analyse(plan) else return false)
  true
}
