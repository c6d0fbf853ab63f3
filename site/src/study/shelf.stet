// The studies that the browser keeps, and the whole rule for which of them a save replaces.
//
// All tabs share one list, and the latest comes last. Every change of study is saved. So that edits
// don't pile up, a save replaces the study that it came from, but only if all of these hold:
//
// 1. This tab saved that study (`Entry.tab`). Another tab may be asleep or closed, and so unable to
//    put its own back.
// 2. The change is an edit, or the undoing or redoing of one (`Version.series`). A study that's
//    opened from a link or from the list isn't made from the one that was there.
// 3. It was this tab's latest save, and no edit came to it by chance (`Tab.replaceable`). Going
//    from 17 stones to 15 mustn't carry off a study of 16 that the tab had kept already.
//
// That still lets a tab edit away its own study while a second tab shows it, and any tab can
// discard one. So a tab puts back the study that it shows, if that goes missing (`Tab.spare`).
import format { Flat }
import json { Json }
import ./presets
import ./study { Study }

// `tab` is the one that saved it, if that's known. Two tabs that save the same study each have an
// entry, so that either can move on without taking it from the other.
pub data Entry { study: Flat<Study>, tab: Text? = none }
pub Entry is Json

pub fn Entry.new(plan: Study, tab: Text?) -> Entry { Entry { study: Flat(plan), tab } }

// A step in a tab's history. Neighbouring steps are in the same series if an edit joins them.
pub type Version { pub readonly study: Study, series: Int = 0 }

pub fn Version.new(plan: Study) -> Version { Version { study: plan } }

pub fn Version.edited(self, plan: Study) -> Version { Version { study: plan, series: @series } }

pub fn Version.opened(self, plan: Study) -> Version { Version { study: plan, series: @series + 1 } }

// What one tab knows of its own saves. `replaceable` is the study that its next edit replaces.
pub type Tab { name: Text, replaceable: Study? = none }

pub fn Tab.new(name: Text) -> Tab { Tab { name } }

// The list, once this tab has gone from one version to another.
pub fn Tab.save(self, kept: [Entry], from: Version, to: Version) -> List<Entry> {
  claim result.last() == Entry(to.study, @name)

  // Nothing is ever taken from another tab.
  claim every other in kept { other.tab == @name or result.has(other) }

  // A study is only ever replaced by an edit of that same study.
  spec is_own_edit = from.series == to.series and @replaceable == from.study
  claim every other in kept {
    (is_own_edit and other.study.value == from.study) or result.has(other)
  }

  // Edits don't pile up.
  claim every other in result {
    other == Entry(to.study, @name)
      or (kept.has(other) and not (is_own_edit and other == Entry(from.study, @name)))
  }

  replaces = from.series == to.series and @replaceable == from.study
  (saved, left) = (Entry(to.study, @name), Entry(from.study, @name))
  kept.filter(it => it != saved and not (replaces and it == left)) + [saved]
}

// The tab after that same save. `kept` is the list as it was before.
pub fn Tab.after_save(self, kept: [Entry], from: Version, to: Version) -> Tab {
  came_by_chance = from.series == to.series and kept.has(Entry(to.study, @name))
  Tab { ..self, replaceable: if came_by_chance { none } else { to.study } }
}

// The entry that puts a study back. A study doesn't become this tab's by being put back.
pub fn Tab.spare(self, plan: Study) -> Entry {
  Entry(plan, if @replaceable == plan { @name } else { none })
}

// Keeps a study without making it the latest.
pub fn with_spare(kept: [Entry], spare: Entry) -> List<Entry> {
  claim result.any(it => it.study == spare.study) and every other in kept { result.has(other) }
  claim kept.is_empty() or result.last() == kept.last()

  if kept.any(it => it.study == spare.study) { copy kept } else { [spare] + kept }
}

// The opening study is neither put back nor listed, since "Start over" always gives it.
pub fn is_worth_keeping(plan: Study) -> Bool { plan != presets.opening }

// Each study once, where it was last saved.
pub fn studies_in(kept: [Entry]) -> List<Study> {
  claim every entry in kept { result.has(entry.study.value) }
  claim result.last() == kept.last()?.study.value

  Set.of(kept.reversed().map(it => it.study.value)).keys().reversed()
}
