// The studies that the browser keeps. All of its tabs share them, and the latest comes last.
import format { Flat }
import json { Json }
import ./study { Study }

// `tab` is the one that saved it, if that's known. Two tabs that save the same study each have an
// entry, so that either can move on without taking it from the other.
pub data Entry { study: Flat<Study>, tab: Text? = none }
pub Entry is Json

pub fn Entry.new(plan: Study, tab: Text?) -> Entry { Entry { study: Flat(plan), tab } }

// `made_from` is the study that was edited to give `plan`. It's none if `plan` came from elsewhere.
pub fn after_saving(kept: [Entry], tab: Text, plan: Study, made_from: Study?) -> List<Entry> {
  claim result.last() == Entry(plan, tab)

  // Nothing is ever taken from another tab.
  claim every other in kept { other.tab == tab or result.has(other) }

  // A study is only ever replaced by an edit of that same study.
  claim every other in kept { made_from == other.study.value or result.has(other) }

  // Edits don't pile up.
  claim every other in result {
    other == Entry(plan, tab)
      or (kept.has(other) and not (other.tab == tab and made_from == other.study.value))
  }

  kept.filter(it => it.tab != tab or (it.study.value != plan and made_from != it.study.value))
    + [Entry(plan, tab)]
}

// Keeps a study without making it the latest.
pub fn with_spare(kept: [Entry], spare: Entry) -> List<Entry> {
  claim result.any(it => it.study == spare.study) and every other in kept { result.has(other) }
  claim kept.is_empty() or result.last() == kept.last()

  if kept.any(it => it.study == spare.study) { copy kept } else { [spare] + kept }
}

// Each study once, where it was last saved.
pub fn studies_in(kept: [Entry]) -> List<Study> {
  claim every entry in kept { result.has(entry.study.value) }
  claim result.last() == kept.last()?.study.value

  Set.of(kept.reversed().map(it => it.study.value)).keys().reversed()
}
