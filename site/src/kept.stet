// Keeps studies in the browser.
import page
import storage
import ./study/presets
import ./study/shelf { Entry, after_saving, studies_in, with_spare }
import ./study/study { Study }

// The page once kept a single study. That's still read, and never written.
live single = storage.slot("study", presets.opening)
live first_entries: List<Entry> = [Entry(@single.value, none)]
live saved = storage.slot("studies", @first_entries)

pub live studies = studies_in(@saved.value)

// This is new at each load, and isn't kept for the session, which a duplicated tab would share.
var this_tab = page.uuid()

// The study that this tab saved last, which its next edit replaces. It's none if the latest edit
// arrived by chance at another of this tab's studies.
var replaceable: Study? = none

pub fn save(plan: Study, made_from: Study?) {
  (tab, replaced) = (@this_tab, if made_from == @replaceable { made_from } else { none })
  is_met = made_from is not none and @saved.value.has(Entry(plan, tab))
  @replaceable = if is_met { none } else { plan }
  @saved.change(it => it = after_saving(it, tab, plan, replaced))
}

// A study doesn't become this tab's by being kept.
pub fn keep_spare(plan: Study) {
  spare = Entry(plan, if @replaceable == plan { @this_tab } else { none })
  if not @studies.has(plan) { @saved.change(it => it = with_spare(it, spare)) }
}

pub fn discard(plan: Study) {
  @saved.change(it => it.retain(other => other.study.value != plan))
}
