// Keeps studies in the browser's storage. study/shelf.stet decides what a save replaces.
import page
import storage
import ./study/presets
import ./study/shelf { Entry, Tab, Version, studies_in, with_spare }
import ./study/study { Study }

// The page once kept a single study. That's still read, and never written.
live single = storage.slot("study", presets.opening)
live first_entries: List<Entry> = [Entry(@single.value, none)]
live saved = storage.slot("studies", @first_entries)

pub live studies = studies_in(@saved.value)

// The name is new at each load, and isn't kept for the session, which a duplicated tab would share.
var this_tab = Tab(page.uuid())

pub fn save(from: Version, to: Version) {
  tab = @this_tab
  @this_tab = tab.after_save(@saved.value, from, to)
  @saved.change(it => it = tab.save(it, from, to))
}

pub fn put_back(plan: Study) {
  spare = @this_tab.spare(plan)
  if not @studies.has(plan) { @saved.change(it => it = with_spare(it, spare)) }
}

pub fn discard(plan: Study) {
  @saved.change(it => it.retain(other => other.study.value != plan))
}
