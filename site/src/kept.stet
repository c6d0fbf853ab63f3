// Keeps studies in the browser.
import storage
import ./study/presets
import ./study/shelf { after_saving, with_spare }
import ./study/study { Study }

// The page once kept a single study. That's still read, and never written.
live single = storage.slot("study", presets.opening)
live first_studies: List<Study> = [@single.value]
live saved = storage.slot("studies", @first_studies)

pub live studies = @saved.value

pub fn save(plan: Study, made_from: Study?) {
  @saved.change(it => it = after_saving(it, plan, made_from))
}

pub fn keep_spare(plan: Study) {
  if not @studies.has(plan) { @saved.change(it => it = with_spare(it, plan)) }
}

pub fn discard(plan: Study) { @saved.change(it => it.retain(other => other != plan)) }
