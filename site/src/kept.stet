// Keeps studies in the browser.
import storage
import ./study/presets
import ./study/shelf { after_saving, with_spare }
import ./study/study { Study }

// The page once kept a single study. That's still read, and never written.
live single = storage.slot("study", presets.opening)
live first_studies: List<Study> = [@single.value]
live saved = storage.slot("studies", @first_studies)

pub live studies = @saved.value

// A kept study that the latest edit arrived at by chance. The next edit mustn't replace it.
var met: Study? = none

pub fn save(plan: Study, made_from: Study?) {
  replaced = if made_from == @met { none } else { made_from }
  @met = if made_from is not none and @studies.has(plan) { plan } else { none }
  @saved.change(it => it = after_saving(it, plan, replaced))
}

pub fn keep_spare(plan: Study) {
  if not @studies.has(plan) { @saved.change(it => it = with_spare(it, plan)) }
}

pub fn discard(plan: Study) { @saved.change(it => it.retain(other => other != plan)) }
