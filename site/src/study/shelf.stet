// The studies that the browser keeps. All of its tabs share them, and the latest comes last.
import ./study { Study }

// `made_from` is the study that was edited to give `plan`. It's none if `plan` came from elsewhere.
pub fn after_saving(kept: [Study], plan: Study, made_from: Study?) -> List<Study> {
  claim result.last() == plan

  // A study is only ever replaced by an edit of that same study.
  claim every other in kept { made_from == other or result.has(other) }

  // Edits don't pile up.
  claim every other in result { other == plan or (kept.has(other) and made_from != other) }

  kept.filter(other => other != plan and made_from != other) + [plan]
}

// Keeps a study without making it the latest.
pub fn with_spare(kept: [Study], plan: Study) -> List<Study> {
  claim result.has(plan) and every other in kept { result.has(other) }
  claim kept.is_empty() or result.last() == kept.last()

  if kept.has(plan) { copy kept } else { [plan] + kept }
}
