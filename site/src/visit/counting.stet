// When an evening counts toward the best score.
import /site/src/keeping/best_score
import /site/src/session

// That may be as the page opens, if a reload came before the last verdict.
task count_when_ready {
  run while session.has_score_to_count

  count_if_complete()
}

pub fn count_if_complete() {
  if session.evening.is_complete() { best_score.count(session.evening) }
}
