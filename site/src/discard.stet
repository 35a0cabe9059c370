// Whatever sets another load asks here first, so that no answer is lost without a yes.
import widgets/dialog
import ./session

// This only asks if the trainee has begun an answer.
pub fn may_discard_plan() -> Bool {
  if not session.is_planning or session.plan.is_blank() { return true }
  detail = if session.job is none {
    "You haven’t lifted this load yet. Your hook position and estimates will be lost."
  } else {
    "You haven’t finished this job yet. Your slings and estimates will be lost."
  }

  await dialog.confirm("Discard your answer?", detail: detail, accept: "Discard")
}
