// What a trainee did about a drill. A stop is numbered and counted like a lift.
import json { Json }
import ./attempt { Attempt, Verdict }
import ./drill { Drill }
import ./job { Job, Pair }

pub type Decision = lift(Attempt) | stop(Job)
pub Decision is Json

pub fn Decision.drill(self) -> Drill {
  match self {
    :lift(attempt) => attempt.setup.drill()
    :stop(job) => :job(job)
  }
}

// The harm would be scoring a pull that was meant in tonnes as a few kilograms. Every new decision
// has to meet this, though an older logbook may hold some that don't. The limit is spelled out, so
// that a slip in `least_estimate` would be caught.
pub spec fn Decision.has_no_small_estimate(self) -> Bool {
  if self is :lift(attempt) {
    attempt.left_estimate >= 100 and attempt.right_estimate >= 100
  }
}

pub fn Decision.verdict(self) -> Verdict {
  // A stop is well judged just when no pair in the locker works.
  claim if self is :stop(job) {
    result
      == if any pair: Pair { job.is_met_by(pair) } {
        Verdict.could_be_rigged
      } else {
        Verdict.well_judged
      }
  }

  claim if self is :lift(attempt) { result == attempt.verdict() }

  match self {
    :lift(attempt) => attempt.verdict()
    :stop(job) => if job.can_be_rigged() { :could_be_rigged } else { :well_judged }
  }
}

// The harm would be praising a trainee for lifting a job that they should have stopped.
pub proof fn no_lift_is_well_judged_where_a_stop_is(attempt: Attempt, job: Job) {
  require attempt.setup.drill() == :job(job)

  claim if Decision.stop(job).verdict() == :well_judged { attempt.verdict() != :well_judged }
}
