// What a trainee did about a drill. A stop is numbered and counted like a lift.
import json { Json }
import ./attempt { Attempt, Verdict }
import ./drill { Drill }
import ./job { Job }

pub type Decision = lift(Attempt) | stop(Job)
pub Decision is Json

pub fn Decision.drill(self) -> Drill {
  match self {
    :lift(attempt) if attempt.job() is some(job) => Drill.of_job(job)
    :lift(attempt) => Drill { load: attempt.rig.load, rise: attempt.rig.rise }
    :stop(job) => Drill.of_job(job)
  }
}

pub fn Decision.verdict(self) -> Verdict {
  match self {
    :lift(attempt) => attempt.verdict()
    :stop(job) => if job.can_be_rigged() { :could_be_rigged } else { :well_judged }
  }
}
