// How a drill and a lift are written in the browser's storage. Jobs were fitted into these forms
// later, and they stay so that whatever was saved still opens. Only reading and writing use them.
import json { Json }
import ./attempt { Attempt }
import ./drill { Drill, OrdinaryLoad }
import ./job { Headroom, Job, Pair }
import ./load { Load }
import ./rigging { Rig, Rise }
import ./scoring { Estimate }
import ./setup { Setup }

// `height` is an ordinary load's rise, or a job's headroom.
pub data SavedDrill { load: Load, height: Rise, is_job: Bool = false }
pub SavedDrill is Json { height as "rise" }

pub fn SavedDrill.of(drill: Drill) -> SavedDrill {
  claim result.into_drill() == drill

  match drill {
    :ordinary(ordinary) => SavedDrill { load: ordinary.load, height: ordinary.rise }
    :job(job) => SavedDrill { load: job.load, height: job.headroom, is_job: true }
  }
}

pub fn SavedDrill.into_drill(take self) -> Drill? {
  SavedDrill { load, height, is_job } = take self
  if not is_job { return Drill.ordinary(OrdinaryLoad { load, rise: height }) }
  Drill.job(Job { load, headroom: try Headroom.of(height) })
}

pub data SavedAttempt {
  rig: Rig,
  left_estimate: Estimate,
  right_estimate: Estimate,
  on_job: SavedJobDetails? = none,
}

pub data SavedJobDetails { headroom: Headroom, pair: Pair }

pub SavedAttempt is Json
pub SavedJobDetails is Json

pub fn SavedAttempt.of(attempt: Attempt) -> SavedAttempt {
  claim result.into_attempt() == attempt

  on_job = match attempt.setup {
    :ordinary(_) => none
    :job(job, pair) => some(SavedJobDetails { headroom: job.headroom, pair })
  }

  SavedAttempt {
    rig: attempt.rig(),
    left_estimate: attempt.left_estimate,
    right_estimate: attempt.right_estimate,
    on_job,
  }
}

pub fn SavedAttempt.into_attempt(take self) -> Attempt? {
  // Only a job whose hook is above the headroom, or isn't where its slings meet, is refused.
  spec written = old @rig
  spec is_sound = if old @on_job is some(job) {
    written.rise <= job.headroom and (written.hook_x, written.rise) == job.pair.hook()
  }

  claim (result is not none) == is_sound
  claim if result is some(attempt) { attempt.rig() == written }
  claim never panics

  SavedAttempt { rig, left_estimate, right_estimate, on_job } = take self
  details = on_job else return Attempt { setup: :ordinary(rig), left_estimate, right_estimate }
  if rig.rise > details.headroom or (rig.hook_x, rig.rise) != details.pair.hook() { return none }
  setup = Setup.job(Job { load: take rig.load, headroom: details.headroom }, details.pair)
  Attempt { setup, left_estimate, right_estimate }
}
