// A setup is how a trainee has rigged a drill: they place an ordinary load's hook, or choose a
// job's slings.
import ./drill { Drill, OrdinaryLoad }
import ./job { Job, Pair }
import ./rigging { Rig }

pub type Setup = ordinary(Rig) | job(Job, Pair)

pub fn Setup.rig(self) -> Rig {
  claim if self is :ordinary(rig) { result == rig }

  // A job's hook is never anywhere but where its slings meet.
  claim if self is :job(job, pair) {
    result.load == job.load and (result.hook_x, result.rise) == pair.hook()
  }

  match self {
    :ordinary(rig) => rig
    :job(job, pair) => pair.rig(job.load)
  }
}

pub fn Setup.is_too_high(self) -> Bool { self is :job(job, pair) and not job.has_room_for(pair) }

// The drill that this is an answer to.
pub fn Setup.drill(self) -> Drill {
  match self {
    :ordinary(rig) => :ordinary(OrdinaryLoad { load: rig.load, rise: rig.rise })
    :job(job, _) => :job(job)
  }
}
