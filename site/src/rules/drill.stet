// A drill is the question that a trainee is set: a load, and how high the hook is above it.
import json { Json }
import ./job { Headroom, Job }
import ./load { Load, Part }
import ./rigging { Rise, most_rise }

// On a job, `rise` is the headroom, and the slings decide how much of it the hook takes.
pub data Drill { load: Load, rise: Rise, is_job: Bool = false }
  where not is_job or Headroom.of(rise) is not none

pub Drill is Json

pub fn Drill.of_job(job: Job) -> Drill {
  Drill { load: job.load, rise: job.headroom, is_job: true }
}

pub fn Drill.job(self) -> Job? {
  if @is_job { Job { load: @load, headroom: @rise } } else { none }
}

pub fn Drill.highest_rise(self) -> Rise {
  if @is_job { @rise } else { most_rise }
}

// Everyone starts with this one, whose numbers are round enough to work out in the head.
pub fn opening_drill() -> Drill {
  parts: List<Part> = [
    Part { kind: :frame, x: 0, kg: 500 },
    Part { kind: :motor, x: -160, kg: 1100 },
    Part { kind: :pipes, x: -20, kg: 150 },
    Part { kind: :empty_tank, x: 140, kg: 250 },
  ]
  Drill { load: Load { parts }, rise: 240 }
}
