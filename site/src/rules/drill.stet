// A drill is the question that a trainee is set.
import ./job { Job }
import ./load { Load, Part }
import ./rigging { HookPosition, Rig, Rise, hook_reach, most_rise }
import ./saved_forms { SavedDrill }

pub type Drill = ordinary(OrdinaryLoad) | job(Job)

// The hook's height is given, and the slings are cut to reach it wherever the trainee places it.
pub data OrdinaryLoad { load: Load, rise: Rise }

pub fn OrdinaryLoad.rig(self, hook_x: HookPosition) -> Rig {
  Rig { load: @load, hook_x, rise: @rise }
}

pub fn Drill.load(self) -> read Load {
  match self {
    :ordinary(ordinary) => ordinary.load
    :job(job) => job.load
  }
}

pub fn Drill.highest_rise(self) -> Rise {
  if self is :job(job) { job.headroom } else { most_rise }
}

// Until the hook has a place, it waits at the end of its reach, since starting it at the middle
// would teach the very habit that the drill looks for. On a job, it waits as high as it may go.
pub fn Drill.parked_rig(self) -> Rig {
  match self {
    :ordinary(ordinary) => ordinary.rig(hook_reach)
    :job(job) => Rig { load: job.load, hook_x: hook_reach, rise: job.headroom }
  }
}

pub Drill is StandIn {
  fn stand_in(self) -> SavedDrill { SavedDrill.of(self) }
  fn from_stand_in(take saved: SavedDrill) -> Drill? { saved.into_drill() }
}

// Everyone starts with this one, whose numbers are round enough to work out in the head.
pub fn opening_drill() -> Drill {
  parts: List<Part> = [
    Part { kind: :frame, x: 0, kg: 500 },
    Part { kind: :motor, x: -160, kg: 1100 },
    Part { kind: :pipes, x: -20, kg: 150 },
    Part { kind: :empty_tank, x: 140, kg: 250 },
  ]
  :ordinary(OrdinaryLoad { load: Load { parts }, rise: 240 })
}
