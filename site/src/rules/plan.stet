// The lesson that a trainee has been set, and as much of their answer as they've given.
import json { Json }
import ./attempt { Attempt }
import ./job { Pair, SlingLength }
import ./logbook { is_try_at }
import ./rigging { HookPosition, Rig, Side }
import ./scoring { Estimate, least_estimate }
import ./setup { Setup }
import ./syllabus { Lesson }

// The trainee places the hook on an ordinary load, and chooses the slings on a job.
pub data Plan {
  lesson: Lesson,
  hook_x: HookPosition? = none,
  left_sling: SlingLength? = none,
  right_sling: SlingLength? = none,
  left_estimate: Estimate? = none,
  right_estimate: Estimate? = none,
}

pub Plan is Json

pub fn Plan.estimate(self, side: Side) -> Estimate? {
  if side == :left { @left_estimate } else { @right_estimate }
}

pub fn Plan.sling(self, side: Side) -> SlingLength? {
  if side == :left { @left_sling } else { @right_sling }
}

pub fn Plan.pair(self) -> Pair? { Pair { left: try @left_sling, right: try @right_sling } }

// This is none until the hook has a place, which may be above a job's headroom.
pub fn Plan.setup(self) -> Setup? {
  match @lesson.drill {
    :ordinary(ordinary) => Setup.ordinary(ordinary.rig(try @hook_x))
    :job(job) => Setup.job(job, try @pair())
  }
}

pub fn Plan.rig(self) -> Rig? { @setup()?.rig() }

pub fn Plan.is_too_high(self) -> Bool { @setup()?.is_too_high() else false }

pub fn Plan.has_small_estimate(self) -> Bool {
  Side.all.any(side => @estimate(side) is some(kg) and kg < least_estimate)
}

// The lift that this plan would make, if it's whole and can be lifted.
pub fn Plan.attempt(self) -> Attempt? {
  spec drill = @lesson.drill
  spec is_rigged = if drill is :job(job) {
    @pair() is some(pair) and pair.hook().1 <= job.headroom
  } else {
    @hook_x is not none
  }

  spec is_estimated = (@left_estimate else 0) >= 100 and (@right_estimate else 0) >= 100
  claim (result is not none) == (is_rigged and is_estimated)
  claim if result is some(made) {
    made.left_estimate == @left_estimate and made.right_estimate == @right_estimate
  }

  // It's a try at the drill that was set, so a job can't be lifted as an ordinary load.
  claim if result is some(made) { is_try_at(:lift(made), drill) }

  // No job is ever lifted with the hook above its headroom.
  claim if result is some(made) and drill is :job(job) {
    made.rig().rise <= job.headroom and made.setup is :job(_, pair) and pair == @pair()
  }

  claim never panics

  if @is_too_high() or @has_small_estimate() { return none }
  Attempt {
    setup: try @setup(),
    left_estimate: try @left_estimate,
    right_estimate: try @right_estimate,
  }
}

pub fn Plan.is_blank(self) -> Bool { self == Plan { lesson: @lesson } }
