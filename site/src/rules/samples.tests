// Loads with round numbers, for tests whose answers are worked out by hand.
import ./attempt { Attempt }
import ./decision { Decision }
import ./drill { Drill, OrdinaryLoad, opening_drill }
import ./habits { Habit }
import ./job { Headroom, Job, Pair, SlingLength }
import ./load { Load, Part }
import ./logbook { Logbook }
import ./rigging { HookPosition, Rig, Rise, Side, hook_reach }
import ./scoring { Estimate }

// It weighs 2,000 kg, and balances 60 cm left of the middle and 70 cm up.
pub fn lopsided_load() -> Load {
  Load {
    parts: [
      Part { kind: :frame, x: 0, kg: 800 },
      Part { kind: :motor, x: -150, kg: 1000 },
      Part { kind: :empty_tank, x: 150, kg: 200 },
    ],
  }
}

// It weighs 2,500 kg, and balances 21 cm right of the middle. The gearbox moves that point from
// 45 cm left of the middle.
pub fn gearbox_load() -> Load {
  Load {
    parts: [
      Part { kind: :frame, x: 0, kg: 600 },
      Part { kind: :full_tank, x: -90, kg: 750 },
      Part { kind: :cabinet, x: 0, kg: 150 },
      Part { kind: :gearbox, x: 120, kg: 1000 },
    ],
  }
}

// It weighs 2,000 kg, and balances 72 cm left of the middle.
pub fn opening_load() -> Load { opening_drill().load() }

// It's a bare frame of 1,200 kg.
pub fn even_load() -> Load { Load { parts: [Part { kind: :frame, x: 0, kg: 1200 }] } }

// It weighs 3,550 kg, and balances 45 cm left of the middle.
pub fn heavy_load() -> Load {
  Load {
    parts: [
      Part { kind: :frame, x: 0, kg: 550 },
      Part { kind: :full_tank, x: -165, kg: 1200 },
      Part { kind: :motor, x: -50, kg: 800 },
      Part { kind: :pump, x: 55, kg: 750 },
      Part { kind: :pipes, x: 155, kg: 250 },
    ],
  }
}

pub fn ordinary_drill(load: Load, rise: Rise) -> Drill { :ordinary(OrdinaryLoad { load, rise }) }

pub fn ordinary_attempt(rig: Rig, left: Estimate, right: Estimate) -> Attempt {
  Attempt { setup: :ordinary(rig), left_estimate: left, right_estimate: right }
}

// A lift of the lopsided load, with the hook 240 cm above the pad eyes. The pulls are 1,563 and
// 1,201 kg with the hook at -60, and 1,627 and 1,162 kg with it at 0.
pub fn lopsided_attempt(hook_x: HookPosition, left: Estimate, right: Estimate) -> Attempt {
  rig = Rig { load: lopsided_load(), hook_x, rise: 240 }
  ordinary_attempt(rig, left, right)
}

// A level lift whose left estimate is off by `miss`. Each rise makes it a different drill.
pub fn missing_by(miss: Int, rise: Rise) -> Attempt {
  rig = Rig { load: lopsided_load(), hook_x: -60, rise }
  ordinary_attempt(rig, rig.pull(:left) + miss, rig.pull(:right))
}

// What a trainee does who has just this habit, or none, and otherwise gets everything right.
pub fn attempt_by(habit: Habit?, load: Load, rise: Rise) -> Attempt {
  aim = match habit {
    some(:visual_middle) => 0.0
    some(:small_parts) => load.balance_of_bulky_parts()
    else => load.balance_point().x
  }

  rig = Rig { load, hook_x: aim.round().to_int_clamped(-hook_reach, hook_reach), rise }
  estimates = Side.all.map(side => {
    pull = if habit == :shallow_slings { rig.share(side) } else { F64(rig.pull(side)) }
    pull.to_int_clamped(1, 99_999)
  })

  ordinary_attempt(rig, estimates[0], estimates[1])
}

// A lift of a bare frame, whose slings both pull 1,000 kg.
pub fn even_attempt(left: Estimate, right: Estimate) -> Attempt {
  ordinary_attempt(Rig { load: even_load(), hook_x: 0, rise: 180 }, left, right)
}

// A level lift of the opening load, whose pulls are 1,587 and 1,148 kg.
pub fn opening_attempt(left: Estimate, right: Estimate) -> Attempt {
  rig = Rig { load: opening_load(), hook_x: -72, rise: 240 }
  ordinary_attempt(rig, left, right)
}

// A level lift on shallow slings, whose pulls are 3,796 and 3,480 kg.
pub fn heavy_attempt(left: Estimate, right: Estimate) -> Attempt {
  ordinary_attempt(Rig { load: heavy_load(), hook_x: -45, rise: 130 }, left, right)
}

// With 2.10 m of headroom, only slings of 2.60 and 3.80 m work on this, and with 2.00 m none do.
pub fn opening_job(headroom: Headroom) -> Job { Job { load: opening_load(), headroom } }

// With 2.10 m of headroom, two pairs work on this, and with 1.80 m none do.
pub fn heavy_job(headroom: Headroom) -> Job { Job { load: heavy_load(), headroom } }

pub fn job_attempt(
  job: Job,
  slings: (SlingLength, SlingLength),
  left: Estimate,
  right: Estimate,
) -> Attempt {
  pair = Pair { left: slings.0, right: slings.1 }
  if not job.has_room_for(pair) { panic("that pair can't be lifted") }
  Attempt { setup: :job(job, pair), left_estimate: left, right_estimate: right }
}

// This is 92 kg under on the left and 31 kg over on the right, so its priority is 307.
pub fn low_job_attempt() -> Attempt { job_attempt(opening_job(210), (260, 350), 1700, 1400) }

// Only the newest lift can't be tried again, so this one is put after those that a test goes back
// to.
pub fn well_judged_lift() -> Decision { :lift(opening_attempt(1587, 1148)) }

pub fn lifts_of(attempts: [Attempt]) -> List<Decision> {
  attempts.map(attempt => Decision.lift(attempt))
}

pub fn logbook_of(attempts: [Attempt]) -> Logbook { Logbook { decisions: lifts_of(attempts) } }
