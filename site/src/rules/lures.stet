// Each habit would cause a known miss on a given load, which is called its lure. A trainee's lean
// is how much of that lure shows up in their real misses.
import math
import ./attempt { Attempt }
import ./habits { Habit, Percent, Profile, fading }
import ./rigging { is_level }

const lifts_remembered = 30

// This much evidence of no habit is assumed, so that one slip isn't taken for a fixed habit.
const caution = 0.6

// A hook's miss is counted in units of this many centimeters, and the pulls' in the load's weight.
// That makes a typical lure of any kind about 1.
const hook_unit = 60.0

// A lift doesn't test a habit if its lure is smaller than this, since that's an ordinary slip.
const least_lure = 0.5

const hook_habits: List<Habit> = [:visual_middle, :small_parts]

// The miss that someone who had only this habit would make.
fn lure(attempt: Attempt, habit: Habit) -> F64 {
  rig = attempt.rig()
  load = rig.load
  match habit {
    :visual_middle => -load.balance_point().x / hook_unit
    :small_parts => (load.balance_of_bulky_parts() - load.balance_point().x) / hook_unit
    :shallow_slings => F64(rig.total_pull() - load.total()) / F64(load.total())
  }
}

// The trainee's real miss, of the kind that this habit would cause.
fn miss(attempt: Attempt, habit: Habit) -> F64 {
  if hook_habits.has(habit) { return attempt.hook_miss() / hook_unit }
  rig = attempt.rig()
  shortfall = rig.total_pull() - attempt.left_estimate - attempt.right_estimate
  F64(shortfall) / F64(rig.load.total())
}

pub fn resembles(attempt: Attempt, habit: Habit) -> Bool {
  size = lure(attempt, habit).abs()
  size >= least_lure / 2.0 and mismatch(attempt, habit) < size * 0.6
}

// The hook is only blamed if the load tilted, and then on the nearer of its two lures.
pub fn hook_sign(attempt: Attempt) -> Habit? {
  if is_level(attempt.rig().tilt()) { return none }
  hook_habits.filter(habit => resembles(attempt, habit)).min_by(habit => mismatch(attempt, habit))
}

fn mismatch(attempt: Attempt, habit: Habit) -> F64 {
  (miss(attempt, habit) - lure(attempt, habit)).abs()
}

// One miss, with what each habit would have added to it, in the order of Habit.all.
data Clue { weight: F64, miss: F64, lures: List<F64> }

fn clue(attempt: Attempt, habits: [Habit], weight: F64) -> Clue {
  lures = Habit.all.map(habit => if habits.has(habit) { lure(attempt, habit) } else { 0.0 })

  // A wild miss, such as a mistyped pull, counts for no more than the largest lure.
  limit = lures.map(size => size.abs()).max() else 0.0
  Clue { weight, miss: miss(attempt, habits[0]).clamp(-limit, limit), lures }
}

// Finds the leans from 0 to 1 that best explain the clues, by least squares. Two habits can pull
// the hook the same way, so each is fitted in turn to what the others leave unexplained.
fn fit(clues: [Clue]) -> List<F64> {
  var leans = List.filled(Habit.all.size, 0.0)
  for _ in 0..25 {
    for i in 0..leans.size {
      leans[i] = 0.0
      agreement = clues.sum(it => it.weight * it.lures[i] * (it.miss - math.dot(leans, it.lures)))
      evidence = clues.sum(it => it.weight * it.lures[i] * it.lures[i])
      leans[i] = (agreement / (evidence + caution)).clamp(0.0, 1.0)
    }
  }

  leans
}

// The attempts are given oldest first.
pub fn fit_profile(attempts: [Attempt]) -> Profile {
  var clues = List<Clue>()
  for age, attempt in attempts[max(attempts.size - lifts_remembered, 0)..].reversed() {
    clues.push(clue(attempt, hook_habits, fading.powi(age)))
    clues.push(clue(attempt, [:shallow_slings], fading.powi(age)))
  }

  leans = fit(clues)
  Profile {
    visual_middle: lean_if_tested(clues, leans, :visual_middle),
    small_parts: lean_if_tested(clues, leans, :small_parts),
    shallow_slings: lean_if_tested(clues, leans, :shallow_slings),
  }
}

fn lean_if_tested(clues: [Clue], leans: [F64], habit: Habit) -> Percent? {
  if clues.all(it => it.lures[Int(habit)].abs() < least_lure) { return none }
  (leans[Int(habit)] * 100.0).round().to_int_clamped(0, 100)
}
