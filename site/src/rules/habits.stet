// Learns a trainee's habits from their misses. Each habit would cause a known miss on a given load,
// which is called its lure. A trainee's lean is how much of that lure shows up in their real
// misses. Shallow slings are also watched for a smaller miss that keeps being made.
import math
import ./attempt { Attempt }
import ./rigging { is_level }

pub table Habit  | label: Str                      | catch_label: Str {
  visual_middle  | "Favoring the visual middle"    | "off-center weight"
  small_parts    | "Overlooking heavy small parts" | "a heavy small part"
  shallow_slings | "Underrating shallow slings"    | "shallow slings"
}

const lifts_remembered = 30

// Each lift counts this much as the next, so a habit that's been broken fades.
const fading = 0.85

// This much evidence of no habit is assumed, so that one slip isn't taken for a fixed habit.
const caution = 0.6

// A hook's miss is counted in units of this many centimeters, and the pulls' in the load's weight.
// That makes a typical lure of any kind about 1.
const hook_unit = 60.0

// A lift doesn't test a habit if its lure is smaller than this, since that's an ordinary slip.
const least_lure = 0.5

// A load is shallow if its hook is fewer centimeters than this above the pad eyes.
const shallow_rise = 200

// Each shallow load that's underrated adds this to a steady lean. With fading, it takes three to
// reach `least_sign`, and no number of them makes the habit strong.
const steady_step = 8.0

// A habit's card shows no sign of a smaller lean than this.
const least_sign = 20

pub type Percent = Int where 0 <= it <= 100

// A lean is none until some load has tested that habit.
pub data Profile {
  visual_middle: Percent? = none,
  small_parts: Percent? = none,
  shallow_slings: Percent? = none,
}

pub fn Profile.lean(self, habit: Habit) -> Percent? {
  match habit {
    :visual_middle => @visual_middle
    :small_parts => @small_parts
    :shallow_slings => @shallow_slings
  }
}

fn Habit.moves_hook(self) -> Bool { self != :shallow_slings }

// The miss that someone who had only this habit would make.
fn lure(attempt: Attempt, habit: Habit) -> F64 {
  load = attempt.rig().load
  match habit {
    :visual_middle => -load.balance_point().x / hook_unit
    :small_parts => (load.balance_of_bulky_parts() - load.balance_point().x) / hook_unit
    :shallow_slings => F64(attempt.rig().total_pull() - load.total()) / F64(load.total())
  }
}

// The trainee's real miss, of the kind that this habit would cause.
fn miss(attempt: Attempt, habit: Habit) -> F64 {
  if habit.moves_hook() { return attempt.hook_miss() / hook_unit }
  shortfall = attempt.rig().total_pull() - attempt.left_estimate - attempt.right_estimate
  F64(shortfall) / F64(attempt.rig().load.total())
}

fn is_shallow(attempt: Attempt) -> Bool { attempt.rig().rise < shallow_rise }

fn is_under_on_both(attempt: Attempt) -> Bool {
  attempt.reading(:left).accuracy() == :under and attempt.reading(:right).accuracy() == :under
}

// The habits that this one lift looks like. The hook is only blamed if the load tilted, and then on
// the nearer of its two lures.
pub fn signs(attempt: Attempt) -> List<Habit> {
  claim if attempt.rig().rise < 200
      and attempt.is_far_under(:left)
      and attempt.is_far_under(:right) {
    result.has(:shallow_slings)
  }

  likely = Habit.all.filter(habit => resembles(attempt, habit))
  nearest = likely.filter(habit => habit.moves_hook()).min_by(habit => mismatch(attempt, habit))
  hook_sign = if is_level(attempt.rig().tilt()) { none } else { nearest }
  likely.filter(habit => habit == hook_sign or not habit.moves_hook())
}

fn resembles(attempt: Attempt, habit: Habit) -> Bool {
  if habit == :shallow_slings and is_shallow(attempt) and is_under_on_both(attempt) { return true }
  size = lure(attempt, habit).abs()
  size >= least_lure / 2.0 and mismatch(attempt, habit) < size * 0.6
}

fn mismatch(attempt: Attempt, habit: Habit) -> F64 {
  (miss(attempt, habit) - lure(attempt, habit)).abs()
}

// One miss, with what each habit would have added to it, in the order of Habit.all.
data Clue { weight: F64, miss: F64, lures: List<F64> }

fn clue(attempt: Attempt, habits: [Habit], weight: F64) -> Clue {
  lures = Habit.all.map(habit => if habits.has(habit) { lure(attempt, habit) } else { 0.0 })

  // A wild miss, such as a mistyped pull, counts for no more than the largest lure.
  limit = lures.map(size => size.abs()).max() else 0.0
  Clue { weight, miss: miss(attempt, habits[0]).clamp(-limit, limit), lures }
}

// Finds the leans from 0 to 1 that best explain the clues, by least squares. Two habits can pull
// the hook the same way, so each is fitted in turn to what the others leave unexplained.
fn fit(clues: [Clue]) -> List<F64> {
  var leans = List.filled(Habit.all.size, 0.0)
  for _ in 0..25 {
    for i in 0..leans.size {
      leans[i] = 0.0
      agreement = clues.sum(it => it.weight * it.lures[i] * (it.miss - math.dot(leans, it.lures)))
      evidence = clues.sum(it => it.weight * it.lures[i] * it.lures[i])
      leans[i] = (agreement / (evidence + caution)).clamp(0.0, 1.0)
    }
  }

  leans
}

// Whether the last `count` attempts before `end` were all over 5% under on both slings.
spec fn ends_low(attempts: [Attempt], end: Int, count: Int) -> Bool {
  end >= count and every index in end - count..end {
    attempts[index].is_far_under(:left) and attempts[index].is_far_under(:right)
  }
}

// A trainee who allows for most of the slant, but never enough, shows too little of the lure for
// `fit`, and rounding up on other loads hides even that. So this only looks at the shallow loads,
// and counts how often they were underrated, and not by how much.
fn steady_lean(shallow: [Attempt]) -> Percent {
  claim if ends_low(shallow, shallow.size, 3) { result >= least_sign }

  var lean = 0.0
  for done, attempt in shallow {
    invariant 0.0 <= lean <= 54.0
    invariant if ends_low(shallow, done, 1) { lean >= 7.9 }
    invariant if ends_low(shallow, done, 2) { lean >= 14.7 }
    invariant if ends_low(shallow, done, 3) { lean >= 20.4 }

    lean = lean * fading + if is_under_on_both(attempt) { steady_step } else { 0.0 }
  }

  lean.round().to_int_clamped(0, 100)
}

// The attempts are given oldest first.
pub fn learn(attempts: [Attempt]) -> Profile {
  // The harm would be reassuring a trainee who keeps guessing low on shallow slings. After three
  // such loads in a row the card has some sign, whatever came before, between or after them.
  spec shallow = attempts.filter(it => it.rig().rise < 200)
  claim if ends_low(shallow, shallow.size, 3) { result.shallow_slings is some(lean) and lean >= 20 }

  var clues = List<Clue>()
  for age, attempt in attempts[max(attempts.size - lifts_remembered, 0)..].reversed() {
    clues.push(clue(attempt, [:visual_middle, :small_parts], fading.powi(age)))
    clues.push(clue(attempt, [:shallow_slings], fading.powi(age)))
  }

  leans = fit(clues)
  fitted = lean_if_tested(clues, leans, :shallow_slings)
  steady = steady_lean(attempts.filter(is_shallow))
  Profile {
    visual_middle: lean_if_tested(clues, leans, :visual_middle),
    small_parts: lean_if_tested(clues, leans, :small_parts),
    shallow_slings: if steady >= least_sign { max(steady, fitted else 0) } else { fitted },
  }
}

fn lean_if_tested(clues: [Clue], leans: [F64], habit: Habit) -> Percent? {
  if clues.all(it => it.lures[Int(habit)].abs() < least_lure) { return none }
  (leans[Int(habit)] * 100.0).round().to_int_clamped(0, 100)
}
