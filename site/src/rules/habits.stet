// Learns a trainee's habits from their misses, in two ways. lures.stet finds how much of each habit
// explains the misses, and steady_miss.stet notices a smaller underrating of shallow slings that
// keeps being made.
import ./attempt { Attempt }
import ./lures
import ./steady_miss

pub table Habit  | label: Str                      | catch_label: Str {
  visual_middle  | "Favoring the visual middle"    | "off-center weight"
  small_parts    | "Overlooking heavy small parts" | "a heavy small part"
  shallow_slings | "Underrating shallow slings"    | "shallow slings"
}

// Each lift counts this much as the next, so a habit that's been broken fades.
pub const fading = 0.85

// A habit's card shows some sign from the first of these leans, and is strong from the second.
pub const least_sign = 20
pub const least_strong = 55

pub type Percent = Int where 0 <= it <= 100

// A lean is none until some load has tested that habit.
pub data Profile {
  visual_middle: Percent? = none,
  small_parts: Percent? = none,
  shallow_slings: Percent? = none,
}

pub fn Profile.lean(self, habit: Habit) -> Percent? {
  match habit {
    :visual_middle => @visual_middle
    :small_parts => @small_parts
    :shallow_slings => @shallow_slings
  }
}

// The habits that this one lift looks like.
pub fn signs(attempt: Attempt) -> List<Habit> {
  spec is_under_on_both = attempt.is_far_under(:left) and attempt.is_far_under(:right)
  claim if attempt.rig().rise < 200 and is_under_on_both { result.has(:shallow_slings) }

  var found = List<Habit>()
  if lures.hook_sign(attempt) is some(habit) { found.push(habit) }
  if steady_miss.is_shown_by(attempt) or lures.resembles(attempt, :shallow_slings) {
    found.push(:shallow_slings)
  }

  found
}

// The attempts are given oldest first.
pub fn learn(attempts: [Attempt]) -> Profile {
  // The harm would be reassuring a trainee who keeps guessing low under a low hook. After three
  // such loads in a row the card has some sign, whatever came before, between or after them.
  spec low_hooks = attempts.filter(it => it.rig().rise < 200)
  claim if steady_miss.ends_under(low_hooks, low_hooks.size, 3) {
    result.shallow_slings is some(lean) and lean >= 20
  }

  fitted = lures.fit_profile(attempts)
  steady = steady_miss.lean(attempts) else return fitted
  Profile { ..fitted, shallow_slings: max(steady, fitted.shallow_slings else 0) }
}
