// A trainee who allows for most of the slant, but never enough, shows too little of its lure for
// lures.stet, and rounding up on other loads hides even that. So this only looks at the lifts with
// a low hook, and counts how often they were underrated, and not by how much.
import ./attempt { Attempt }
import ./habits { Percent, fading, least_sign }

// A hook is low if it's fewer centimeters than this above the pad eyes, whatever the slings'
// angles.
const low_hook_rise = 200

// Each miss adds this to the lean. With fading, it takes three to reach `least_sign`, and no number
// of them reaches `least_strong`.
const step = 8.0

fn has_low_hook(attempt: Attempt) -> Bool { attempt.rig().rise < low_hook_rise }

fn is_under_on_both(attempt: Attempt) -> Bool {
  attempt.reading(:left).accuracy() == :under and attempt.reading(:right).accuracy() == :under
}

// Whether this lift is one of the misses that are counted.
pub fn is_shown_by(attempt: Attempt) -> Bool { has_low_hook(attempt) and is_under_on_both(attempt) }

// This is none while the misses could be slips. The attempts are given oldest first.
pub fn lean(attempts: [Attempt]) -> Percent? {
  steady = tally(attempts.filter(has_low_hook))
  if steady >= least_sign { steady } else { none }
}

fn tally(low_hooks: [Attempt]) -> Percent {
  claim if ends_under(low_hooks, low_hooks.size, 3) { result >= least_sign }

  var sum = 0.0
  for done, attempt in low_hooks {
    invariant 0.0 <= sum <= 54.0
    invariant if ends_under(low_hooks, done, 1) { sum >= 7.9 }
    invariant if ends_under(low_hooks, done, 2) { sum >= 14.7 }
    invariant if ends_under(low_hooks, done, 3) { sum >= 20.4 }

    sum = sum * fading + if is_under_on_both(attempt) { step } else { 0.0 }
  }

  sum.round().to_int_clamped(0, 100)
}

// Whether the last `count` attempts before `end` were all over 5% under on both slings.
pub spec fn ends_under(attempts: [Attempt], end: Int, count: Int) -> Bool {
  end >= count and every index in end - count..end {
    attempts[index].is_far_under(:left) and attempts[index].is_far_under(:right)
  }
}
