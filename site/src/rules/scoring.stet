// How one estimate of a sling's pull is judged. Guessing low is the dangerous mistake, since it
// leads to a sling that's too weak, so every rule here is harder on it than on guessing high.

// A smaller estimate was likely meant in tonnes, so it can't be lifted.
pub const least_estimate = 100
pub const largest_estimate = 99_999
pub const underestimate_factor = 3
pub const percent_allowed_over = 15
const percent_slightly_under = 5

// Any pull that can be typed or saved. A half-typed one may be under `least_estimate`, and so may
// one in an older logbook, so that limit is on the plan that's lifted and not on this type.
pub type Estimate = Int where 1 <= it <= largest_estimate

// Only `close` is good enough, and it starts at the true pull.
pub type Accuracy = under | slightly_under | close | over

// An estimate beside the true pull, both in kilograms.
pub data Reading { estimate: Estimate, pull: Int }

// The miss in kilograms, which is negative for an underestimate.
pub fn Reading.miss(self) -> Int { @estimate - @pull }

// Priority is counted in kilograms and not in percent, so equal misses compare in the same way on
// any two slings, and rounding can't make a tie.
pub fn Reading.priority(self) -> Int {
  claim result >= 0 and (result == 0) == (@estimate == @pull)

  if @miss() < 0 { -@miss() * underestimate_factor } else { @miss() }
}

pub fn Reading.accuracy(self) -> Accuracy {
  claim if result == :close { @estimate >= @pull }

  if @estimate * 100 < @pull * (100 - percent_slightly_under) { return :under }
  if @estimate < @pull { return :slightly_under }
  if @estimate * 100 > @pull * (100 + percent_allowed_over) { return :over }
  :close
}

pub proof fn underestimate_outranks_equal_overestimate(low: Reading, high: Reading) {
  require 0 <= low.pull <= 1_000_000_000, 0 <= high.pull <= 1_000_000_000
  require low.pull - low.estimate == high.estimate - high.pull, low.estimate < low.pull

  claim low.priority() > high.priority()

  // On one sling, an underestimate is never called slight where the same overestimate is marked.
  claim if low.pull == high.pull and high.accuracy() != :close { low.accuracy() == :under }

  // Across two slings that can happen, since closeness is in percent. It takes an underestimated
  // pull that's over three times the overestimated one.
  claim if low.pull <= 3 * high.pull and high.accuracy() != :close { low.accuracy() == :under }
}
