// What the review list never does to a low guess, and then the lemmas behind the list.
part of logbook

// The harm would be a trainee who guessed low, by however little, and was never sent back to that
// load.
pub proof fn low_guess_stays_listed(logbook: Logbook, index: Int, side: Side) {
  require logbook.is_latest_try(index)

  claim if logbook.review_list() returns list {
    if logbook.decisions[index] is :lift(attempt) and attempt.miss(side) < 0 {
      any entry in list { entry.number == index + 1 }
    }
  }
}

// Or one who guessed low on a job that can be rigged, and then sank that guess by stopping the job,
// however often.
pub proof fn stops_never_bury_a_low_guess(
  logbook: Logbook,
  index: Int,
  low: Attempt,
  job: Job,
  side: Side,
  last: Int,
) {
  require 0 <= index < last, logbook.is_latest_try(last)
  require logbook.decisions[index] == :lift(low), low.setup.drill() == :job(job), low.miss(side) < 0
  require logbook.decisions[last] == :stop(job), job.can_be_rigged()
  require every later in index + 1..last {
    if is_try_at(logbook.decisions[later], :job(job)) { logbook.decisions[later] is :stop(_) }
  }

  claim if logbook.review_list() returns list {
    any entry in list {
      entry.number == last + 1 and entry.priority == low.priority()
    }
  }

  stops_pass_a_priority_on(logbook, index, low, job, last)
}

// Of two listed lifts, on any loads, one is under on a sling by as much as the other is over on a
// sling, and they missed their other slings alike.
pub proof fn underestimate_is_listed_above_overestimate(
  logbook: Logbook,
  low_side: Side,
  high_side: Side,
) {
  claim if logbook.review_list() returns list {
    every low in 0..list.size {
      every high in 0..list.size {
        if (list[low].decision, list[high].decision) is (:lift(under), :lift(over)) {
          if are_mirrored(under, low_side, over, high_side) { low < high }
        }
      }
    }
  }
}

spec fn are_mirrored(low: Attempt, low_side: Side, high: Attempt, high_side: Side) -> Bool {
  low.miss(low_side) < 0
    and high.miss(high_side) == -low.miss(low_side)
    and low.miss(low_side.other()) == high.miss(high_side.other())
}

// A job keeps its latest lift's priority for as long as it's only stopped.
proof fn stops_pass_a_priority_on(
  logbook: Logbook,
  index: Int,
  low: Attempt,
  job: Job,
  count: Int,
) {
  require 0 <= index < count <= logbook.decisions.size, job.can_be_rigged()
  require logbook.decisions[index] == :lift(low), low.setup.drill() == :job(job)
  require low.verdict() != :well_judged
  require every later in index + 1..count {
    if is_try_at(logbook.decisions[later], :job(job)) { logbook.decisions[later] is :stop(_) }
  }

  claim logbook.listed_priority(:job(job), count) == low.priority()

  if count > index + 1 {
    stops_pass_a_priority_on(logbook, index, low, job, count - 1)
  }
}

// A drill stays listed as its latest try left it.
proof fn later_decisions_change_nothing(logbook: Logbook, index: Int, count: Int) {
  require logbook.is_latest_try(index), index < count <= logbook.decisions.size

  spec drill = logbook.decisions[index].drill()
  claim logbook.listed_priority(drill, count) == logbook.listed_priority(drill, index + 1)

  if count > index + 1 { later_decisions_change_nothing(logbook, index, count - 1) }
}
