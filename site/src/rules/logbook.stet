// Every lift and stop that a trainee has made, and which of them need another look.
import json { Json }
import ./attempt { Attempt }
import ./decision { Decision }
import ./drill { Drill }
import ./habits { Profile }
import ./job { Job }
import ./rigging { Side }

// The decisions are oldest first, so lift number 1 is at index 0.
pub data Logbook { decisions: List<Decision> = [] }

pub Logbook is Json {
  is_saved = true
  version = 2

  fn upgrade(take old: LogbookV1) -> Logbook {
    Logbook { decisions: old.attempts.map(attempt => Decision.lift(attempt)) }
  }
}

// This is what was saved before there were stops.
data LogbookV1 { attempts: List<Attempt> = [] }
pub LogbookV1 is Json

pub data Entry { number: Int, decision: Decision, priority: Int }

// The logbook as it was when this many lifts had been made.
pub fn Logbook.as_of(self, lifts: Int) -> Logbook { Logbook { decisions: @decisions[..lifts] } }

// Such a load can't be tried again yet, since its answer could be copied from the screen.
pub fn Logbook.was_just_lifted(self, drill: Drill) -> Bool {
  @decisions.last() is some(newest) and newest.drill() == drill
}

// Habits are learned from the first try at each load. After that, the trainee has seen the answer.
// Jobs are left out, since the locker limits where the hook can go.
pub fn Logbook.profile(self) -> Profile {
  var first_tries = Map<Drill, Attempt>()
  for decision in @decisions {
    if decision is :lift(attempt) and attempt.setup is :ordinary(_) {
      _ = first_tries.get_or_insert(decision.drill(), attempt)
    }
  }

  habits.learn(first_tries.values())
}

// This doesn't use `Decision.drill`, so that it also checks what that takes for the same load.
pub spec fn is_try_at(decision: Decision, drill: Drill) -> Bool {
  match decision {
    :lift(attempt) => match attempt.setup {
      :ordinary(rig) => drill is :ordinary(set) and set.load == rig.load and set.rise == rig.rise
      :job(job, _) => drill == :job(job)
    }
    :stop(job) => drill == :job(job)
  }
}

pub spec fn Logbook.is_latest_try(self, index: Int) -> Bool {
  0 <= index < @decisions.size and every later in index + 1..@decisions.size {
    not is_try_at(@decisions[later], @decisions[index].drill())
  }
}

pub spec fn Logbook.needs_review(self, index: Int) -> Bool {
  @is_latest_try(index) and @decisions[index].verdict() != :well_judged
}

// A stop keeps the priority that its job was already listed with.
pub spec fn Logbook.priority(self, index: Int) -> Int {
  match @decisions[index] {
    :lift(attempt) => attempt.priority()
    :stop(job) => @listed_priority(:job(job), index)
  }
}

// A drill's priority on the list once this many lifts had been made, or 0 if it wasn't listed.
spec fn Logbook.listed_priority(self, drill: Drill, lifts: Int) -> Int {
  newest = @decisions.get(lifts - 1) else return 0
  if not is_try_at(newest, drill) { return @listed_priority(drill, lifts - 1) }
  if newest.verdict() == :well_judged { return 0 }
  if newest is :lift(attempt) { attempt.priority() } else { @listed_priority(drill, lifts - 1) }
}

// The loads whose latest try wasn't well judged, with the highest priority first.
pub fn Logbook.review_list(self) -> List<Entry> {
  // Every lift that needs review is listed, however old it is, and no other is.
  claim every index in 0..@decisions.size {
    if @needs_review(index) {
      any entry in result { entry.number == index + 1 }
    }
  }

  claim every entry in result {
    @needs_review(entry.number - 1) and entry.decision == @decisions[entry.number - 1]
  }

  // None is listed twice.
  claim every later in 0..result.size {
    every earlier in 0..later { result[earlier].number != result[later].number }
  }

  claim every entry in result { entry.priority == @priority(entry.number - 1) }
  claim every later in 0..result.size {
    every earlier in 0..later { result[earlier].priority >= result[later].priority }
  }

  kept = @priorities_kept_by_stops()
  var entries = List<Entry>()
  for index in @latest_tries() {
    invariant every entry in entries { entry.priority == @priority(entry.number - 1) }

    decision = @decisions[index]
    if decision.verdict() == :well_judged { continue }
    priority = match decision {
      :lift(attempt) => attempt.priority()
      :stop(job) => {
        proof later_lifts_change_nothing(self, index, @decisions.size)
        kept.get(job) else 0
      }
    }

    entries.push(Entry { number: index + 1, decision, priority })
  }

  entries.sorted_by(entry => -entry.priority)
}

// A drill stays listed as its latest try left it.
proof fn later_lifts_change_nothing(logbook: Logbook, index: Int, lifts: Int) {
  require logbook.is_latest_try(index), index < lifts <= logbook.decisions.size

  spec drill = logbook.decisions[index].drill()
  claim logbook.listed_priority(drill, lifts) == logbook.listed_priority(drill, index + 1)

  if lifts > index + 1 { later_lifts_change_nothing(logbook, index, lifts - 1) }
}

// A stop only passes a priority on, so this is what each job's latest lift left it with.
fn Logbook.priorities_kept_by_stops(self) -> Map<Job, Int> {
  claim every job: Job {
    if job.can_be_rigged() {
      (result.get(job) else 0) == @listed_priority(:job(job), @decisions.size)
    }
  }

  var kept = Map<Job, Int>()
  for index, decision in @decisions {
    invariant every job: Job {
      if job.can_be_rigged() { (kept.get(job) else 0) == @listed_priority(:job(job), index) }
    }

    if decision is :lift(attempt) and attempt.setup is :job(job, _) {
      kept[job] = if attempt.verdict() == :well_judged { 0 } else { attempt.priority() }
    }
  }

  kept
}

// The harm would be a trainee who guessed low, by however little, and was never sent back to that
// load.
pub proof fn low_guess_stays_listed(logbook: Logbook, index: Int, side: Side) {
  require logbook.is_latest_try(index)

  claim if logbook.review_list() returns list {
    if logbook.decisions[index] is :lift(attempt) and attempt.miss(side) < 0 {
      any entry in list { entry.number == index + 1 }
    }
  }
}

// Or one who guessed low on a job that can be rigged, and then sank that guess by stopping the job,
// however often.
pub proof fn stops_never_bury_a_low_guess(
  logbook: Logbook,
  index: Int,
  low: Attempt,
  job: Job,
  side: Side,
  last: Int,
) {
  require 0 <= index < last, logbook.is_latest_try(last)
  require logbook.decisions[index] == :lift(low), low.setup.drill() == :job(job), low.miss(side) < 0
  require logbook.decisions[last] == :stop(job), job.can_be_rigged()
  require every later in index + 1..last {
    if is_try_at(logbook.decisions[later], :job(job)) { logbook.decisions[later] is :stop(_) }
  }

  claim if logbook.review_list() returns list {
    any entry in list {
      entry.number == last + 1 and entry.priority == low.priority()
    }
  }

  stops_pass_a_priority_on(logbook, index, low, job, last)
}

proof fn stops_pass_a_priority_on(
  logbook: Logbook,
  index: Int,
  low: Attempt,
  job: Job,
  count: Int,
) {
  require 0 <= index < count <= logbook.decisions.size, job.can_be_rigged()
  require logbook.decisions[index] == :lift(low), low.setup.drill() == :job(job)
  require low.verdict() != :well_judged
  require every later in index + 1..count {
    if is_try_at(logbook.decisions[later], :job(job)) { logbook.decisions[later] is :stop(_) }
  }

  claim logbook.listed_priority(:job(job), count) == low.priority()

  if count > index + 1 {
    stops_pass_a_priority_on(logbook, index, low, job, count - 1)
  }
}

// Of two listed lifts, on any loads, one is under on a sling by as much as the other is over on a
// sling, and they missed their other slings alike.
pub proof fn underestimate_is_listed_above_overestimate(
  logbook: Logbook,
  low_side: Side,
  high_side: Side,
) {
  claim if logbook.review_list() returns list {
    every low in 0..list.size {
      every high in 0..list.size {
        if (list[low].decision, list[high].decision) is (:lift(under), :lift(over)) {
          if are_mirrored(under, low_side, over, high_side) { low < high }
        }
      }
    }
  }
}

spec fn are_mirrored(low: Attempt, low_side: Side, high: Attempt, high_side: Side) -> Bool {
  low.miss(low_side) < 0
    and high.miss(high_side) == -low.miss(low_side)
    and low.miss(low_side.other()) == high.miss(high_side.other())
}

// The index of the latest try at each load.
fn Logbook.latest_tries(self) -> List<Int> {
  claim every index in result { @is_latest_try(index) }
  claim every index in 0..@decisions.size {
    if @is_latest_try(index) { result.has(index) }
  }

  claim every later in 0..result.size {
    every earlier in 0..later { result[earlier] != result[later] }
  }

  var latest = Map<Drill, Int>()
  for index, decision in @decisions {
    invariant every drill, found in latest {
      0 <= found < index and drill == @decisions[found].drill()
    }

    invariant every done in 0..index {
      latest.get(@decisions[done].drill()) is some(found) and done <= found
    }

    latest[decision.drill()] = index
  }

  latest.values()
}

pub fn Logbook.count_well_judged(self) -> Int {
  @decisions.count(it => it.verdict() == :well_judged)
}

// How often the trainee picked the sling that carried more, out of the lifts where one clearly did.
pub fn Logbook.calls(self) -> (Int, Int) {
  calls = @decisions.filter_map(it => if it is :lift(attempt) { attempt.call() } else { none })
  (calls.count(call => call == :correct), calls.count(call => call != :too_close_to_call))
}
