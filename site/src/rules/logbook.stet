// Every lift and stop that a trainee has made, and which of them need another look.
import json { Json }
import ./attempt { Attempt }
import ./decision { Decision }
import ./drill { Drill }
import ./habits { Profile }
import ./job { Job }
import ./rigging { Side }

part proofs/logbook

// The decisions are oldest first. The page numbers a stop like a lift, from 1 at index 0.
pub data Logbook { decisions: List<Decision> = [] }

pub Logbook is Json {
  is_saved = true
  version = 2

  fn upgrade(take old: LogbookV1) -> Logbook {
    Logbook { decisions: old.attempts.map(attempt => Decision.lift(attempt)) }
  }
}

// This is what was saved before there were stops.
data LogbookV1 { attempts: List<Attempt> = [] }
pub LogbookV1 is Json

pub data Entry { number: Int, decision: Decision, priority: Int }

// The logbook as it was when this many decisions had been made.
pub fn Logbook.as_of(self, count: Int) -> Logbook { Logbook { decisions: @decisions[..count] } }

// Such a load can't be tried again yet, since its answer could be copied from the screen.
pub fn Logbook.was_just_tried(self, drill: Drill) -> Bool {
  @decisions.last() is some(newest) and newest.drill() == drill
}

// Habits are learned from the first try at each load. After that, the trainee has seen the answer.
// Jobs are left out, since the locker limits where the hook can go.
pub fn Logbook.profile(self) -> Profile {
  var first_tries = Map<Drill, Attempt>()
  for decision in @decisions {
    if decision is :lift(attempt) and attempt.setup is :ordinary(_) {
      _ = first_tries.get_or_insert(decision.drill(), attempt)
    }
  }

  habits.learn(first_tries.values())
}

// The loads whose latest try wasn't well judged, with the highest priority first.
pub fn Logbook.review_list(self) -> List<Entry> {
  // Every decision that needs review is listed, however old it is, and no other is.
  claim every index in 0..@decisions.size {
    if @needs_review(index) {
      any entry in result { entry.number == index + 1 }
    }
  }

  claim every entry in result {
    @needs_review(entry.number - 1) and entry.decision == @decisions[entry.number - 1]
  }

  // None is listed twice.
  claim every later in 0..result.size {
    every earlier in 0..later { result[earlier].number != result[later].number }
  }

  claim every entry in result { entry.priority == @priority(entry.number - 1) }
  claim every later in 0..result.size {
    every earlier in 0..later { result[earlier].priority >= result[later].priority }
  }

  kept = @priorities_kept_by_stops()
  var entries = List<Entry>()
  for index in @latest_tries() {
    invariant every entry in entries { entry.priority == @priority(entry.number - 1) }

    decision = @decisions[index]
    if decision.verdict() == :well_judged { continue }
    priority = match decision {
      :lift(attempt) => attempt.priority()
      :stop(job) => {
        proof later_decisions_change_nothing(self, index, @decisions.size)
        kept.get(job) else 0
      }
    }

    entries.push(Entry { number: index + 1, decision, priority })
  }

  entries.sorted_by(entry => -entry.priority)
}

// The index of the latest try at each load.
fn Logbook.latest_tries(self) -> List<Int> {
  claim every index in result { @is_latest_try(index) }
  claim every index in 0..@decisions.size {
    if @is_latest_try(index) { result.has(index) }
  }

  claim every later in 0..result.size {
    every earlier in 0..later { result[earlier] != result[later] }
  }

  var latest = Map<Drill, Int>()
  for index, decision in @decisions {
    invariant every drill, found in latest {
      0 <= found < index and drill == @decisions[found].drill()
    }

    invariant every done in 0..index {
      latest.get(@decisions[done].drill()) is some(found) and done <= found
    }

    latest[decision.drill()] = index
  }

  latest.values()
}

// A stop only passes a priority on, so this is what each job's latest lift left it with.
fn Logbook.priorities_kept_by_stops(self) -> Map<Job, Int> {
  claim every job: Job {
    if job.can_be_rigged() {
      (result.get(job) else 0) == @listed_priority(:job(job), @decisions.size)
    }
  }

  var kept = Map<Job, Int>()
  for index, decision in @decisions {
    invariant every job: Job {
      if job.can_be_rigged() { (kept.get(job) else 0) == @listed_priority(:job(job), index) }
    }

    if decision is :lift(attempt) and attempt.setup is :job(job, _) {
      kept[job] = if attempt.verdict() == :well_judged { 0 } else { attempt.priority() }
    }
  }

  kept
}

pub fn Logbook.count_well_judged(self) -> Int {
  @decisions.count(it => it.verdict() == :well_judged)
}

// How often the trainee picked the sling that carried more, out of the lifts where one clearly did.
pub fn Logbook.calls(self) -> (Int, Int) {
  calls = @decisions.filter_map(it => if it is :lift(attempt) { attempt.call() } else { none })
  (calls.count(call => call == :correct), calls.count(call => call != :too_close_to_call))
}

// The claims are worded in the terms below, which none of the code above calls.

// This doesn't use `Decision.drill`, so that it also checks what that takes for the same load.
pub spec fn is_try_at(decision: Decision, drill: Drill) -> Bool {
  match decision {
    :lift(attempt) => match attempt.setup {
      :ordinary(rig) => drill is :ordinary(set) and set.load == rig.load and set.rise == rig.rise
      :job(job, _) => drill == :job(job)
    }
    :stop(job) => drill == :job(job)
  }
}

pub spec fn Logbook.is_latest_try(self, index: Int) -> Bool {
  0 <= index < @decisions.size and every later in index + 1..@decisions.size {
    not is_try_at(@decisions[later], @decisions[index].drill())
  }
}

pub spec fn Logbook.needs_review(self, index: Int) -> Bool {
  @is_latest_try(index) and @decisions[index].verdict() != :well_judged
}

// A stop keeps the priority that its job was already listed with.
pub spec fn Logbook.priority(self, index: Int) -> Int {
  match @decisions[index] {
    :lift(attempt) => attempt.priority()
    :stop(job) => @listed_priority(:job(job), index)
  }
}

// A drill's priority on the list once this many decisions had been made, or 0 if it wasn't listed.
spec fn Logbook.listed_priority(self, drill: Drill, count: Int) -> Int {
  newest = @decisions.get(count - 1) else return 0
  if not is_try_at(newest, drill) { return @listed_priority(drill, count - 1) }
  if newest.verdict() == :well_judged { return 0 }
  if newest is :lift(attempt) { attempt.priority() } else { @listed_priority(drill, count - 1) }
}
