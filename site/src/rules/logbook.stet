// Every lift that a trainee has made, and which of them need another look.
import json { Json }
import ./attempt { Attempt }
import ./drill { Drill }
import ./habits { Profile }
import ./rigging { Side }

// The attempts are oldest first, so lift number 1 is at index 0.
pub data Logbook { attempts: List<Attempt> = [] }
pub Logbook is Json

pub data Entry { number: Int, attempt: Attempt, priority: Int }

pub fn drill_of(attempt: Attempt) -> Drill {
  if attempt.job() is some(job) { return Drill.of_job(job) }
  Drill { load: attempt.rig.load, rise: attempt.rig.rise }
}

// The logbook as it was when this many lifts had been made.
pub fn Logbook.as_of(self, lifts: Int) -> Logbook { Logbook { attempts: @attempts[..lifts] } }

// Such a load can't be tried again yet, since its answer could be copied from the screen.
pub fn Logbook.was_just_lifted(self, drill: Drill) -> Bool {
  @attempts.last() is some(newest) and drill_of(newest) == drill
}

// Habits are learned from the first try at each load. After that, the trainee has seen the answer.
// Jobs are left out, since the locker limits where the hook can go.
pub fn Logbook.profile(self) -> Profile {
  var first_tries = Map<Drill, Attempt>()
  for attempt in @attempts {
    if attempt.on_job is none { _ = first_tries.get_or_insert(drill_of(attempt), attempt) }
  }

  habits.learn(first_tries.values())
}

// This doesn't use `drill_of`, so that it also checks what that takes for the same load.
pub spec fn is_same_load(a: Attempt, b: Attempt) -> Bool {
  a.rig.load == b.rig.load
    and a.on_job?.headroom == b.on_job?.headroom
    and (a.on_job is not none or a.rig.rise == b.rig.rise)
}

pub spec fn Logbook.is_latest_try(self, index: Int) -> Bool {
  0 <= index < @attempts.size and every later in index + 1..@attempts.size {
    not is_same_load(@attempts[index], @attempts[later])
  }
}

pub spec fn Logbook.needs_review(self, index: Int) -> Bool {
  @is_latest_try(index) and @attempts[index].verdict() != :well_judged
}

// The loads whose latest try wasn't well judged, with the highest priority first.
pub fn Logbook.review_list(self) -> List<Entry> {
  // Every lift that needs review is listed, however old it is, and no other is.
  claim every index in 0..@attempts.size {
    if @needs_review(index) {
      any entry in result { entry.number == index + 1 }
    }
  }

  claim every entry in result {
    @needs_review(entry.number - 1) and entry.attempt == @attempts[entry.number - 1]
  }

  // None is listed twice.
  claim every later in 0..result.size {
    every earlier in 0..later { result[earlier].number != result[later].number }
  }

  claim every entry in result { entry.priority == entry.attempt.priority() }
  claim every later in 0..result.size {
    every earlier in 0..later { result[earlier].priority >= result[later].priority }
  }

  var entries = List<Entry>()
  for index in @latest_tries() {
    attempt = @attempts[index]
    if attempt.verdict() == :well_judged { continue }
    entries.push(Entry { number: index + 1, attempt, priority: attempt.priority() })
  }

  entries.sorted_by(entry => -entry.priority)
}

// The harm would be a trainee who guessed low, by however little, and was never sent back to that
// load.
pub proof fn low_guess_stays_listed(logbook: Logbook, index: Int, side: Side) {
  require logbook.is_latest_try(index)

  claim if logbook.review_list() returns list {
    if logbook.attempts[index].miss(side) < 0 {
      any entry in list { entry.number == index + 1 }
    }
  }
}

// Of two listed lifts, on any loads, one is under on a sling by as much as the other is over on a
// sling, and they missed their other slings alike.
pub proof fn underestimate_is_listed_above_overestimate(
  logbook: Logbook,
  low_side: Side,
  high_side: Side,
) {
  claim if logbook.review_list() returns list {
    every low in 0..list.size {
      every high in 0..list.size {
        if are_mirrored(list[low].attempt, low_side, list[high].attempt, high_side) { low < high }
      }
    }
  }
}

spec fn are_mirrored(low: Attempt, low_side: Side, high: Attempt, high_side: Side) -> Bool {
  low.miss(low_side) < 0
    and high.miss(high_side) == -low.miss(low_side)
    and low.miss(low_side.other()) == high.miss(high_side.other())
}

// The index of the latest attempt at each load.
fn Logbook.latest_tries(self) -> List<Int> {
  claim every index in result { @is_latest_try(index) }
  claim every index in 0..@attempts.size {
    if @is_latest_try(index) { result.has(index) }
  }

  claim every later in 0..result.size {
    every earlier in 0..later { result[earlier] != result[later] }
  }

  var latest = Map<Drill, Int>()
  for index, attempt in @attempts {
    invariant every drill, found in latest {
      0 <= found < index and drill == drill_of(@attempts[found])
    }

    invariant every done in 0..index {
      latest.get(drill_of(@attempts[done])) is some(found) and done <= found
    }

    latest[drill_of(attempt)] = index
  }

  latest.values()
}

pub fn Logbook.count_well_judged(self) -> Int {
  @attempts.count(it => it.verdict() == :well_judged)
}

// How often the trainee picked the sling that carried more, out of the lifts where one clearly did.
pub fn Logbook.calls(self) -> (Int, Int) {
  calls = @attempts.map(attempt => attempt.call())
  (calls.count(call => call == :correct), calls.count(call => call != :too_close_to_call))
}
