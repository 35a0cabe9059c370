// Every lift that a trainee has made, and which of them need another look.
import json { Json }
import ./attempt { Attempt }
import ./drill { Drill }
import ./habits { Profile }

// The attempts are oldest first, so lift number 1 is at index 0.
pub data Logbook { attempts: List<Attempt> = [] }
pub Logbook is Json

pub data Entry { number: Int, attempt: Attempt, priority: Int }

pub fn drill_of(attempt: Attempt) -> Drill {
  Drill { load: attempt.rig.load, rise: attempt.rig.rise }
}

// Habits are learned from the first try at each load. After that, the trainee has seen the answer.
pub fn Logbook.profile(self) -> Profile {
  var first_tries = Map<Drill, Attempt>()
  for attempt in @attempts { _ = first_tries.get_or_insert(drill_of(attempt), attempt) }
  habits.learn(first_tries.values())
}

// The loads whose latest try wasn't well judged, with the highest priority first.
pub fn Logbook.review_list(self) -> List<Entry> {
  claim every entry in result { entry.priority == entry.attempt.priority() }
  claim every later in 0..result.size {
    every earlier in 0..later { result[earlier].priority >= result[later].priority }
  }

  var entries = List<Entry>()
  for index in @latest_tries() {
    attempt = @attempts[index]
    if attempt.verdict() == :well_judged { continue }
    entries.push(Entry { number: index + 1, attempt, priority: attempt.priority() })
  }

  entries.sorted_by(entry => -entry.priority)
}

// The index of the latest attempt at each load.
fn Logbook.latest_tries(self) -> List<Int> {
  var latest = Map<Drill, Int>()
  for index, attempt in @attempts { latest[drill_of(attempt)] = index }
  latest.values()
}

pub fn Logbook.count_well_judged(self) -> Int {
  @attempts.count(it => it.verdict() == :well_judged)
}

// How often the trainee picked the sling that carried more, out of the lifts where one clearly did.
pub fn Logbook.calls(self) -> (Int, Int) {
  calls = @attempts.map(attempt => attempt.call())
  (calls.count(call => call == :correct), calls.count(call => call != :too_close_to_call))
}
