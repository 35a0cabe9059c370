import ./samples {
  heavy_attempt, heavy_job, job_attempt, logbook_of, lopsided_attempt, low_job_attempt, missing_by,
  opening_attempt, opening_job, ordinary_attempt,
}

fn ranking(attempts: List<Attempt>) -> List<(Int, Int)> {
  logbook_of(attempts).review_list().map(entry => (entry.number, entry.priority))
}

test "an underestimate is reviewed before an equal overestimate, whichever came first" {
  expect ranking([missing_by(400, 200), missing_by(-400, 240)]) == [(2, 1200), (1, 400)]
  expect ranking([missing_by(-400, 200), missing_by(400, 240)]) == [(1, 1200), (2, 400)]
}

test "a well judged lift isn't listed, but a tilted one with exact pulls is" {
  expect ranking([]) == []
  expect ranking([missing_by(20, 200), lopsided_attempt(0, 1627, 1162)]) == [(2, 0)]
}

test "only the latest try at a load counts for review" {
  expect ranking([missing_by(-400, 200), missing_by(300, 200)]) == [(2, 300)]
  expect ranking([missing_by(-400, 200), missing_by(0, 200)]) == []
}

test "a second try teaches the drill nothing about habits" {
  first = lopsided_attempt(0, 1627, 1162)
  expect logbook_of([first, lopsided_attempt(-60, 1563, 1201)]).profile()
    == logbook_of([first]).profile()
}

test "any logbook can be saved, read back and summed up" (logbook: Logbook) {
  expect json.try_decode<Logbook>(json.encode(logbook)) == logbook
  expect logbook.review_list().size + logbook.count_well_judged() <= logbook.decisions.size
  _ = logbook.profile()
}

test "a miss stays listed through any number of later lifts at other loads" {
  well_judged = List.filled_by(1000, i => missing_by(0, 101 + i % 200))
  expect ranking([missing_by(-400, 100)] + well_judged) == [(1, 1200)]
}

test "the list has no limit" {
  attempts = List.filled_by(200, i => missing_by(-400 - i, 100 + i))
  expect ranking(attempts).map(((number, _)) => number) == List.filled_by(200, i => 200 - i)
}

test "a try with the hook somewhere else is still a try at the same load" {
  expect ranking([lopsided_attempt(0, 1627, 1162), lopsided_attempt(-60, 1563, 1201)]) == []
}

test "within 5% of a pull, an underestimate is reviewed, though an equal overestimate isn't" {
  expect ranking([missing_by(-78, 240)]) == [(1, 234)] and ranking([missing_by(78, 240)]) == []
  expect ranking([missing_by(-79, 240)]) == [(1, 237)] and ranking([missing_by(79, 240)]) == []
}

test "an underestimate within 5% of a large pull is listed above an equal overestimate" {
  over = opening_attempt(1587, 1148 + 180)
  expect ranking([over, heavy_attempt(3796 - 180, 3480)]) == [(2, 540), (1, 180)]
  expect ranking([over, heavy_attempt(3796 - 190, 3480)]) == [(2, 570), (1, 180)]
}

test "a level underestimate is listed above an equal overestimate whose load tilted" {
  expect ranking([lopsided_attempt(0, 1627 + 50, 1162), missing_by(-50, 200)])
    == [(2, 150), (1, 50)]
}

test "a job is its load and headroom, whichever slings were chosen" {
  expect ranking([low_job_attempt(), job_attempt(opening_job(210), (260, 380), 1700, 1300)]) == []
  expect ranking([low_job_attempt(), job_attempt(opening_job(220), (260, 380), 1700, 1300)])
    == [(1, 307)]
}

test "a job isn't the ordinary load whose hook is at its headroom, or where its slings met" {
  job_lift = job_attempt(opening_job(240), (260, 380), 1663, 1275)
  ordinary = each(opening_attempt(1587, 1148), ordinary_attempt(job_lift.rig(), 1664, 1275))
  expect ranking([job_lift, ordinary]) == [(1, 3)]
}

test "a stop is well judged if no pair works, and is otherwise listed" {
  expect Decision.stop(opening_job(200)).verdict() == :well_judged
  expect Decision.stop(opening_job(210)).verdict() == :could_be_rigged
  expect rows([:stop(opening_job(200)), :stop(opening_job(210))]) == [(2, 0)]
}

fn rows(decisions: List<Decision>) -> List<(Int, Int)> {
  Logbook { decisions }.review_list().map(entry => (entry.number, entry.priority))
}

test "stops keep a low guess's priority, until a well judged lift clears it" {
  (low, stop) = (Decision.lift(low_job_attempt()), Decision.stop(opening_job(210)))
  other = Decision.lift(opening_attempt(1587, 1148))
  well_judged = Decision.lift(job_attempt(opening_job(210), (260, 380), 1700, 1300))
  expect rows([low, other, stop]) == [(3, 307)]
  expect rows([low, other, stop, other, stop]) == [(5, 307)]
  expect rows([low, other, stop, other, stop, other, well_judged]) == []

  // That lift was 61 kg over, but it wasn't listed, so there's nothing for a stop to keep.
  expect rows([low, other, well_judged, other, stop]) == [(5, 0)]
}

test "a stop counts among the lifts, but makes no call" {
  logbook = Logbook { decisions: [:lift(opening_attempt(1587, 1148)), :stop(opening_job(200))] }
  expect logbook.count_well_judged() == 2 and logbook.calls() == (1, 1)
}

// With few drills and few ways to try them, there are many second tries.
type Try = Int where 0 <= it < 10
type Tries = List<Try> where it.size <= 16

// Each has the name of its drill, and its priority if it's a lift.
fn sample_try(choice: Try) -> (Decision, Text, Int?) {
  (can, cannot) = (opening_job(210), opening_job(200))
  match choice {
    0 => (:lift(low_job_attempt()), "can", 307)
    1 => (:lift(job_attempt(can, (260, 350), 2200, 1400)), "can", 439)
    2 => (:lift(job_attempt(can, (260, 380), 1700, 1300)), "can", 61)
    3 | 4 => (:stop(can), "can", none)
    5 => (:lift(job_attempt(cannot, (260, 350), 1700, 1400)), "cannot", 307)
    6 => (:stop(cannot), "cannot", none)
    7 => (:stop(heavy_job(210)), "heavy", none)
    8 => (:lift(opening_attempt(1487, 1148)), "ordinary", 300)
    else => (:lift(lopsided_attempt(0, 1627, 1162)), "lopsided", 0)
  }
}

test "whatever is lifted or stopped, the list is what a plain model says" (tries: Tries) {
  var listed = Map<Text, (Int, Int)>()
  for index, choice in tries {
    (decision, name, priority) = sample_try(choice)
    (_, before) = listed.swap_remove(name) else (0, 0)
    if decision.verdict() != :well_judged { listed[name] = (index + 1, priority else before) }
  }

  expect rows(tries.map(choice => sample_try(choice).0)).sorted() == listed.values().sorted()
}

test "jobs never change the habits, and survive being saved" (tries: Tries) {
  logbook = Logbook { decisions: tries.map(choice => sample_try(choice).0) }
  ordinary = tries.filter(choice => choice >= 8).map(choice => sample_try(choice).0)
  expect logbook.profile() == Logbook { decisions: ordinary }.profile()
  expect json.try_decode<Logbook>(json.encode(logbook)) == logbook
}

test "jobs don't push an ordinary load out of the 30 that habits are learned from" {
  first = lopsided_attempt(0, 1627, 1162)
  jobs = List.filled_by(40, i => {
    var job = opening_job(210)
    job.load.parts[0].kg += i
    job_attempt(job, (260, 260), 1, 1)
  })

  expect logbook_of([first] + jobs).profile() == logbook_of([first]).profile()
}
