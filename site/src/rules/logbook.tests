import ./samples {
  heavy_attempt, job_attempt, lopsided_attempt, low_job_attempt, missing_by, opening_attempt,
  opening_job,
}

fn ranking(attempts: List<Attempt>) -> List<(Int, Int)> {
  Logbook { attempts }.review_list().map(entry => (entry.number, entry.priority))
}

test "an underestimate is reviewed before an equal overestimate, whichever came first" {
  expect ranking([missing_by(400, 200), missing_by(-400, 240)]) == [(2, 1200), (1, 400)]
  expect ranking([missing_by(-400, 200), missing_by(400, 240)]) == [(1, 1200), (2, 400)]
}

test "a well judged lift isn't listed, but a tilted one with exact pulls is" {
  expect ranking([]) == []
  expect ranking([missing_by(20, 200), lopsided_attempt(0, 1627, 1162)]) == [(2, 0)]
}

test "only the latest try at a load counts for review" {
  expect ranking([missing_by(-400, 200), missing_by(300, 200)]) == [(2, 300)]
  expect ranking([missing_by(-400, 200), missing_by(0, 200)]) == []
}

test "a second try teaches the drill nothing about habits" {
  first = lopsided_attempt(0, 1627, 1162)
  expect Logbook { attempts: [first, lopsided_attempt(-60, 1563, 1201)] }.profile()
    == Logbook { attempts: [first] }.profile()
}

test "any logbook can be saved, read back and summed up" (logbook: Logbook) {
  expect json.try_decode<Logbook>(json.encode(logbook)) == logbook
  expect logbook.review_list().size + logbook.count_well_judged() <= logbook.attempts.size
  _ = logbook.profile()
}

test "a miss stays listed through any number of later lifts at other loads" {
  well_judged = List.filled_by(1000, i => missing_by(0, 101 + i % 200))
  expect ranking([missing_by(-400, 100)] + well_judged) == [(1, 1200)]
}

test "the list has no limit" {
  attempts = List.filled_by(200, i => missing_by(-400 - i, 100 + i))
  expect ranking(attempts).map(((number, _)) => number) == List.filled_by(200, i => 200 - i)
}

test "a try with the hook somewhere else is still a try at the same load" {
  expect ranking([lopsided_attempt(0, 1627, 1162), lopsided_attempt(-60, 1563, 1201)]) == []
}

test "within 5% of a pull, an underestimate is reviewed, though an equal overestimate isn't" {
  expect ranking([missing_by(-78, 240)]) == [(1, 234)] and ranking([missing_by(78, 240)]) == []
  expect ranking([missing_by(-79, 240)]) == [(1, 237)] and ranking([missing_by(79, 240)]) == []
}

test "an underestimate within 5% of a large pull is listed above an equal overestimate" {
  over = opening_attempt(1587, 1148 + 180)
  expect ranking([over, heavy_attempt(3796 - 180, 3480)]) == [(2, 540), (1, 180)]
  expect ranking([over, heavy_attempt(3796 - 190, 3480)]) == [(2, 570), (1, 180)]
}

test "a level underestimate is listed above an equal overestimate whose load tilted" {
  expect ranking([lopsided_attempt(0, 1627 + 50, 1162), missing_by(-50, 200)])
    == [(2, 150), (1, 50)]
}

test "a job is its load and headroom, whichever slings were chosen" {
  expect ranking([low_job_attempt(), job_attempt(opening_job(210), (260, 380), 1700, 1300)]) == []
  expect ranking([low_job_attempt(), job_attempt(opening_job(220), (260, 380), 1700, 1300)])
    == [(1, 307)]
}

test "a job isn't the ordinary load whose hook is at its headroom, or where its slings met" {
  job_lift = job_attempt(opening_job(240), (260, 380), 1663, 1275)
  ordinary =
    each(opening_attempt(1587, 1148), Attempt { ..job_lift, left_estimate: 1664, on_job: none })
  expect ranking([job_lift, ordinary]) == [(1, 3)]
}
