import json
import ./load { Load, Part }
import ./samples { heavy_attempt, job_attempt, lopsided_attempt, opening_job, ordinary_attempt }

test "a level lift with close estimates is well judged" {
  expect lopsided_attempt(-60, 1600, 1201).verdict() == :well_judged
}

test "a kilogram under on either sling is close, but low" {
  expect lopsided_attempt(-60, 1600, 1200).verdict() == :close_but_low
  expect lopsided_attempt(-60, 1562, 1201).verdict() == :close_but_low
}

test "an underestimate of either sling is the verdict, whatever else went wrong" {
  expect lopsided_attempt(-60, 1400, 1200).verdict() == :underestimated
  expect lopsided_attempt(0, 3000, 1000).verdict() == :underestimated
}

test "a tilt is named before an overestimate" {
  expect lopsided_attempt(0, 3000, 1200).verdict() == :tilted
  expect lopsided_attempt(-60, 1600, 1400).verdict() == :overestimated
}

test "a wrong call is named after any larger miss, and before an estimate that's slightly low" {
  expect heavy_attempt(3500, 3900).verdict() == :underestimated
  expect lopsided_attempt(0, 1700, 1800).verdict() == :tilted
  expect heavy_attempt(3800, 4100).verdict() == :overestimated
  expect heavy_attempt(3650, 3900).verdict() == :wrong_call
}

test "a tilt that's shown as 3.0° is level, and 3.2° isn't" {
  expect lopsided_attempt(-41, 1600, 1250).verdict() == :well_judged
  expect lopsided_attempt(-80, 1600, 1250).verdict() == :tilted
}

test "a lift's priority adds up both slings" {
  expect lopsided_attempt(-60, 1463, 1251).priority() == 300 + 50
}

test "the call is right when the larger estimate is on the sling that pulls more" {
  expect lopsided_attempt(-60, 2, 1).call() == :correct
  expect lopsided_attempt(-60, 1300, 1400).call() == :wrong
  expect lopsided_attempt(-60, 1400, 1400).call() == :wrong
}

test "nobody is marked wrong when the pulls are nearly even" {
  load = Load { parts: [Part { kind: :motor, x: 2, kg: 1000 }] }
  rig = Rig { load, hook_x: 2, rise: 240 }
  expect rig.pull(:left) < rig.pull(:right)
  expect ordinary_attempt(rig, 720, 700).call() == :too_close_to_call
}

test "a tilt either way is level up to the last one that's shown as 3.0°" {
  expect [-3.06, -3.04, 0.0, 3.04, 3.06].map(is_level) == [false, true, true, true, false]
}

test "a job's lift is judged as any other, with shallow slings between a tilt and an overestimate" {
  (slings, left, right, verdict, priority) = each(
    ((260, 380), 1700, 1300, "Well judged", 61),
    ((260, 380), 1663, 1275, "Close, but low", 3),
    ((260, 380), 2200, 1275, "Pull overestimated", 536),
    ((290, 350), 1721, 1241, "Load tilted", 0),
    ((260, 350), 1800, 1400, "Slings too shallow", 39),
    ((260, 350), 2200, 1400, "Slings too shallow", 439),
    ((260, 350), 1791, 1369, "Slings too shallow", 3),
    ((260, 350), 1700, 1400, "Pull underestimated", 307),
  )
  attempt = job_attempt(opening_job(210), (slings.0, slings.1), left, right)
  expect (attempt.verdict().label, attempt.priority()) == (verdict, priority)
}

test "a job's lift that's both tilted and shallow is called tilted" {
  attempt = job_attempt(opening_job(210), (260, 260), 9000, 9000)
  expect attempt.rig().has_shallow_sling() and attempt.verdict() == :tilted
}

test "a shallow sling doesn't change an ordinary load's verdict" {
  on_job = job_attempt(opening_job(210), (260, 350), 1800, 1400)
  expect Attempt { ..on_job, setup: :ordinary(on_job.rig()) }.verdict() == :well_judged
}

test "a saved lift can't be read if its hook is above the headroom, or off its slings" {
  saved = json.encode(job_attempt(opening_job(210), (290, 350), 1721, 1241))
  expect json.try_decode<Attempt>(saved) is not none
  (sound, damaged) = each((`"headroom":210`, `"headroom":200`), (`"hook_x":-40`, `"hook_x":-72`))
  expect json.try_decode<Attempt>(saved.replace(sound, damaged)) is none
}
