import ./drill { opening_drill }
import ./load { Load, Part }
import ./rigging { Rig, Rise }
import ./samples { lopsided_attempt, lopsided_load }

// A level lift whose left estimate is off by `miss`. Each rise makes it a different drill.
fn missing_by(miss: Int, rise: Rise) -> Attempt {
  rig = Rig { load: lopsided_load(), hook_x: -60, rise }
  Attempt { rig, left_estimate: rig.pull(:left) + miss, right_estimate: rig.pull(:right) }
}

fn ranking(attempts: List<Attempt>) -> List<(Int, Int)> {
  Logbook { attempts }.review_list().map(entry => (entry.number, entry.priority))
}

test "an underestimate is reviewed before an equal overestimate, whichever came first" {
  expect ranking([missing_by(400, 200), missing_by(-400, 240)]) == [(2, 1200), (1, 400)]
  expect ranking([missing_by(-400, 200), missing_by(400, 240)]) == [(1, 1200), (2, 400)]
}

test "a well judged lift isn't listed, but a tilted one with exact pulls is" {
  expect ranking([]) == []
  expect ranking([missing_by(20, 200), lopsided_attempt(0, 1627, 1162)]) == [(2, 0)]
}

test "only the latest try at a load counts for review" {
  expect ranking([missing_by(-400, 200), missing_by(300, 200)]) == [(2, 300)]
  expect ranking([missing_by(-400, 200), missing_by(0, 200)]) == []
}

test "a second try teaches the drill nothing about habits" {
  first = lopsided_attempt(0, 1627, 1162)
  expect Logbook { attempts: [first, lopsided_attempt(-60, 1563, 1201)] }.profile()
    == Logbook { attempts: [first] }.profile()
}

test "any logbook can be saved, read back and summed up" (logbook: Logbook) {
  expect json.try_decode<Logbook>(json.encode(logbook)) == logbook
  expect logbook.review_list().size + logbook.count_well_judged() <= logbook.attempts.size
  _ = logbook.profile()
}

test "a miss stays listed through any number of later lifts at other loads" {
  well_judged = List.filled_by(1000, i => missing_by(0, 101 + i % 200))
  expect ranking([missing_by(-400, 100)] + well_judged) == [(1, 1200)]
}

test "the list has no limit" {
  attempts = List.filled_by(200, i => missing_by(-400 - i, 100 + i))
  expect ranking(attempts).map(((number, _)) => number) == List.filled_by(200, i => 200 - i)
}

test "a try with the hook somewhere else is still a try at the same load" {
  expect ranking([lopsided_attempt(0, 1627, 1162), lopsided_attempt(-60, 1563, 1201)]) == []
}

// The next three tests mark where the priority rule stops. README.md puts this to the owner.
test "within 5% of one pull, an underestimate is no more reviewed than an equal overestimate" {
  expect ranking([missing_by(-78, 240)]) == [] and ranking([missing_by(78, 240)]) == []
  expect ranking([missing_by(-79, 240)]) == [(1, 237)] and ranking([missing_by(79, 240)]) == []
}

test "an underestimate within 5% of a large pull isn't listed, though an equal overestimate is" {
  light = Rig { load: opening_drill().load, hook_x: -72, rise: 240 }
  heavy = Rig {
    load: Load { parts: [Part { kind: :frame, x: 0, kg: 4555 }] },
    hook_x: 0,
    rise: 180,
  }

  expect (light.pull(:right), heavy.pull(:right)) == (1148, 3796)

  over = Attempt { rig: light, left_estimate: 1587, right_estimate: 1148 + 180 }
  under = Attempt { rig: heavy, left_estimate: 3796, right_estimate: 3796 - 180 }
  expect (over.priority(), under.priority()) == (180, 540)
  expect ranking([over, under]) == [(1, 180)]

  // Ten kilograms more takes it past 5%, and it goes to the top.
  expect ranking([over, Attempt { ..under, right_estimate: 3796 - 190 }]) == [(2, 570), (1, 180)]
}

test "a close overestimate is listed if its load tilted, though an equal level underestimate isn't" {
  expect ranking([lopsided_attempt(0, 1627 + 50, 1162), missing_by(-50, 200)]) == [(1, 50)]
}
