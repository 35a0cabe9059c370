import ./samples {
  attempt_by, even_attempt, gearbox_load, heavy_attempt, lopsided_attempt, lopsided_load,
  opening_attempt,
}

fn one_of_each(habit: Habit?) -> List<Attempt> {
  [
    attempt_by(habit, lopsided_load(), 260),
    attempt_by(habit, gearbox_load(), 260),
    attempt_by(habit, lopsided_load(), 110),
  ]
}

test "nothing is said of a habit that no load has tested" {
  expect learn([]) == Profile {}

  // The miss and the lure are both 1, so the lean is 1 / (1 + caution).
  expect learn([lopsided_attempt(0, 1627, 1162)]) == Profile { visual_middle: 63 }
}

test "an accurate trainee has no habits" {
  expect learn(one_of_each(none)) == Profile { visual_middle: 0, small_parts: 0, shallow_slings: 0 }
}

test "each habit is found, and isn't taken for another" (habit: Habit) {
  profile = learn(one_of_each(habit) + one_of_each(habit))
  for other in Habit.all {
    lean = profile.lean(other) else panic("every habit was tested")
    expect if other == habit { lean >= 65 } else { lean <= 5 }
  }
}

test "a habit fades once it's broken" (habit: Habit) {
  var attempts = one_of_each(habit) + one_of_each(habit)
  for _ in 0..4 { attempts += one_of_each(none) }
  expect (learn(attempts).lean(habit) else 100) < 15
}

test "missing the other way isn't a habit" {
  expect learn([lopsided_attempt(-120, 1500, 1200)]).visual_middle == 0
}

test "one mistyped pull doesn't hide a habit" {
  habitual = attempt_by(:shallow_slings, lopsided_load(), 110)
  mistyped = Attempt { ..habitual, left_estimate: 99_999 }
  expect (learn([habitual, habitual, habitual, mistyped]).shallow_slings else 0) > 25
}

test "a steady miss under a low hook is told from one slip, and outlasts any run of other loads" {
  (low, steep) = (heavy_attempt(3606, 3305), opening_attempt(1825, 1320))
  expect signs(low) == [:shallow_slings] and signs(heavy_attempt(3607, 3305)) == []
  expect (learn([low]).shallow_slings else 100) < 20

  // That's 8 for the newest, and 0.85 times as much for each one before it.
  others = List.filled(each(0, 5, 40), steep)
  expect learn([low] + others + [low] + others + [low] + others).shallow_slings == 21
  expect learn(List.filled(100, low)).shallow_slings == 53
}

test "a single lift shows the sign of its habit" {
  expect signs(attempt_by(:visual_middle, lopsided_load(), 260)) == [:visual_middle]
  expect signs(attempt_by(:small_parts, gearbox_load(), 260)) == [:small_parts]
  expect signs(attempt_by(:shallow_slings, lopsided_load(), 110)) == [:shallow_slings]
  expect signs(lopsided_attempt(150, 1600, 1200)) == []
  for attempt in one_of_each(none) { expect signs(attempt) == [] }
}

test "a habit is untested again once 30 loads in a row haven't tested it" {
  (testing, balanced) = (lopsided_attempt(0, 1627, 1162), even_attempt(1000, 1000))
  expect learn([testing] + List.filled(29, balanced)).visual_middle is not none
  expect learn([testing] + List.filled(30, balanced)).visual_middle is none
}
