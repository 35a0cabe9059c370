import ./samples { attempt_by }

// Plays as a trainee with one habit, or none, and returns the logbook with what each load was for.
fn play(habit: Habit?, lifts: Int, seed: Int) -> (Logbook, List<Purpose>) {
  var logbook = Logbook {}, purposes = List<Purpose>()
  for lift in 0..lifts {
    lesson = next_lesson(logbook, seed * 1000 + lift)
    purposes.push(lesson.purpose)
    logbook.attempts.push(attempt_by(habit, lesson.drill.load, lesson.drill.rise))
  }

  (logbook, purposes)
}

test "three lifts are enough to test every habit" {
  (logbook, _) = play(none, 3, each(0..20))
  for habit in Habit.all { expect logbook.profile().lean(habit) is not none }
}

test "the drill finds a trainee's habit, and builds most of its loads for it" {
  habit = each(Habit.visual_middle, Habit.small_parts, Habit.shallow_slings)
  (logbook, purposes) = play(habit, 60, each(0..3))
  for other in Habit.all {
    lean = logbook.profile().lean(other) else 0
    expect if other == habit { lean >= 70 } else { lean <= 10 }
  }

  new_loads = purposes.count(purpose => purpose is :testing(_))
  expect purposes.count(purpose => purpose == :testing(habit)) * 2 > new_loads
}

test "the chances follow the leans" {
  profile = Profile { visual_middle: 100, small_parts: 25, shallow_slings: 0 }
  expect Habit.all.map(habit => chance(profile, habit)) == [62.5, 25.0, 12.5]
  expect Habit.all.map(habit => chance(Profile { visual_middle: 100 }, habit)) == [0.0, 50.0, 50.0]
}

test "each habit is drawn as often as its card says" {
  profile = each(
    Profile { visual_middle: 100, small_parts: 25, shallow_slings: 0 },
    Profile { visual_middle: 0, small_parts: 40, shallow_slings: 70 },
    Profile { small_parts: 100 },
  )
  var rng = random.new(1)
  drawn = List.filled_by(10_000, _ => draw_habit(profile, edit rng))
  for habit in Habit.all {
    expect (F64(drawn.count(it => it == habit)) / 100.0).is_near(chance(profile, habit), 2.0)
  }
}

test "the fifth lift brings back the top of the review list, unless that was the fourth" {
  var (logbook, _) = play(none, 4, 0)
  expect next_lesson(logbook, 0).purpose is :testing(_)

  logbook.attempts[0].left_estimate += 500
  logbook.attempts[1].left_estimate -= 500
  logbook.attempts[3].left_estimate = 1
  expect next_lesson(logbook, 0)
    == Lesson { drill: drill_of(logbook.attempts[1]), purpose: :second_look(2) }
}

test "only a trainee who underrates shallow slings is set the shallowest" {
  seed = each(0..3)
  (habitual, _) = play(:shallow_slings, 20, seed)
  (accurate, _) = play(none, 20, seed)
  expect habitual.attempts.any(attempt => attempt.rig.rise < 120)
  expect accurate.attempts.all(attempt => attempt.rig.rise >= 130)
}
