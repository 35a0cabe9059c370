import ./attempt { Attempt }
import ./rigging { Rise }
import ./samples {
  attempt_by, heavy_job, job_attempt, low_job_attempt, missing_by, opening_attempt, opening_job,
}

fn rise_of(drill: Drill) -> Rise {
  :ordinary(ordinary) = drill else panic("only an ordinary load is set with its hook's height")
  ordinary.rise
}

// Plays as a trainee with one habit, or none, and returns the logbook with what each load was for.
fn play(habit: Habit?, lifts: Int, seed: Int) -> (Logbook, List<Purpose>) {
  var logbook = Logbook {}, purposes = List<Purpose>()
  for lift in 0..lifts {
    lesson = next_lesson(logbook, seed * 1000 + lift)
    purposes.push(lesson.purpose)
    logbook.decisions.push(:lift(attempt_by(habit, lesson.drill.load(), rise_of(lesson.drill))))
  }

  (logbook, purposes)
}

test "three lifts are enough to test every habit" {
  (logbook, _) = play(none, 3, each(0..20))
  for habit in Habit.all { expect logbook.profile().lean(habit) is not none }
}

test "the drill finds a trainee's habit, and builds most of its loads for it" {
  habit = each(Habit.visual_middle, Habit.small_parts, Habit.shallow_slings)
  (logbook, purposes) = play(habit, 60, each(0..3))
  for other in Habit.all {
    lean = logbook.profile().lean(other) else 0
    expect if other == habit { lean >= 70 } else { lean <= 10 }
  }

  new_loads = purposes.count(purpose => purpose is :testing(_))
  expect purposes.count(purpose => purpose == :testing(habit)) * 2 > new_loads
}

// A lift with the hook over the balance point, and this percent of each pull, rounded down.
fn lift_at(drill: Drill, percent: Int) -> Attempt {
  exact = attempt_by(none, drill.load(), rise_of(drill))
  Attempt {
    ..exact,
    left_estimate: exact.left_estimate * percent / 100,
    right_estimate: exact.right_estimate * percent / 100,
  }
}

type LowPercent = Int where 10 <= it <= 94
type WellJudgedPercent = Int where 100 <= it <= 115

fn expect_low_trainee_is_told(low: LowPercent, otherwise: WellJudgedPercent, seed: Int) {
  var logbook = Logbook {}, low_hooks = 0
  for lift in 0..40 {
    lesson = next_lesson(logbook, seed * 1000 + lift)
    has_low_hook = rise_of(lesson.drill) < 200
    attempt = lift_at(lesson.drill, if has_low_hook { low } else { otherwise })
    logbook.decisions.push(:lift(attempt))
    if has_low_hook and lesson.purpose is :testing(_) { low_hooks += 1 }
    expect habits.signs(attempt).has(:shallow_slings) == has_low_hook
    if low_hooks >= 3 { expect (logbook.profile().shallow_slings else 0) >= 20 }
  }

  expect low_hooks >= 3
}

test "a trainee who's 10% low under a low hook is told, even if they're high on the others" {
  expect_low_trainee_is_told(90, each(100, 112), each(0..3))
}

test "however low a trainee is under a low hook, they're told from the third on" (
  low: LowPercent,
  otherwise: WellJudgedPercent,
  seed: u16,
) {
  set_time_limit(120s)
  expect_low_trainee_is_told(low, otherwise, seed)
}

test "a trainee who's always well judged is never said to underrate shallow slings" {
  (percent, seed) = (each(100, 112, 115), each(0..3))
  var logbook = Logbook {}
  for lift in 0..40 {
    attempt = lift_at(next_lesson(logbook, seed * 1000 + lift).drill, percent)
    logbook.decisions.push(:lift(attempt))
    expect attempt.verdict() == :well_judged and habits.signs(attempt) == []
    expect (logbook.profile().shallow_slings else 0) == 0
  }
}

test "the chances follow the leans" {
  profile = Profile { visual_middle: 100, small_parts: 25, shallow_slings: 0 }
  expect Habit.all.map(habit => chance(profile, habit)) == [62.5, 25.0, 12.5]
  expect Habit.all.map(habit => chance(Profile { visual_middle: 100 }, habit)) == [0.0, 50.0, 50.0]
}

test "each habit is drawn as often as its card says" {
  profile = each(
    Profile { visual_middle: 100, small_parts: 25, shallow_slings: 0 },
    Profile { visual_middle: 0, small_parts: 40, shallow_slings: 70 },
    Profile { small_parts: 100 },
  )
  var rng = random.new(1)
  drawn = List.filled_by(10_000, _ => draw_habit(profile, edit rng))
  for habit in Habit.all {
    expect (F64(drawn.count(it => it == habit)) / 100.0).is_near(chance(profile, habit), 2.0)
  }
}

test "the fifth lift brings back the top of the review list, or waits if that was the fourth" {
  var (logbook, _) = play(none, 4, 0)
  expect next_lesson(logbook, 0).purpose is :testing(_)

  if edit logbook.decisions[0] is :lift(first) { first.left_estimate += 500 }
  if edit logbook.decisions[1] is :lift(second) { second.left_estimate -= 500 }
  expect next_lesson(logbook, 0)
    == Lesson { drill: logbook.decisions[1].drill(), purpose: :second_look(2) }

  if edit logbook.decisions[3] is :lift(fourth) { fourth.left_estimate = 1 }
  expect next_lesson(logbook, 0).purpose is :testing(_)
}

// Makes each lift that's set with the next of these misses, and returns each second look's own
// number and the one that it names.
fn second_looks(misses: [Int]) -> List<(Int, Int)> {
  var logbook = Logbook {}, looks = List<(Int, Int)>()
  for index, miss in misses {
    var rise = 200 + index
    if next_lesson(logbook, 0).purpose is :second_look(number) {
      looks.push((index + 1, number))
      rise = rise_of(logbook.decisions[number - 1].drill())
    }

    logbook.decisions.push(:lift(missing_by(miss, rise)))
  }

  looks
}

test "an underestimate gets its second look before an equal overestimate, even if it was just made" {
  expect second_looks([0, 300, 0, -300, 0, 0, 0, 0, 0, 0]) == [(6, 4), (10, 2)]
  expect second_looks([0, 300, 0, -300, -400, 0, 0, 0, 0, 0]) == [(7, 5), (10, 4)]
  expect second_looks([0, 300, 0, -100, 0, 0, 0]) == [(5, 2)]
}

test "a second look that's still waiting when the next falls due is only set once" {
  expect second_looks([0, 0, 0, -1, -2, -3, -4, -5, -6, 0, 0, 0, 0, 0, 0]) == [(11, 9), (15, 8)]
}

test "a second look that falls due while the list is empty is skipped" {
  expect second_looks([0, 0, 0, 0, -300, 0, 0, 0, 0, 0]) == [(10, 5)]
}

// With few loads and few misses, there are many ties, second tries and empty lists.
data Lift { load: Int, miss: Int } where 0 <= load < 4 and 0 <= miss < 5
type Lifts = List<Lift> where it.size <= 32

test "whatever a trainee lifts, second looks come when a plain model says" (lifts: Lifts) {
  var logbook = Logbook {}, is_due = false
  for index, lift in lifts {
    list = logbook.review_list()
    highest = list.filter(entry => list.all(other => other.priority <= entry.priority))
    choices = highest.map(entry => entry.number).filter(number => number != index)
    is_due = (is_due or (index + 1) % 5 == 0) and not list.is_empty()
    purpose = next_lesson(logbook, 0).purpose
    if is_due and not choices.is_empty() {
      expect choices.any(number => purpose == :second_look(number))
      is_due = false
    } else {
      expect purpose is :testing(_)
    }

    miss = [0, 300, -100, -300, -400][lift.miss]
    logbook.decisions.push(:lift(missing_by(miss, 200 + lift.load)))
  }
}

test "only a trainee who underrates shallow slings is set the shallowest" {
  seed = each(0..3)
  (habitual, _) = play(:shallow_slings, 20, seed)
  (accurate, _) = play(none, 20, seed)
  expect habitual.decisions.any(it => rise_of(it.drill()) < 120)
  expect accurate.decisions.all(it => rise_of(it.drill()) >= 130)
}

test "a new lesson is of the kind that was asked for, and for the same habit either way" {
  (logbook, _) = play(:small_parts, each(1, 3, 7), 0)
  seed = each(0..5)
  (load, job) = (next_lesson(logbook, seed), next_lesson(logbook, seed, wants_job: true))
  expect load.drill is :ordinary(_) and job.drill is :job(_) and load.purpose == job.purpose
}

test "a job can be asked for after another tab has erased the logbook" {
  expect next_lesson(Logbook {}, 0, wants_job: true).drill is :job(_)
}

test "a second look that's due comes first, at a job or not, and stops count toward it" {
  wants_job = each(false, true)
  (left, number) = each((1487, 2), (1387, 1))
  logbook = Logbook {
    decisions: [
      :lift(opening_attempt(left, 1148)),
      :lift(low_job_attempt()),
      :lift(job_attempt(opening_job(200), (260, 350), 1792, 1369)),
      :stop(heavy_job(180)),
    ],
  }

  drill = if number == 2 { Drill.job(opening_job(210)) } else { opening_drill() }
  expect next_lesson(logbook, 0, wants_job: wants_job)
    == Lesson { drill, purpose: :second_look(number) }
}
