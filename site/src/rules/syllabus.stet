// Decides what a trainee is set next.
import json { Json }
import random { Rng }
import ./drill { Drill, opening_drill }
import ./habits { Habit, Profile }
import ./logbook { Entry, Logbook, drill_of }
import ./yard

pub const review_interval = 5

pub type Purpose = testing(Habit) | second_look(lift_number: Int)
pub Purpose is Json

pub data Lesson { drill: Drill, purpose: Purpose }
pub Lesson is Json

// A habit's chance of being tested next is its tickets out of them all. An untested habit goes
// first, and after that every habit keeps a few, so that one that comes back is noticed.
pub fn tickets(profile: Profile, habit: Habit) -> Int {
  claim 0 <= result <= 125

  if Habit.all.any(other => profile.lean(other) is none) {
    return if profile.lean(habit) is none { 1 } else { 0 }
  }

  25 + (profile.lean(habit) else 0)
}

pub proof fn stronger_habit_is_tested_more(profile: Profile, strong: Habit, weak: Habit) {
  require Habit.all.all(habit => profile.lean(habit) is not none)

  claim tickets(profile, weak) > 0
  claim if (profile.lean(strong) else 0) > (profile.lean(weak) else 0) {
    tickets(profile, strong) > tickets(profile, weak)
  }
}

// The chance, in percent, that the next new load is built for this habit.
pub fn chance(profile: Profile, habit: Habit) -> F64 {
  100.0 * F64(tickets(profile, habit)) / F64(Habit.all.sum(other => tickets(profile, other)))
}

pub fn second_look(entry: Entry) -> Lesson {
  Lesson { drill: drill_of(entry.attempt), purpose: :second_look(entry.number) }
}

// A lift that needs review, and wasn't the one just made.
spec fn is_waiting(logbook: Logbook, index: Int) -> Bool {
  logbook.needs_review(index) and index != logbook.attempts.size - 1
}

pub fn next_lesson(logbook: Logbook, seed: Int) -> Lesson {
  // Every fifth lift is a second look if any load is waiting for one, and no other lift is.
  spec lifts = logbook.attempts.size
  claim (result.purpose is :second_look(_))
    == (lifts % 5 == 4 and any index in 0..lifts { is_waiting(logbook, index) })

  // It's at the very load that it names, and none that needs review has a higher priority.
  claim if result.purpose is :second_look(number) {
    is_waiting(logbook, number - 1)
      and result.drill.load == logbook.attempts[number - 1].rig.load
      and result.drill.rise == logbook.attempts[number - 1].rig.rise
      and every index in 0..lifts {
        if logbook.needs_review(index) {
          logbook.attempts[index].priority() <= logbook.attempts[number - 1].priority()
        }
      }
  }

  if logbook.attempts.is_empty() {
    return Lesson { drill: opening_drill(), purpose: :testing(:visual_middle) }
  }

  if due_for_review(logbook) is some(entry) { return second_look(entry) }

  var rng = random.new(seed)
  profile = logbook.profile()
  habit = draw_habit(profile, edit rng)
  Lesson {
    drill: yard.build(habit, profile.lean(habit) else 0, edit rng),
    purpose: :testing(habit),
  }
}

// The lift that was just made is passed over, since its answer is still on the screen.
fn due_for_review(logbook: Logbook) -> Entry? {
  lifts = logbook.attempts.size
  if (lifts + 1) % review_interval != 0 { return none }
  logbook.review_list().first_where(entry => entry.number != lifts)
}

fn draw_habit(profile: Profile, edit rng: Rng) -> Habit {
  index = rng.weighted(Habit.all.map(habit => F64(tickets(profile, habit))))
  Habit.all[index else panic("some habit always has a ticket")]
}
