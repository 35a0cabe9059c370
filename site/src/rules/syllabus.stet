// Decides what a trainee is set next.
import json { Json }
import random { Rng }
import ./drill { Drill, opening_drill }
import ./habits { Habit, Profile }
import ./logbook { Entry, Logbook, is_try_at }
import ./yard

pub const review_interval = 5

pub type Purpose = testing(Habit) | second_look(lift_number: Int)
pub Purpose is Json

pub data Lesson { drill: Drill, purpose: Purpose }
pub Lesson is Json

// A habit's chance of being tested next is its tickets out of them all. An untested habit goes
// first, and after that every habit keeps a few, so that one that comes back is noticed.
pub fn tickets(profile: Profile, habit: Habit) -> Int {
  claim 0 <= result <= 125

  if Habit.all.any(other => profile.lean(other) is none) {
    return if profile.lean(habit) is none { 1 } else { 0 }
  }

  25 + (profile.lean(habit) else 0)
}

pub proof fn stronger_habit_is_tested_more(profile: Profile, strong: Habit, weak: Habit) {
  require Habit.all.all(habit => profile.lean(habit) is not none)

  claim tickets(profile, weak) > 0
  claim if (profile.lean(strong) else 0) > (profile.lean(weak) else 0) {
    tickets(profile, strong) > tickets(profile, weak)
  }
}

// The chance, in percent, that the next new load is built for this habit.
pub fn chance(profile: Profile, habit: Habit) -> F64 {
  100.0 * F64(tickets(profile, habit)) / F64(Habit.all.sum(other => tickets(profile, other)))
}

pub fn second_look(entry: Entry) -> Lesson {
  Lesson { drill: entry.decision.drill(), purpose: :second_look(entry.number) }
}

// A decision that needs review, and that no other such decision outranks.
spec fn is_highest(logbook: Logbook, index: Int) -> Bool {
  logbook.needs_review(index) and every other in 0..logbook.decisions.size {
    if logbook.needs_review(other) { logbook.priority(other) <= logbook.priority(index) }
  }
}

spec fn is_earlier_one_highest(logbook: Logbook) -> Bool {
  any index in 0..logbook.decisions.size - 1 { is_highest(logbook, index) }
}

spec fn is_only_newest_highest(logbook: Logbook) -> Bool {
  is_highest(logbook, logbook.decisions.size - 1) and not is_earlier_one_highest(logbook)
}

// A second look that's due comes first, whichever kind of drill it's at or was asked for.
pub fn next_lesson(logbook: Logbook, seed: Int, wants_job: Bool = false) -> Lesson {
  // A second look falls due at every fifth decision, and stays due only while it has to wait.
  spec decided = logbook.decisions.size
  spec last_fifth = (decided + 1) / 5 * 5
  spec is_due = last_fifth > 0
    and every made in last_fifth - 1..decided { is_only_newest_highest(logbook.as_of(made)) }
  claim (result.purpose is :second_look(_)) == (is_due and is_earlier_one_highest(logbook))

  // It's at the very load that it names, which has the highest priority and wasn't just tried.
  claim if result.purpose is :second_look(number) {
    is_highest(logbook, number - 1)
      and number != decided
      and is_try_at(logbook.decisions[number - 1], result.drill)
  }

  // Anything else is of the kind that was asked for.
  claim if result.purpose is :testing(_) { (result.drill is :job(_)) == wants_job }

  if logbook.decisions.is_empty() and not wants_job {
    return Lesson { drill: opening_drill(), purpose: :testing(:visual_middle) }
  }

  if is_second_look_due(logbook) and choose_review(logbook) is :look_at(entry) {
    return second_look(entry)
  }

  var rng = random.new(seed)
  profile = logbook.profile()
  habit = draw_habit(profile, edit rng)
  lean = profile.lean(habit) else 0
  drill = if wants_job {
    Drill.job(yard.build_job(habit, lean, edit rng))
  } else {
    Drill.ordinary(yard.build(habit, lean, edit rng))
  }

  Lesson { drill, purpose: :testing(habit) }
}

// What becomes of a second look that's due.
type Review = skip | wait | look_at(Entry)

// The drill that was just tried can't be set, since its answer is still on the screen.
fn choose_review(logbook: Logbook) -> Review {
  claim (result is :wait) == is_only_newest_highest(logbook)
  claim (result is :look_at(_)) == is_earlier_one_highest(logbook)

  list = logbook.review_list()
  top = list.first() else return :skip
  entry = list.first_where(
    it => it.priority == top.priority and it.number != logbook.decisions.size
  ) else return :wait
  :look_at(entry)
}

// Nothing is saved about a second look that's waiting, so this replays the decisions since it fell
// due.
fn is_second_look_due(logbook: Logbook) -> Bool {
  decided = logbook.decisions.size
  if decided + 1 < review_interval { return false }
  for made in decided - (decided + 1) % review_interval..decided {
    if choose_review(logbook.as_of(made)) is not :wait { return false }
  }

  true
}

fn draw_habit(profile: Profile, edit rng: Rng) -> Habit {
  index = rng.weighted(Habit.all.map(habit => F64(tickets(profile, habit))))
  Habit.all[index else panic("some habit always has a ticket")]
}
