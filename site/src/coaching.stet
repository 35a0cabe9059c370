// What to tell a trainee whose lift showed the sign of a habit.
import ./rules/attempt { Attempt }
import ./rules/habits { Habit }
import ./wording { kilograms, meters, place }

pub fn tip(attempt: Attempt, habit: Habit) -> Text {
  load = attempt.rig().load
  balance = load.balance_point().x
  match habit {
    :visual_middle => {
      culprit =
        load.parts.max_by(part => F64(part.moment()) * balance) else panic("a load has parts")
      "Your hook drifted toward the middle of the frame. The {kilograms(culprit.kg)} "
        + "{culprit.kind.label.lower_ascii()} draws the balance point to {place(balance)}."
    }
    :small_parts => {
      culprit = load.parts.first_where(part => part.kind.is_small_and_heavy)
        else panic("only a load with a small heavy part can show this habit")
      "Did you miss the {culprit.kind.label.lower_ascii()}? It’s small, but its {kilograms(culprit.kg)} "
        + "moves the balance point by {meters(balance - load.balance_of_bulky_parts())}."
    }
    :shallow_slings => {
      together = attempt.rig().total_pull()
      "Slanted slings also pull against each other. These pulled {kilograms(together)} between them "
        + "to hold up {kilograms(load.total())}."
    }
  }
}
