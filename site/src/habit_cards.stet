// What the drill has learned about the trainee, and what it's doing about it.
import ./rules/habits { Habit, Percent, least_sign, least_strong }
import ./rules/syllabus
import ./session

table Strength | label: Str       | tone: Literal {
  untested     | "Not tested yet" | "untested"
  no_sign      | "No sign of it"  | "success"
  some_sign    | "Some sign"      | "warning"
  strong       | "Strong"         | "danger"
}

fn strength(lean: Percent?) -> Strength {
  percent = lean else return :untested
  if percent < least_sign { return :no_sign }
  if percent < least_strong { :some_sign } else { :strong }
}

table remedy(habit: Habit) -> Str {
  :visual_middle  => "Size isn’t weight. Add up weight × distance from the middle for each side, and move the hook toward the larger."
  :small_parts    => "Read every label. A small block at the end of a skid has a long lever."
  :shallow_slings => "At 30° from the horizontal a sling pulls about double its share. To round up, allow 2.1 times at 30°, 1.5 at 45° and 1.2 at 60°."
}

pub view HabitCards() {
  live profile = session.logbook.profile()

  <section class="report">
    <header>
      <h2>"Your habits"</h2>
      <p>
        "The drill learns these from your misses, and builds more loads, and harder ones, for the strongest."
      </p>
    </header>
    <div class="cards">
      for habit in Habit.all {
        <HabitCard
          habit={habit}
          lean={@profile.lean(habit)}
          chance={syllabus.chance(@profile, habit)}
        />
      }
    </div>
  </section>
}

view HabitCard(habit: Habit, lean: Percent?, chance: F64) {
  live level = strength(lean)

  <article class="habit">
    <Sketch habit={habit}/>
    <h3>{habit.label}</h3>
    <p class="muted">{remedy(habit)}</p>
    <div class="gauge {@level.tone}" aria-hidden="true">
      <span style.width="{lean else 0}%"></span>
    </div>
    <footer>
      <span class="badge {@level.tone}">{@level.label}</span>
      <small>
        if chance == 0.0 {
          "Untested habits come first"
        } else {
          "{chance.to_fixed(0)}% of new loads"
        }
      </small>
    </footer>
  </article>
}

view Sketch(habit: Habit) {
  <svg class="sketch" viewBox="0 0 96 64" aria-hidden="true">
    match habit {
      :visual_middle => <g transform="rotate(-10 48 8)">
        <path class="slings" d="M 20 34 L 48 8 L 76 34"/>
        <path class="frame" d="M 20 34 v 18 h 56 v -18"/>
        <rect class="heavy" x="24" y="39" width="15" height="11" rx="2"/>
        <rect class="light" x="47" y="35" width="25" height="15" rx="7"/>
      </g>
      :small_parts => <g transform="rotate(10 40 8)">
        <path class="slings" d="M 22 32 L 40 8 L 80 32"/>
        <path class="frame" d="M 22 32 v 18 h 58 v -18"/>
        <rect class="light" x="27" y="33" width="29" height="15" rx="7"/>
        <rect class="heavy" x="69" y="41" width="7" height="7" rx="1"/>
      </g>
      :shallow_slings => <g>
        <path class="slings" d="M 14 33 L 48 20 L 82 33 M 48 20 V 4"/>
        <path class="frame" d="M 14 33 v 19 h 68 v -19"/>
        <rect class="heavy" x="38" y="38" width="20" height="12" rx="2"/>
      </g>
    }
  </svg>
}
