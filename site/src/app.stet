import widgets/dialog
import widgets/tooltips
import ./debrief { Debrief }
import ./habit_cards { HabitCards }
import ./plan_form { PlanForm }
import ./review_list { ReviewList }
import ./saved_logbook
import ./saved_plan
import ./saved_unit
import ./session
import ./stage { Stage }
import ./track_record { TrackRecord }

claim before saved_logbook.erase() { dialog.confirm returned true }

// Only a lift, a stop or an erase can change the saved logbook, and so take a miss off the review
// list. saved_plan.keep and saved_unit.choose each claim to write nothing but their own key.
claim never uses Storage.set except [
  saved_logbook.add,
  saved_logbook.erase,
  saved_plan.keep,
  saved_unit.choose,
]

claim never uses saved_logbook.add except [session.lift, session.stop_job]

// The browser's own `local_storage` would be a way around those claims.
claim never uses Storage except [Storage.get, Storage.keys, Storage.set, Storage.set_if_unchanged]

view Page() {
  <header class="masthead">
    <h1><img src="/hook.svg" alt=""/>"Where to Put the Hook"</h1>
    <p class="notice">"Practice only. This page never approves a real lift."</p>
  </header>
  <main>
    if saved_logbook.is_unreadable {
      <p class="alert warning" role="alert">
        "Your saved logbook couldn’t be read, so the drill has started afresh."
      </p>
    }
    <DrillScreen key={session.round}/>
    <HabitCards/>
    <TrackRecord/>
    <ReviewList/>
  </main>
  <footer class="limits">
    <strong>"This is a drill, and it never approves a real lift. "</strong>
    "Its loads are made up and flat, its slings weigh nothing and never stretch, and there’s no wind, "
    "swell or snatch. It knows nothing of what any sling or crane can take. A real lift needs a lift "
    "plan from a competent person."
  </footer>
  <dialog.ConfirmDialog/>
  <tooltips.Tooltips/>
}

view DrillScreen() {
  <div class="drill">
    <Stage/>
    <div class="panel">
      <header>
        <h2 id="lift-title" tabindex="-1">"Lift {session.lift_number}"</h2>
        <PurposeBadge/>
      </header>
      match session.decision {
        none => <PlanForm/>
        some(decision) if session.is_debriefing => <Debrief decision={decision}/>
        some(_) => <p class="hoisting"><span class="spinner"></span>"Taking the weight…"</p>
      }
    </div>
  </div>
}

// What a load was built to test is kept back until its debrief, or it would give the answer
// away.
view PurposeBadge() {
  match session.plan.lesson.purpose {
    :second_look(number) => if session.is_repeat_of(number) {
      <span class="badge purpose">"Second look at lift {number}"</span>
    }
    :testing(habit) if session.is_debriefing => <span class="badge purpose">
      "The catch: {habit.catch_label}"
    </span>
    :testing(_) if session.job is not none => <span class="muted">"Rig it, or stop the job?"</span>
    :testing(_) => <span class="muted">"Which sling will carry more?"</span>
  }
}
