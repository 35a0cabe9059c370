// What the trainee is shown once the load has settled, or the job has been stopped.
import widgets/tabs
import ./outcome { Outcome }
import ./rules/attempt { Attempt }
import ./rules/decision { Decision }
import ./rules/job { Job }
import ./session
import ./what_if { WhatIf }
import ./wording { meters }
import ./working { Working }

table Topic | label: Str {
  outcome   | "Result"
  working   | "Working"
  what_if   | "What if"
}

pub view Debrief(decision: Decision) {
  live verdict = decision.verdict()

  <div class="debrief">
    <header class="verdict {@verdict.name}">
      <h3 tabindex="-1" autofocus>{@verdict.label}</h3>
      <p>{@verdict.advice}</p>
    </header>
    if decision.drill() is :job(job) { <WorkingPairs job={job}/> }
    match decision {
      :lift(attempt) => <Topics attempt={attempt}/>
      :stop(job) => <p class="stopped">
        "You stopped the job, so the load stays on deck. Its balance point is {wording.place(job.load.balance_point().x)}."
      </p>
    }
    <footer>
      <button class="primary large" on.click={session.next_load()}>"Next load"</button>
      <button class="large" on.click={session.next_job()}>"Rig a job"</button>
    </footer>
  </div>
}

view Topics(attempt: Attempt) {
  var topic = Topic.outcome

  fn show(chosen: Topic) {
    if chosen != :what_if { session.try_out(none) }
    @topic = chosen
  }

  <tabs.Tabs
    id="debrief"
    aria-label="Debrief"
    items={Topic.all}
    selected={@topic}
    on.select={show(value)}
  >
    view label(tab) { {tab.label} }
  </tabs.Tabs>
  <tabs.Panel id="debrief">
    match @topic {
      :outcome => <Outcome attempt={attempt}/>
      :working => <Working rig={attempt.rig()}/>
      :what_if => <WhatIf/>
    }
  </tabs.Panel>
}

view WorkingPairs(job: Job) {
  live pairs = job.working_pairs()
  live headroom = meters(F64(job.headroom))

  <div class="pairs">
    <p>
      "In this drill, with {@headroom} of headroom, "
      match @pairs.size {
        0 => "no pair works, so the job had to be stopped."
        1 => "only one pair works:"
        else => "{@pairs.size} pairs work:"
      }
    </p>
    if not @pairs.is_empty() {
      <ul>
        for i, pair in @pairs key i {
          <li>"Left {meters(F64(pair.left))} and right {meters(F64(pair.right))}"</li>
        }
      </ul>
      <small class="muted">
        "The slings have no ratings, and naming a pair doesn’t approve a real lift."
      </small>
    }
  </div>
}
