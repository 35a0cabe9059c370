// What the trainee is shown once the load has settled.
import widgets/tabs
import ./outcome { Outcome }
import ./rules/attempt { Attempt }
import ./session
import ./what_if { WhatIf }
import ./working { Working }

table Topic | label: Str {
  outcome   | "Result"
  working   | "Working"
  what_if   | "What if"
}

pub view Debrief(attempt: Attempt) {
  var topic = Topic.outcome
  live verdict = attempt.verdict()

  fn show(chosen: Topic) {
    if chosen != :what_if { session.try_out(none) }
    @topic = chosen
  }

  <div class="debrief">
    <header class="verdict {@verdict.name}">
      <h3 tabindex="-1" autofocus>{@verdict.label}</h3>
      <p>{@verdict.advice}</p>
    </header>
    <tabs.Tabs
      id="debrief"
      aria-label="Debrief"
      items={Topic.all}
      selected={@topic}
      on.select={show(value)}
    >
      view label(tab) { {tab.label} }
    </tabs.Tabs>
    <tabs.Panel id="debrief">
      match @topic {
        :outcome => <Outcome attempt={attempt}/>
        :working => <Working rig={attempt.rig}/>
        :what_if => <WhatIf/>
      }
    </tabs.Panel>
    <button class="primary large" on.click={session.next_load()}>"Next load"</button>
  </div>
}
