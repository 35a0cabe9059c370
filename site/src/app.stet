import ./debrief { Debrief }
import ./plan_form { PlanForm }
import ./rules/scoring { Estimate }
import ./session
import ./stage { Stage }

view Page() {
  <header class="masthead">
    <h1><img src="/hook.svg" alt=""/>"Where to Put the Hook"</h1>
    <p class="notice">"Practice only. This page never approves a real lift."</p>
  </header>
  <main>
    <DrillScreen/>
  </main>
}

view DrillScreen() {
  var left: Estimate? = none
  var right: Estimate? = none

  <div class="drill">
    <Stage left_estimate={@left} right_estimate={@right}/>
    <div class="panel">
      match session.attempt {
        none => <PlanForm left={edit @left} right={edit @right}/>
        some(attempt) if session.is_settled => <Debrief attempt={attempt}/>
        some(_) => <p class="hoisting"><span class="spinner"></span>"Taking the weight…"</p>
      }
    </div>
  </div>
}
