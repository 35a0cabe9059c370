import ./plan_form { PlanForm }
import ./stage { Stage }

view Page() {
  <header class="masthead">
    <h1><img src="/hook.svg" alt=""/>"Where to Put the Hook"</h1>
    <p class="notice">"Practice only. This page never approves a real lift."</p>
  </header>
  <main>
    <div class="drill">
      <Stage/>
      <div class="panel"><PlanForm/></div>
    </div>
  </main>
}
