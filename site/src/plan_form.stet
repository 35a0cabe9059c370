// The trainee's plan for a lift.
import ./rules/rigging { hook_reach }
import ./session
import ./wording

pub view PlanForm() {
  <form>
    <section>
      <h3><span class="step">"1"</span>"Place the hook"</h3>
      <p class="muted">"Put it over the point where you think the load balances."</p>
      <HookSlider/>
    </section>
  </form>
}

view HookSlider() {
  live position = if session.hook_x is some(x) { wording.place(F64(x)) } else { "Not placed yet" }

  <input
    type="range"
    id="hook"
    aria-label="Hook position"
    aria-valuetext={@position}
    min={-hook_reach}
    max={hook_reach}
    value={session.rig.hook_x}
    on.input={session.place_hook(value)}
  />
  <p class="position">{@position}</p>
}
