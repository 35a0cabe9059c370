// The trainee's plan for a lift: a place for the hook or a pair of slings, and an estimate for each
// sling.
import ./discard { may_discard_plan }
import ./estimate_fields { EstimateFields }
import ./locker { Locker }
import ./rules/attempt { heavier_side }
import ./rules/rigging { hook_reach }
import ./rules/scoring { largest_estimate, least_estimate }
import ./session
import ./slider { Slider }
import ./wording

const estimate_limits = "Give each pull in kilograms, from {least_estimate.with_commas()} to {largest_estimate.with_commas()}."

action ask_for_next_load() {
  skip if running

  if await may_discard_plan() { session.next_load() }
}

pub view PlanForm() {
  var has_refused_text = false
  live is_ready = session.plan.attempt() is not none

  <form on.submit={session.lift()}>
    <section>
      if session.job is some(job) {
        <h3><span class="step">"1"</span>"Choose the slings"</h3>
        <Locker job={job}/>
      } else {
        <h3><span class="step">"1"</span>"Place the hook"</h3>
        <p class="muted">"Put it over the point where you think the load balances."</p>
        <HookSlider/>
      }
    </section>
    <section>
      <h3><span class="step">"2"</span>"Estimate each sling’s pull"</h3>
      <p class="muted">
        "What will a load cell in each sling read, once the load hangs free? "
        <strong>"Round up: any estimate that’s low goes on your review list."</strong>
      </p>
      <EstimateFields has_refused_text={edit @has_refused_text}/>
    </section>
    <section>
      <p class="prediction" role="status">{prediction(@has_refused_text)}</p>
      if session.is_too_soon {
        <button type="button" class="primary large" on.click={ask_for_next_load()}>
          "Next load"
        </button>
      } else {
        <button class="primary large" disabled={not @is_ready}>"Take the weight"</button>
        if session.job is not none {
          <button type="button" class="large" on.click={session.stop_job()}>"Stop the job"</button>
        }
      }
    </section>
  </form>
}

// Says what's still missing from the plan, or else what it predicts.
fn prediction(has_refused_text: Bool) -> Text {
  if has_refused_text { return estimate_limits }

  if session.is_too_soon {
    if session.job is not none {
      return "This job was just tried. Make another lift before you try it again."
    }

    return "This load was just lifted. Make another lift before you try it again."
  }

  if session.plan.has_small_estimate() { return estimate_limits }

  if not session.is_hook_placed {
    return if session.job is none {
      "Start by placing the hook."
    } else {
      "Start by choosing both slings."
    }
  }

  if session.plan.is_too_high() {
    return "This pair can’t be lifted: the hook is above the headroom."
  }

  estimates = (session.plan.left_estimate, session.plan.right_estimate)
  (some(left_kg), some(right_kg)) = estimates else return "Enter a pull for both slings."
  side = heavier_side(left_kg, right_kg) else return "Your call: both slings carry the same."
  "Your call: the {side.name} sling carries more."
}

view HookSlider() {
  live position = if session.plan.hook_x is some(x) {
    wording.place(F64(x))
  } else {
    "Not placed yet"
  }

  <Slider
    id="hook"
    aria-label="Hook position"
    aria-valuetext={@position}
    min={-hook_reach}
    max={hook_reach}
    at={session.rig.hook_x}
    on.slide={session.place_hook(value)}
    // Choosing the place where the hook is parked changes no value, so there's no input event.
    on.keydown={
      if event.key is "ArrowRight" | "ArrowUp" | "End" { session.place_hook(session.rig.hook_x) }
    }
  />
  <p class="position">{@position}</p>
}
