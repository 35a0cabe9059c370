// The trainee's plan for a lift: a place for the hook, and an estimate for each sling.
import widgets/dialog
import ./press
import ./rules/attempt { heavier_side }
import ./rules/job { Job, locker }
import ./rules/motion
import ./rules/rigging { Side, hook_reach, least_angle, level_degrees }
import ./rules/scoring { Estimate, largest_estimate, least_estimate }
import ./saved_unit
import ./session
import ./slider { Slider }
import ./wording

const estimate_limits = "Give each pull in kilograms, from {least_estimate.with_commas()} to {largest_estimate.with_commas()}."

const refused_field = "form :invalid"

// Asks first, if the trainee has begun an answer.
pub fn may_discard_plan() -> Bool {
  if not session.is_planning or session.plan.is_blank() { return true }
  detail = if session.job is none {
    "You haven’t lifted this load yet. Your hook position and estimates will be lost."
  } else {
    "You haven’t finished this job yet. Your slings and estimates will be lost."
  }

  await dialog.confirm("Discard your answer?", detail: detail, accept: "Discard")
}

action ask_for_next_load() {
  skip if running

  if await may_discard_plan() { session.next_load() }
}

pub view PlanForm() {
  live is_ready = session.plan.attempt() is not none

  // Text such as 0 or 1.7 never reaches the plan, so only its field knows that it was refused.
  var has_refused_text = false

  // A field's own events wouldn't do, since Stet may empty it at a click on a button.
  task watch_fields {
    loop {
      await Window.wait_for_match(refused_field)
      @has_refused_text = not Window.find(refused_field, "").is_empty()
    }
  }

  <form on.submit={session.lift()}>
    <section>
      if session.job is some(job) {
        <h3><span class="step">"1"</span>"Choose the slings"</h3>
        <Locker job={job}/>
      } else {
        <h3><span class="step">"1"</span>"Place the hook"</h3>
        <p class="muted">"Put it over the point where you think the load balances."</p>
        <HookSlider/>
      }
    </section>
    <section>
      <h3><span class="step">"2"</span>"Estimate each sling’s pull"</h3>
      <p class="muted">
        "What will a load cell in each sling read, once the load hangs free? "
        <strong>"Round up: any estimate that’s low goes on your review list."</strong>
      </p>
      <div id="estimates">
        <Figures/>
        <EstimateField side={:left}/>
        <EstimateField side={:right}/>
      </div>
    </section>
    <section>
      <p class="prediction" role="status">{prediction(@has_refused_text)}</p>
      if session.is_too_soon {
        <button type="button" class="primary large" on.click={ask_for_next_load()}>
          "Next load"
        </button>
      } else {
        <button class="primary large" disabled={not @is_ready}>"Take the weight"</button>
        if session.job is not none {
          <button type="button" class="large" on.click={session.stop_job()}>"Stop the job"</button>
        }
      }
    </section>
  </form>
}

// Says what's still missing from the plan, or else what it predicts.
fn prediction(has_refused_text: Bool) -> Text {
  if has_refused_text { return estimate_limits }

  if session.is_too_soon {
    if session.job is not none {
      return "This job was just tried. Make another lift before you try it again."
    }

    return "This load was just lifted. Make another lift before you try it again."
  }

  if session.plan.has_small_estimate() { return estimate_limits }

  if not session.is_hook_placed {
    return if session.job is none {
      "Start by placing the hook."
    } else {
      "Start by choosing both slings."
    }
  }

  if session.plan.is_too_high() {
    return "This pair can’t be lifted: the hook is above the headroom."
  }

  (some(left_kg), some(right_kg)) = (session.plan.left_estimate, session.plan.right_estimate)
    else return "Enter a pull for both slings."
  side = heavier_side(left_kg, right_kg) else return "Your call: both slings carry the same."
  "Your call: the {side.name} sling carries more."
}

// Where the picture is above the form, it scrolls away, so its figures are repeated by the fields.
// Pinning the picture itself would leave no room for them above a phone's keyboard.
view Figures() {
  live pose = motion.pose(session.rig, 0.0)

  <div class="figures">
    <ul>
      for i, part in session.rig.load.parts key i {
        <li>"{part.kind.label} " <b>{wording.weight(part.kg, saved_unit.value)}</b></li>
      }
      <li>"Total weight " <b>{wording.weight(session.rig.load.total(), saved_unit.value)}</b></li>
    </ul>
    if session.is_hook_placed {
      <ul>
        for side in Side.all {
          <li class="sling-key {side.name}">"{side.label} " <b>"{@pose.sling_angle(side)}°"</b></li>
        }
        <li>"from the horizontal"</li>
      </ul>
    }
  </div>
}

fn show_figures() { Window.scroll_into_view("estimates") }

view EstimateField(side: Side) {
  var estimate = session.plan.estimate(side)

  // The slider's range depends on the weight alone, so that it gives nothing away.
  live most = 2 * session.rig.load.total()

  fn set(to: Estimate?) {
    @estimate = to
    session.set_estimate(side, to)
  }

  <div class="estimate {side.name}">
    <label class="sling-key" for="pull-{side.name}">"{side.label} sling"</label>
    <div class="input">
      <input
        id="pull-{side.name}"
        inputmode="numeric"
        autocomplete="off"
        aria-describedby="hint-{side.name}"
        value={edit @estimate}
        // A click mustn't scroll, or the field would be gone from under a second one.
        on.keyup={if event.key == "Tab" { show_figures() }}
        on.input={
          set(@estimate)
          show_figures()
        }
      />
      <span class="muted">"kg"</span>
    </div>
    <Slider
      class="slider"
      aria-label="{side.label} sling slider"
      tabindex="-1"
      min="0"
      max={@most}
      step="10"
      at={Int(@estimate else 0)}
      on.slide={set(Estimate.of(value))}
    />
    <small id="hint-{side.name}">
      "Use digits only, from {least_estimate} to {largest_estimate}."
    </small>
  </div>
}

// Only the debrief tells which pairs work, so nothing here depends on how the load would hang.
view Locker(job: Job) {
  live headroom = wording.meters(F64(job.headroom))

  <p class="muted drill-limits">
    "The drill’s limits: the hook at most {@headroom} above the pad eyes, "
    "the load within {level_degrees.to_fixed(0)}° of level, "
    "and both slings at {least_angle}° or more from the horizontal once it hangs."
  </p>
  for side in Side.all {
    <div class="locker {side.name}" role="group" aria-label="{side.label} sling’s length">
      <span class="sling-key">{side.label}</span>
      <div class="segmented">
        for length in locker {
          <button
            type="button"
            aria-label="{side.label} sling of {wording.meters(F64(length))}"
            aria-pressed={session.plan.sling(side) == length}
            // A click that's made by a key has no count.
            on.click={
              if event.click_count == 0 or not press.is_stray { session.choose_sling(side, length) }
            }
          >
            {wording.meters(F64(length))}
          </button>
        }
      </div>
    </div>
  }
  <p class="position" class.danger={session.plan.is_too_high()}>
    if session.plan.rig() is some(rig) {
      "Hook {wording.place(F64(rig.hook_x))}, {wording.meters(F64(rig.rise))} up"
      if session.plan.is_too_high() { ", which is above the {@headroom} of headroom" }
    } else {
      "The hook goes where the slings meet"
    }
  </p>
}

view HookSlider() {
  live position = if session.plan.hook_x is some(x) {
    wording.place(F64(x))
  } else {
    "Not placed yet"
  }

  <Slider
    id="hook"
    aria-label="Hook position"
    aria-valuetext={@position}
    min={-hook_reach}
    max={hook_reach}
    at={session.rig.hook_x}
    on.slide={session.place_hook(value)}
    // Choosing the place where the hook is parked changes no value, so there's no input event.
    on.keydown={
      if event.key is "ArrowRight" | "ArrowUp" | "End" { session.place_hook(session.rig.hook_x) }
    }
  />
  <p class="position">{@position}</p>
}
