// A field and a slider for each sling's pull.
import ./figures { Figures }
import ./rules/rigging { Side }
import ./rules/scoring { Estimate, largest_estimate, least_estimate }
import ./session
import ./slider { Slider }

const refused_field = ".estimate :invalid"

// Text such as 0 or 1.7 never reaches the plan, so only its field knows that it was refused.
pub view EstimateFields(edit has_refused_text: Bool) {
  // A field's own events wouldn't do, since Stet may empty it at a click on a button.
  task watch_fields {
    loop {
      await Window.wait_for_match(refused_field)
      @has_refused_text = not Window.find(refused_field, "").is_empty()
    }
  }

  <div id="estimates">
    <Figures/>
    <EstimateField side={:left}/>
    <EstimateField side={:right}/>
  </div>
}

fn show_figures() { Window.scroll_into_view("estimates") }

view EstimateField(side: Side) {
  var estimate = session.plan.estimate(side)

  // The slider's range depends on the weight alone, so that it gives nothing away.
  live most = 2 * session.rig.load.total()

  fn set(to: Estimate?) {
    @estimate = to
    session.set_estimate(side, to)
  }

  <div class="estimate {side.name}">
    <label class="sling-key" for="pull-{side.name}">"{side.label} sling"</label>
    <div class="input">
      <input
        id="pull-{side.name}"
        inputmode="numeric"
        autocomplete="off"
        aria-describedby="hint-{side.name}"
        value={edit @estimate}
        // A click mustn't scroll, or the field would be gone from under a second one.
        on.keyup={if event.key == "Tab" { show_figures() }}
        on.input={
          set(@estimate)
          show_figures()
        }
      />
      <span class="muted">"kg"</span>
    </div>
    <Slider
      class="slider"
      aria-label="{side.label} sling slider"
      tabindex="-1"
      min="0"
      max={@most}
      step="10"
      at={Int(@estimate else 0)}
      on.slide={set(Estimate.of(value))}
    />
    <small id="hint-{side.name}">
      "Use digits only, from {least_estimate} to {largest_estimate}."
    </small>
  </div>
}
