// The choice of a job's slings.
import ./press
import ./rules/job { Job, SlingLength, locker }
import ./rules/rigging { Side, least_angle, level_degrees }
import ./session
import ./wording

fn choose(event: PointerEvent, side: Side, length: SlingLength) {
  if press.counts(event.handle) == :yes { session.choose_sling(side, length) }
}

// Only the debrief tells which pairs work, so nothing here depends on how the load would hang.
pub view Locker(job: Job) {
  live headroom = wording.meters(F64(job.headroom))

  <p class="muted drill-limits">
    "The drill’s limits: the hook at most {@headroom} above the pad eyes, "
    "the load within {level_degrees.to_fixed(0)}° of level, "
    "and both slings at {least_angle}° or more from the horizontal once it hangs."
  </p>
  for side in Side.all {
    <div class="locker {side.name}" role="group" aria-label="{side.label} sling’s length">
      <span class="sling-key">{side.label}</span>
      <div class="segmented">
        for length in locker {
          <button
            type="button"
            aria-label="{side.label} sling of {wording.meters(F64(length))}"
            aria-pressed={session.plan.sling(side) == length}
            on.click={choose(event, side, length)}
          >
            {wording.meters(F64(length))}
          </button>
        }
      </div>
    </div>
  }
  <p class="position" class.danger={session.plan.is_too_high()}>
    if session.plan.rig() is some(rig) {
      "Hook {wording.place(F64(rig.hook_x))}, {wording.meters(F64(rig.rise))} up"
      if session.plan.is_too_high() { ", which is above the {@headroom} of headroom" }
    } else {
      "The hook goes where the slings meet"
    }
  </p>
}
