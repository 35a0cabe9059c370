// Lets the trainee move the hook with the load in the air, to get a feel for what changes.
import ./rules/rigging { Rig, Side, hook_reach, least_rise }
import ./session
import ./slider { Slider }
import ./wording { kilograms, meters }

fn center_hook() {
  hook_x = session.rig.load.balance_point().x.round().to_int_clamped(-hook_reach, hook_reach)
  session.try_out(Rig { ..session.rig, hook_x })
}

pub view WhatIf() {
  live rig = session.rig
  live together = @rig.total_pull()

  <div class="what-if">
    <p class="muted">"Move the hook and watch the load follow. This isn’t scored."</p>
    <label>
      <span>"Hook position" <strong>{wording.place(F64(@rig.hook_x))}</strong></span>
      <Slider
        aria-label="Trial hook position"
        aria-valuetext={wording.place(F64(@rig.hook_x))}
        min={-hook_reach}
        max={hook_reach}
        at={@rig.hook_x}
        on.slide={session.try_out(Rig { ..@rig, hook_x: value })}
      />
    </label>
    <label>
      <span>"Hook height" <strong>"{meters(F64(@rig.rise))} above the pad eyes"</strong></span>
      <Slider
        aria-label="Trial hook height"
        aria-valuetext={meters(F64(@rig.rise))}
        min={least_rise}
        max={session.plan.lesson.drill.highest_rise()}
        at={@rig.rise}
        on.slide={session.try_out(Rig { ..@rig, rise: value })}
      />
    </label>
    <button on.click={center_hook()}>"Put the hook over the balance point"</button>
    <dl>
      for side in Side.all {
        <div class={side.name}>
          <dt class="sling-key">"{side.label} sling"</dt>
          <dd>{kilograms(@rig.pull(side))}</dd>
        </div>
      }
      <div>
        <dt>"Together"</dt>
        <dd>
          "{kilograms(@together)}, {(F64(@together) / F64(@rig.load.total())).to_fixed(2)} × the weight"
        </dd>
      </div>
    </dl>
  </div>
}
