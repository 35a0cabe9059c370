// The picture of the lift.
import ./picture/scenery { Deck, HeadroomMark, Ruler, Seascape }
import ./picture/skid { Skid }
import ./picture/tackle { DragHint, Hook, Sling, SlingTag, moved_to }
import ./rules/geometry { Point }
import ./rules/motion { Pose }
import ./rules/rigging { Side }
import ./rules/weight_unit { WeightUnit }
import ./saved_unit
import ./session
import ./viewport { Viewport, sky_height, width }
import ./wording

// The transform that draws the skid in a pose.
fn skid_transform(pose: Pose) -> Text {
  "{moved_to(pose.place(Point {}))} rotate({(-pose.turn.degrees()).to_fixed(3)})"
}

pub view Stage() {
  live load = session.rig.load
  live unit = saved_unit.value
  live mark = if session.is_planning { none } else { some(@load.balance_point()) }
  live pose = motion.pose(session.rig, session.progress)
  live camera = motion.camera(session.rig, session.progress, F64(width), F64(sky_height))

  live headroom = if session.job is some(job) {
    " The headroom is {wording.meters(F64(job.headroom))}."
  } else {
    ""
  }

  <div id="stage" class="stage">
    <Viewport label="A skid with pad eyes 4.8 m apart. {wording.describe(@load, @unit)}{@headroom}">
      <Seascape/>
      <g transform="translate({@camera.shift.to_fixed(1)} 0) scale({@camera.zoom.to_fixed(4)})">
        <Deck/>
        if not session.is_lifted {
          <Ruler/>
          if session.job is some(job) { <HeadroomMark headroom={job.headroom}/> }
        }
        <g id="skid" transform={skid_transform(@pose)}>
          <Skid load={@load} unit={@unit} mark={@mark}/>
        </g>
        <Tackle pose={@pose}/>
      </g>
      <text class="stencil" y="54">"TRAINING DRILL · NOT A LIFT PLAN"</text>
    </Viewport>
    <dl class="gauge gross">
      <dt>"Total weight"</dt>
      <dd>{wording.weight(@load.total(), @unit)}</dd>
    </dl>
    if session.is_lifted {
      <dl class="gauge tilt">
        <dt>"Tilt"</dt>
        <dd>{wording.degrees(@pose.turn.degrees())}</dd>
      </dl>
    }
    <small class="angle-note">"Sling angles are from the horizontal"</small>
    <UnitChoice/>
  </div>
}

view UnitChoice() {
  claim never uses Storage.set except [saved_unit.choose]

  <div class="unit-choice dark" role="group" aria-label="Weights in">
    <span>"Weights in"</span>
    <div class="segmented">
      for unit in WeightUnit.all {
        <button
          type="button"
          aria-pressed={unit == saved_unit.value}
          on.click={saved_unit.choose(unit)}
        >
          {unit.symbol}
        </button>
      }
    </div>
  </div>
}

view Tackle(pose: Pose) {
  live is_placed = session.is_hook_placed

  if @is_placed { <path class="plumb" d="M {pose.hook.x} {-pose.hook.y} V 0"/> }
  if session.is_settled {
    <text class="caption" x={pose.hook.x} y="24">"The balance point hangs under the hook"</text>
  }
  for side in Side.all {
    eye = pose.place(side.eye())
    <Sling side={side} hook={pose.hook} eye={eye} is_slack={not @is_placed}/>
    if @is_placed {
      <SlingTag
        side={side}
        hook={pose.hook}
        eye={eye}
        angle={pose.sling_angle(side)}
        pull={pull_label(side)}
      />
    }
  }
  <Hook at={pose.hook}/>
  if not @is_placed and session.can_move_hook { <DragHint at={pose.hook}/> }
}

// A tag has the trainee's estimate until the load has settled, and then the true pull.
fn pull_label(side: Side) -> Text {
  if session.is_settled { return wording.kilograms(session.rig.pull(side)) }
  if session.plan.estimate(side) is some(kg) { "{kg.with_commas()}?" } else { "? kg" }
}
