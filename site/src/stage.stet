// The picture of the lift. Its units are centimeters, and the deck is at y = 0.
import ./picture/scenery { Deck, Ruler, Seascape }
import ./picture/skid { BalanceMark, Skid }
import ./picture/tackle { DragHint, Hook, Sling, SlingTag, moved_to }
import ./rules/rigging { HookPosition, Side, hook_reach }
import ./rules/geometry { Point }
import ./rules/motion { Pose }
import ./rules/scoring { Estimate }
import ./session
import ./wording

const width = 620
const sky_height = 590
const deck_depth = 62

data Drag { pointer: Int, hook_before: HookPosition? }

var drag: Drag? = none

fn start_drag(event: PointerEvent) {
  if not session.is_planning or event.button != 0 or @drag is not none { return }
  @drag = Drag { pointer: event.id, hook_before: session.hook_x }
  follow_drag(event)
}

fn follow_drag(event: PointerEvent) {
  if @drag?.pointer != event.id { return }
  x = (event.x / event.width - 0.5) * F64(width)
  session.place_hook(x.round().to_int_clamped(-hook_reach, hook_reach))
}

fn end_drag(event: PointerEvent) {
  if @drag?.pointer == event.id { @drag = none }
}

// The browser cancels a touch that turns out to be a scroll, and that shouldn't move the hook.
fn cancel_drag(event: PointerEvent) {
  canceled = @drag else return
  if canceled.pointer != event.id { return }
  session.place_hook(canceled.hook_before)
  @drag = none
}

// The transform that draws the skid in a pose.
fn skid_transform(pose: Pose) -> Text {
  "{moved_to(pose.place(Point {}))} rotate({(-pose.turn.degrees()).to_fixed(3)})"
}

pub view Stage(left_estimate: Estimate?, right_estimate: Estimate?) {
  live load = session.rig.load
  live pose = motion.pose(session.rig, session.progress)
  live camera = motion.camera(session.rig, session.progress, F64(width), F64(sky_height))

  <div id="stage" class="stage" class.planning={session.is_planning}>
    <svg
      id="picture"
      viewBox="{-width / 2} {-sky_height} {width} {sky_height + deck_depth}"
      role="img"
      aria-label="A skid with pad eyes 4.8 m apart. {wording.describe(@load)}"
      on.pointerdown={start_drag(event)}
      on.pointermove={follow_drag(event)}
      on.pointerup={end_drag(event)}
      on.pointercancel={cancel_drag(event)}
    >
      <Seascape/>
      <g transform="translate({@camera.shift.to_fixed(1)} 0) scale({@camera.zoom.to_fixed(4)})">
        <Deck/>
        if session.is_planning { <Ruler/> }
        <g id="skid" transform={skid_transform(@pose)}>
          <Skid load={@load}/>
          if not session.is_planning {
            <BalanceMark at={@load.balance_point()}/>
          }
        </g>
        <Tackle pose={@pose} left_estimate={left_estimate} right_estimate={right_estimate}/>
      </g>
      <text class="stencil" y="54">"TRAINING DRILL · NOT A LIFT PLAN"</text>
    </svg>
    <dl class="gauge gross">
      <dt>"Total weight"</dt>
      <dd>{wording.kilograms(@load.total())}</dd>
    </dl>
    if not session.is_planning {
      <dl class="gauge tilt">
        <dt>"Tilt"</dt>
        <dd>{wording.degrees(@pose.turn.degrees())}</dd>
      </dl>
    }
  </div>
}

view Tackle(pose: Pose, left_estimate: Estimate?, right_estimate: Estimate?) {
  live is_placed = session.hook_x is not none

  if @is_placed { <path class="plumb" d="M {pose.hook.x} {-pose.hook.y} V 0"/> }
  if session.is_settled {
    <text class="caption" x={pose.hook.x} y="24">"The balance point hangs under the hook"</text>
  }
  for side in Side.all {
    eye = pose.place(side.eye())
    <Sling side={side} hook={pose.hook} eye={eye} is_slack={not @is_placed}/>
    if @is_placed {
      <SlingTag
        side={side}
        hook={pose.hook}
        eye={eye}
        pull={pull_label(side, if side == :left { left_estimate } else { right_estimate })}
      />
    }
  }
  <Hook at={pose.hook}/>
  if not @is_placed { <DragHint at={pose.hook}/> }
}

// A tag has the trainee's estimate until the load has settled, and then the true pull.
fn pull_label(side: Side, estimate: Estimate?) -> Text {
  if session.is_settled { return wording.kilograms(session.rig.pull(side)) }
  if estimate is some(kg) { "{kg.with_commas()}?" } else { "? kg" }
}
