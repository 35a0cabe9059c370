// The picture of the lift. Its units are centimeters, and the deck is at y = 0.
import ./picture/scenery { Deck, Ruler, Seascape }
import ./picture/skid { Skid }
import ./picture/tackle { DragHint, Hook, Sling, SlingTag }
import ./rules/rigging { HookPosition, Side, hook_reach }
import ./session
import ./wording

const width = 600
const sky_height = 590
const deck_depth = 62

data Drag { pointer: Int, hook_before: HookPosition? }

var drag: Drag? = none

fn start_drag(event: PointerEvent) {
  if event.button != 0 or @drag is not none { return }
  @drag = Drag { pointer: event.id, hook_before: session.hook_x }
  follow_drag(event)
}

fn follow_drag(event: PointerEvent) {
  if @drag?.pointer != event.id { return }
  x = (event.x / event.width - 0.5) * F64(width)
  session.place_hook(x.round().to_int_clamped(-hook_reach, hook_reach))
}

fn end_drag(event: PointerEvent) {
  if @drag?.pointer == event.id { @drag = none }
}

// The browser cancels a touch that turns out to be a scroll, and that shouldn't move the hook.
fn cancel_drag(event: PointerEvent) {
  canceled = @drag else return
  if canceled.pointer != event.id { return }
  session.place_hook(canceled.hook_before)
  @drag = none
}

pub view Stage() {
  live load = session.rig.load

  <div class="stage">
    <svg
      id="picture"
      viewBox="{-width / 2} {-sky_height} {width} {sky_height + deck_depth}"
      role="img"
      aria-label="A skid with pad eyes 4.8 m apart. {wording.describe(@load)}"
      on.pointerdown={start_drag(event)}
      on.pointermove={follow_drag(event)}
      on.pointerup={end_drag(event)}
      on.pointercancel={cancel_drag(event)}
    >
      <Seascape/>
      <Deck/>
      <Ruler/>
      <Skid load={@load}/>
      <Tackle/>
      <text class="stencil" y="54">"TRAINING DRILL · NOT A LIFT PLAN"</text>
    </svg>
    <dl class="gross">
      <dt>"Total weight"</dt>
      <dd>{wording.kilograms(@load.total())}</dd>
    </dl>
  </div>
}

view Tackle() {
  live hook = session.rig.hook()
  live is_placed = session.hook_x is not none

  if @is_placed { <path class="plumb" d="M {@hook.x} {-@hook.y} V 0"/> }
  for side in Side.all {
    <Sling side={side} hook={@hook} eye={side.eye()} is_slack={not @is_placed}/>
    if @is_placed {
      <SlingTag
        side={side}
        hook={@hook}
        eye={side.eye()}
        degrees={session.rig.sling_angle(side)}
        pull="? kg"
      />
    }
  }
  <Hook at={@hook}/>
  if not @is_placed { <DragHint at={@hook}/> }
}
