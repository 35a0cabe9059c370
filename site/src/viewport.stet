// The frame of the picture, in which a drag places the hook. Its units are centimeters, with the
// middle of the skid at x = 0 and the deck at y = 0.
import ./press
import ./rules/rigging { HookPosition, hook_reach }
import ./session

pub const width = 620
pub const sky_height = 590
const deck_depth = 62

data Drag { pointer: Int, hook_before: HookPosition? }

pub view Viewport(label: Str, children: view()) {
  var drag: Drag? = none

  fn start_drag(event: PointerEvent) {
    if not session.can_move_hook or event.button != 0 or @drag is not none { return }
    @drag = Drag { pointer: event.id, hook_before: session.plan.hook_x }
    follow_drag(event)
  }

  fn follow_drag(event: PointerEvent) {
    if @drag?.pointer != event.id or press.is_stray { return }
    x = (event.x / event.width - 0.5) * F64(width)
    session.place_hook(x.round().to_int_clamped(-hook_reach, hook_reach))
  }

  fn end_drag(event: PointerEvent) {
    if @drag?.pointer != event.id { return }
    undo_if_stray()
    @drag = none
  }

  // Some presses are only found to be stray once they've placed the hook.
  fn undo_if_stray() {
    if press.is_stray and @drag is some(drag) { session.place_hook(drag.hook_before) }
  }

  // The browser cancels a touch that turns out to be a scroll, and that shouldn't move the hook.
  fn cancel_drag(event: PointerEvent) {
    canceled = @drag else return
    if canceled.pointer != event.id { return }
    session.place_hook(canceled.hook_before)
    @drag = none
  }

  <svg
    id="picture"
    class.planning={session.can_move_hook}
    viewBox="{-width / 2} {-sky_height} {width} {sky_height + deck_depth}"
    role="img"
    aria-label={label}
    on.pointerdown={start_drag(event)}
    on.mousedown={undo_if_stray()}
    on.pointermove={follow_drag(event)}
    on.pointerup={end_drag(event)}
    on.pointercancel={cancel_drag(event)}
  >
    children()
  </svg>
}
