// The frame of the picture, in which a drag places the hook. Its units are centimeters, with the
// middle of the skid at x = 0 and the deck at y = 0.
import ./press
import ./rules/rigging { HookPosition, hook_reach }
import ./session

pub const width = 620
pub const sky_height = 590
const deck_depth = 62

data Drag { pointer: Int, hook_before: HookPosition? }

pub view Viewport(label: Str, children: view()) {
  var drag: Drag? = none

  fn start_drag(event: PointerEvent) {
    if not session.can_move_hook or event.button != 0 or @drag is not none { return }
    @drag = Drag { pointer: event.id, hook_before: session.plan.hook_x }
    follow_drag(event)
  }

  fn follow_drag(event: PointerEvent) {
    if @drag?.pointer != event.id or press.counts(event.handle) == :no { return }
    x = (event.x / event.width - 0.5) * F64(width)
    session.place_hook(x.round().to_int_clamped(-hook_reach, hook_reach))
  }

  fn end_drag(event: PointerEvent) {
    if @drag?.pointer != event.id { return }
    undo_if_unmeant(event)
    @drag = none
  }

  // The hook follows a press from the start, which may then turn out to be a scroll or a second
  // click.
  fn undo_if_unmeant(event: PointerEvent) {
    if @drag is some(drag) and press.counts(event.handle) == :no {
      session.place_hook(drag.hook_before)
    }
  }

  <svg
    id="picture"
    class.planning={session.can_move_hook}
    viewBox="{-width / 2} {-sky_height} {width} {sky_height + deck_depth}"
    role="img"
    aria-label={label}
    on.pointerdown={start_drag(event)}
    on.mousedown={undo_if_unmeant(event)}
    on.pointermove={follow_drag(event)}
    on.pointerup={end_drag(event)}
    on.pointercancel={end_drag(event)}
  >
    children()
  </svg>
}
