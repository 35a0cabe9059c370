// The browser's slider jumps to a finger as soon as it lands, even if that only goes on to scroll.
// This one keeps its value until the press is known to be meant for it.
import ./press

pub view Slider(at: Int, on.slide: Int, ...input) {
  // Where the press that's on the slider would leave it.
  var pressed_at: Int? = none

  fn slide(event: TextEvent, to: Int) {
    if @pressed_at is not none { @pressed_at = to }
    if press.counts(event.handle) == :yes { on.slide(to) }
  }

  // A tap on the thumb causes no input event, but counts too, since that places a parked hook.
  fn release(event: PointerEvent) {
    if @pressed_at is some(to) and press.counts(event.handle) == :yes { on.slide(to) }
    @pressed_at = none
  }

  <input
    type="range"
    value={at}
    on.pointerdown={@pressed_at = at}
    on.input={slide(event, value)}
    on.pointerup={release(event)}
    on.pointercancel={release(event)}
    ...
  />
}
