// What the latest press of a finger or a mouse is for. A control hears of a press before that's
// known, so each one that sets a value asks here first.
import browser
import ./rules/geometry { Point }

// A finger is dragging once it has gone this many pixels further sideways than up or down. If the
// browser were going to scroll, it would have begun by then.
const finger_slack = 24.0

// A finger is undecided until it lifts, drags or scrolls. A stray press only counts if it drags.
type Intent = meant | undecided | stray | scrolling

var intent = Intent.meant
var origin = Point {}
var is_down = false

pub live is_meant = @intent == :meant
pub live is_stray = @intent == :stray

// While no press is in doubt, a change may also come from a key or a screen reader.
pub live is_in_doubt = @is_down and not @is_meant

fn is_mouse(event: browser.PointerEvent) -> Bool { event.pointer_type == "mouse" }

fn place(event: browser.PointerEvent) -> Point { Point { x: event.client_x, y: event.client_y } }

fn begin(event: browser.PointerEvent) {
  if not event.is_primary { return }
  @is_down = true
  if is_mouse(event) {
    @intent = :meant
  } else {
    @intent = :undecided
    @origin = place(event)
  }
}

// The browser doesn't let a page cancel a touch that stops it from coasting after a swipe.
fn notice_coasting(event: TouchEvent) {
  if not event.cancelable and @intent == :undecided { @intent = :stray }
}

fn follow(event: browser.PointerEvent) {
  if not event.is_primary or not @is_in_doubt or @intent == :scrolling { return }
  way = place(event) - @origin
  if way.x.abs() > way.y.abs() + finger_slack { @intent = :meant }
}

fn release(event: browser.PointerEvent) {
  if not event.is_primary { return }
  @is_down = false
  if @intent == :undecided { @intent = :meant }
}

// These capture, so that they've run by the time that a control hears the same event.
task watch {
  window.on_pointerdown(event => begin(event), capture: true)
  window.on_touchstart(event => notice_coasting(event), capture: true, passive: false)
  window.on_pointermove(event => follow(event), capture: true)
  window.on_pointerup(event => release(event), capture: true)

  // A slider goes on following a finger that the browser has taken over, until the touch ends.
  window.on_pointercancel(event => if not is_mouse(event) { @intent = :scrolling }, capture: true)
  window.on_touchend(event => if event.touches.is_empty() { @is_down = false }, capture: true)
  window.on_touchcancel(_ => @is_down = false, capture: true)
}
