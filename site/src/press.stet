// Whether a press of a finger or a mouse is meant to set a value. A control hears of a press before
// that's known, so each one that sets a value asks `counts` in its handler, and follows the Answer.
import browser
import ./rules/geometry { Point }

// A press is dragging once it has gone this many pixels further sideways than up or down. If the
// browser were going to scroll, it would have begun by then.
const drag_slack = 24.0

// The browser counts a mouse's clicks, but a slider hears no count of taps. So a touch is the
// second of a double tap if it's this soon after a tap, and this many pixels from it or fewer.
const double_tap_time = 500ms
const double_tap_reach = 30.0

// A finger is undecided until it lifts, drags or scrolls. A stray press is the second of a double
// click or tap, or one that stops the page from coasting, and only counts if it goes on to drag.
type Intent = meant | undecided | stray | scrolling

var intent = Intent.meant
var origin = Point {}
var is_down = false

// - `yes`: set the value. For a button, that's the whole rule, as in locker.stet.
// - `not_yet`: ask again as the press ends. Meanwhile, keep the value back, as slider.stet does.
//   Only show it early if it can be put back whole, as viewport.stet can the hook. A slider can't,
//   since it may replace half-typed text.
// - `no`: set nothing, and put back whatever this press has shown.
pub type Answer = yes | not_yet | no

// A handler passes its `event.handle`.
pub fn counts(handle: EventHandle) -> Answer {
  event = browser.event_of(handle) else panic("a handler asks about a press before it waits")
  if event.type == "pointercancel" { return :no }
  if not is_from_press(event) { return :yes }
  match @intent {
    :meant => :yes
    :undecided => :not_yet
    :stray | :scrolling => :no
  }
}

// A key or a screen reader can work a control too, whatever the latest press was for.
fn is_from_press(event: Event) -> Bool {
  match event.type {
    "input" => @is_down

    // A click that's made by a key has no count, and a scroll makes none at all.
    "click" => event.as<UIEvent>()?.detail != 0 and @intent != :scrolling
    else => true
  }
}

fn is_mouse(event: browser.PointerEvent) -> Bool { event.pointer_type == "mouse" }

fn place(event: MouseEvent) -> Point { Point { x: event.client_x, y: event.client_y } }

fn begin(event: browser.PointerEvent) {
  if not event.is_primary { return }
  @is_down = true
  if is_mouse(event) {
    @intent = :meant
  } else {
    @intent = if is_second_tap(event) { :stray } else { :undecided }
    @origin = place(event)
  }

  wait_for_second_tap.stop()
}

action wait_for_second_tap() {
  restart if running

  await sleep(double_tap_time)
}

fn is_second_tap(event: browser.PointerEvent) -> Bool {
  wait_for_second_tap.running and (place(event) - @origin).length() <= double_tap_reach
}

// A tap is followed by a mouse's events too, but only once the finger is up.
fn notice_second_click(event: MouseEvent) {
  if not @is_down or event.detail < 2 { return }
  @intent = :stray
  @origin = place(event)
}

// The browser doesn't let a page cancel a touch that stops it from coasting after a swipe.
fn notice_coasting(event: TouchEvent) {
  if not event.cancelable and @intent == :undecided { @intent = :stray }
}

fn follow(event: browser.PointerEvent) {
  if not event.is_primary or not @is_down or @intent is :meant | :scrolling { return }
  way = place(event) - @origin
  if way.x.abs() > way.y.abs() + drag_slack { @intent = :meant }
}

fn release(event: browser.PointerEvent) {
  if not event.is_primary { return }
  @is_down = false
  if @intent != :meant and not is_mouse(event) { wait_for_second_tap() }
  if @intent == :undecided { @intent = :meant }
}

// These capture, so that they've run by the time that a control hears the same event.
task watch {
  window.on_pointerdown(event => begin(event), capture: true)
  window.on_mousedown(event => notice_second_click(event), capture: true)
  window.on_touchstart(event => notice_coasting(event), capture: true, passive: false)
  window.on_pointermove(event => follow(event), capture: true)
  window.on_pointerup(event => release(event), capture: true)

  // Two taps with a key between them aren't a double tap.
  window.on_keydown(_ => wait_for_second_tap.stop(), capture: true)

  // A slider goes on following a finger that the browser has taken over, until the touch ends.
  window.on_pointercancel(event => if not is_mouse(event) { @intent = :scrolling }, capture: true)
  window.on_touchend(event => if event.touches.is_empty() { @is_down = false }, capture: true)
  window.on_touchcancel(_ => @is_down = false, capture: true)
}
