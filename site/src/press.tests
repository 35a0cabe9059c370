import test_tabs { BrowserTab, css, wait }
import ./rules/geometry { Point }
import ./rules/samples { opening_job }
import ./steps { choose_slings, lift, open_page, plan }

with test_tabs

table Device | width: Int | height: Int | has_touch: Bool {
  phone      | 390        | 800         | true
  upright    | 800        | 900         | false
  laptop     | 1280       | 720         | false
  low_window | 1280       | 580         | false
}

fn open_on(device: Device) -> BrowserTab {
  tab = open_page(is_still: true, has_touch: device.has_touch)
  tab.resize(device.width, device.height)
  tab
}

fn answer(tab: BrowserTab) -> List<Text> {
  tab.texts(css(".position")) + [tab.value("Left sling"), tab.value("Right sling")]
}

// Scrolls the page until the target's middle is this far down the window, or as near as it goes.
fn scroll_to(tab: BrowserTab, target: Str, y: F64) {
  tab.hover(target)
  box = tab.bounding_box(target)
  tab.scroll_by(css("body"), 0.0, box.y + box.height / 2.0 - y)
  wait(1s)
}

// Puts a finger on a slider, this many pixels from the screen's left edge.
fn touch(tab: BrowserTab, slider: Str, x: F64) {
  scroll_to(tab, slider, 600.0)
  box = tab.bounding_box(slider)
  tab.finger_down(slider, x - box.x, box.height / 2.0)
}

test "a swipe that starts on a slider scrolls the page, and leaves the answer as it was" {
  tab = open_on(:phone)
  is_blank = each(false, true)
  if not is_blank { plan(tab, -72, 1600, 1200) }
  slider = each("Right sling slider", "Left sling slider", "Hook position")
  touch(tab, slider, 95.0)
  box = tab.bounding_box(slider)
  tab.finger_move(slider, 95.0 - box.x, box.height / 2.0 - 200.0)
  tab.finger_up()
  expect tab.bounding_box(slider).y < box.y - 100.0
  if is_blank {
    expect answer(tab) == ["Not placed yet", "", ""]
  } else {
    expect answer(tab) == ["0.72 m left of the middle", "1600", "1200"]
    tab.click("Take the weight")
    expect tab.texts(css(".verdict h3")) == ["Well judged"]
  }
}

type Screen = blank | answered | mistyped | job | what_if

fn show(tab: BrowserTab, screen: Screen) {
  match screen {
    :blank => {}
    :answered => plan(tab, -72, 1600, 1200)
    :mistyped => tab.type("Right sling", "1.7")
    :job => {
      lift(tab, -72, 1600, 1200)
      tab.click("Rig a job")
      wait(1s)
      choose_slings(tab, "2.90", "3.50")
      tab.type("Left sling", "1600")
    }
    :what_if => {
      lift(tab, -72, 1600, 1200)
      tab.click("What if")
    }
  }

  wait(1s)
}

fn scrolled(tab: BrowserTab) -> F64 { -tab.bounding_box(css("body")).y }

// The controls are found and not listed, so that one which is added later is tried too.
test "on any screen, a swipe that scrolls changes nothing, whichever control it starts on" {
  set_time_limit(120s)
  tab = open_on(:phone)
  show(tab, Screen.all[each(0..Screen.all.size)])
  way = each(Point { y: -120.0 }, Point { x: 110.0, y: -120.0 }, Point { x: -50.0, y: 80.0 })
  (before, page) = (tab.screen(), css("body"))
  offset = scrolled(tab)
  for box in tab.bounding_boxes(css(".drill input, .drill button, #picture")) {
    start = Point { x: box.x + box.width * 0.3, y: offset + box.y + box.height / 2.0 }
    tab.scroll_by(page, 0.0, start.y - 200.0 - scrolled(tab))
    wait(1s)
    from = scrolled(tab)
    tab.finger_down(page, start.x, start.y)
    tab.finger_move(page, (start.x + way.x).clamp(1.0, 389.0), start.y + way.y)
    tab.finger_up()
    expect scrolled(tab) != from and tab.screen() == before
  }
}

test "a tap on a slider sets it, and so does a drag along it, as it goes" {
  tab = open_on(:phone)
  plan(tab, -72, 1600, 1200)
  slider = "Right sling slider"
  touch(tab, slider, 95.0)
  tab.finger_up()
  expect tab.value("Right sling") == "700"

  touch(tab, slider, 95.0)
  box = tab.bounding_box(slider)
  tab.finger_move(slider, box.width / 2.0, box.height / 2.0)
  expect tab.value("Right sling") == "2000"
  tab.finger_up()
  expect answer(tab) == ["0.72 m left of the middle", "1600", "2000"]
}

test "a tap on the hook's slider can place the hook just where it was parked" {
  tab = open_on(:phone)
  box = tab.bounding_box("Hook position")
  touch(tab, "Hook position", box.x + box.width - 6.0)
  tab.finger_up()
  expect answer(tab) == ["1.60 m right of the middle", "", ""]
}

fn tap(tab: BrowserTab, spot: Point) {
  tab.finger_down(css("body"), spot.x, spot.y + scrolled(tab))
  tab.finger_up()
  wait(120ms)
}

// The second press lands on whatever is at that point of the window by then.
fn press_twice(tab: BrowserTab, target: Str, share: F64, is_finger: Bool) {
  (box, spot) = (tab.bounding_box(target), along(tab, target, share))
  if is_finger {
    tab.finger_down(target, spot.x - box.x, spot.y - box.y)
    tab.finger_up()
    wait(120ms)
    tap(tab, spot + Point { x: 3.0 })
  } else {
    tab.point_at(target, spot.x - box.x, spot.y - box.y)
    tab.double_click(target)
  }
}

// A point this far along a control, from 0 at its left edge to 1 at its right.
fn along(tab: BrowserTab, target: Str, share: F64) -> Point {
  box = tab.bounding_box(target)
  Point { x: box.x + box.width * share, y: box.y + box.height / 2.0 }
}

test "a double click on an estimate at the foot of the window leaves the other as it was" {
  device = each(Device.upright, Device.phone)
  tab = open_on(device)
  plan(tab, -72, 1500, 1200)
  tab.focus(css("#lift-title"))
  scroll_to(tab, "Left sling", F64(device.height) - 20.0)
  press_twice(tab, "Left sling", 0.7, device.has_touch)
  expect answer(tab) == ["0.72 m left of the middle", "1500", "1200"]
    and tab.is_focused("Left sling")

  wait(1s)
  tab.type("Left sling", "1600")
  tab.click("Take the weight")
  expect tab.texts(css(".verdict h3")) == ["Well judged"]
}

test "a double click on Next load sets one load, with a blank answer" {
  device = each(Device.upright, Device.laptop, Device.phone)
  tab = open_on(device)
  lift(tab, -72, 1600, 1200)
  scroll_to(tab, "Next load", F64(device.height) / 2.0)
  press_twice(tab, "Next load", 0.5, device.has_touch)
  expect tab.texts(css("#lift-title")) == ["Lift 2"] and answer(tab) == ["Not placed yet", "", ""]
}

type Button = next_load | rig_a_job | try_again | discard | cancel | erase

// Brings up the button, and returns its label.
fn offer(tab: BrowserTab, button: Button) -> Text {
  lift(tab, 0, 1000, 900)
  if button == :next_load { return "Next load" }
  if button == :rig_a_job { return "Rig a job" }
  tab.press_in("Next load", "enter")
  lift(tab, 0, 1000, 900)
  if button == :try_again { return "Try again: lift 1" }
  tab.press_in("Next load", "enter")
  plan(tab, -72, 1600, 1200)
  tab.press_in(if button == :erase { "Erase my logbook" } else { "Try again: lift 1" }, "enter")
  match button {
    :erase => "Erase"
    :cancel => "Cancel"
    else => "Discard"
  }
}

test "wherever a button is in the window, a double click on it adds nothing to the answer" {
  set_time_limit(120s)
  device = each(Device.laptop, Device.upright, Device.phone)
  button = Button.all[each(0..Button.all.size)]
  tab = open_on(device)
  label = offer(tab, button)

  // A dialog's buttons stay where they are.
  if button is :next_load | :rig_a_job | :try_again {
    scroll_to(tab, label, F64(device.height) * each(0.3, 0.55, 0.8, 0.9))
  }

  saved = tab.stored(:local, "logbook")
  press_twice(tab, label, 0.5, device.has_touch)
  expect tab.stored(:local, "logbook") == saved or button == :erase
  expect answer(tab) == match button {
    :rig_a_job => ["The hook goes where the slings meet", "", ""]
    :cancel => ["0.72 m left of the middle", "1600", "1200"]
    else => ["Not placed yet", "", ""]
  }

  expect tab.count(css(".locker [aria-pressed=true]")) == 0
}

test "wherever a field or its label is in the window, a double click on it keeps the answer" {
  set_time_limit(120s)
  device = each(Device.low_window, Device.upright, Device.phone)
  tab = open_on(device)
  show(tab, each(Screen.answered, Screen.job))
  before = tab.screen()
  for target in ["Left sling", "Right sling", css(".estimate.left label")] {
    for y in [20.0, 60.0, F64(device.height) - 60.0, F64(device.height) - 20.0] {
      tab.focus(css("#lift-title"))
      scroll_to(tab, target, y)
      press_twice(tab, target, 0.7, device.has_touch)
      expect tab.screen() == before
    }
  }
}

test "the second tap of a double tap changes nothing, even if it drifts along a control" {
  tab = open_on(:phone)
  target = each("Hook position", "Left sling slider", css("#stage"), "Left sling of 2.90 m")
  show(tab, if target == "Left sling of 2.90 m" { :job } else { :answered })
  scroll_to(tab, target, 400.0)
  spot = along(tab, target, if target == "Left sling of 2.90 m" { 0.9 } else { 0.6 })
  tap(tab, spot)
  before = tab.screen()
  tap(tab, spot + Point { x: 18.0 })
  expect tab.screen() == before

  // Later on, the same tap is a tap of its own.
  wait(1s)
  tap(tab, spot + Point { x: 18.0 })
  expect tab.screen() != before
}

test "a drag that starts straight after a tap still moves a slider" {
  tab = open_on(:phone)
  slider = "Right sling slider"
  scroll_to(tab, slider, 600.0)
  box = tab.bounding_box(slider)
  tap(tab, along(tab, slider, 0.2))
  tab.finger_down(slider, box.width * 0.2, box.height / 2.0)
  tab.finger_move(slider, box.width / 2.0, box.height / 2.0)
  tab.finger_up()
  expect tab.value("Right sling") == "2000"
}

test "after a double click on a sling, the keys still choose one" {
  tab = open_page(drill: :job(opening_job(210)))
  chosen = css(`.locker [aria-pressed="true"]`)
  tab.double_click("Left sling of 2.60 m")
  expect tab.texts(chosen) == ["2.60 m"]
  for (key, length) in [("space", "2.90 m"), ("enter", "3.20 m")] {
    tab.press("tab")
    tab.press(key)
    expect tab.texts(chosen) == [length]
  }

  expect tab.is_visible("Take the weight") and tab.count(css(".totals")) == 0
}

test "after a double click on a slider, the keys still move it" {
  tab = open_on(:laptop)
  tab.double_click("Hook position")
  tab.press_in("Hook position", "home")
  expect answer(tab) == ["1.60 m left of the middle", "", ""]
}

test "on a narrow screen, the Tab key brings the figures into sight with an estimate" {
  tab = open_on(:phone)
  tab.press_in("Hook position", "tab")
  box = tab.bounding_box(css("#estimates"))
  expect tab.is_focused("Left sling") and 0.0 <= box.y and box.y + box.height <= 800.0
}
