import test_tabs { BrowserTab, css, open_tab, wait }
import ./steps { center_of, lift, open_page, plan, start_lift, take_the_weight }

with test_tabs

const picture = "#picture"

fn hook_position(tab: BrowserTab) -> Text { tab.texts(css(".position")).join("") }

test "the hook follows a drag, stops at the end of its reach, and stays where it's let go" {
  tab = open_tab("/")
  tab.point_at(css(picture), 100.0, -400.0)
  expect hook_position(tab) == "Not placed yet" and tab.count(css(".slack")) == 2

  tab.pointer_down()
  tab.point_at(css(picture), -280.0, -400.0)
  expect hook_position(tab) == "1.60 m left of the middle"

  tab.point_at(css(picture), -72.0, -400.0)
  tab.pointer_up()
  tab.point_at(css(picture), 50.0, -400.0)
  expect hook_position(tab) == "0.72 m left of the middle" and tab.count(css(".slack")) == 0
  expect tab.attribute(css(".hook"), "transform") == "translate(-72.0 -430.0)"
}

test "the slider moves the hook, and each sling's tag gives its angle" {
  tab = open_tab("/")
  tab.type("Hook position", "-60")
  expect tab.attribute(css(".hook"), "transform") == "translate(-60.0 -430.0)"
  expect tab.texts(css(".tag .angle")) == ["Left · 53°", "Right · 39°"]
}

const angle_note = "Sling angles are from the horizontal"

test "after a lift on a phone, the page says what the sling angles are measured from" {
  tab = open_page(is_still: true)
  tab.resize(390, 800)
  lift(tab, -160, 1000, 900)
  expect tab.is_visible(angle_note)
}

test "wherever a sling's angle is given, so is what it's measured from" {
  tab = open_tab("/")
  plan(tab, 0, 1000, 900)
  if each(false, true) { take_the_weight(tab) }

  places = tab.texts(css("#stage, .habit")).filter(text => text.contains("°"))
  expect places.map(text => text.contains("from the horizontal")) == [true, true]
}

test "a touch that's interrupted puts the hook back, and a second finger is ignored" {
  tab = open_page(has_touch: true)
  tab.type("Hook position", "20")
  tab.finger_down(css(picture), -100.0, -400.0)
  tab.finger_down(css(picture), 100.0, -300.0, finger: 2)
  expect hook_position(tab) == "1.00 m left of the middle"

  tab.cancel_touch()
  expect hook_position(tab) == "0.20 m right of the middle"
}

// The figures below are from solving the triangle of forces separately.
test "the load swings, and then its tags show the true pulls" {
  tab = open_tab("/")
  start_lift(tab, 0, 1000, 900)
  wait(1s)
  expect tab.texts(css(".tag .pull")) == ["1,000?", "900?"]
  wait(2s)
  expect tab.texts(css(".tag .pull")) == ["1,665 kg", "1,108 kg"]
  expect tab.texts(css(".tilt dd")) == ["11.3°"]
  expect tab.texts(css(".tag .angle")) == ["Left · 56°", "Right · 34°"]
}

test "on the screen, the balance mark ends up under the hook, and the slings on their pad eyes" {
  hook_x = each(-140, 0, 160)
  tab = open_page(is_still: true)
  expect tab.count(css(".balance")) == 0
  lift(tab, hook_x, 1000, 900)
  (mark, hook) = (center_of(tab, ".balance .halo"), center_of(tab, ".hook .link"))
  expect mark.x.is_near(hook.x, 0.5) and mark.y > hook.y

  (left, right) = (center_of(tab, ".left .shackle"), center_of(tab, ".right .shackle"))
  expect (left - center_of(tab, "#skid .left .eye")).length() < 0.5
  expect (right - center_of(tab, "#skid .right .eye")).length() < 0.5

  // The load balances 72 cm left of the middle, so any hook to the right of that drops the left
  // end.
  expect (left.y > right.y) == (hook_x > -72)
}

test "a trial moves the hook, the slings and the load together" {
  tab = open_page(is_still: true)
  lift(tab, 0, 1000, 900)
  tab.click("What if")
  tab.type("Trial hook position", each("-160", "110"))
  tab.type("Trial hook height", each("100", "300"))
  (mark, hook) = (center_of(tab, ".balance .halo"), center_of(tab, ".hook .link"))
  expect mark.x.is_near(hook.x, 0.5) and mark.y > hook.y
  for side in ["left", "right"] {
    expect (center_of(tab, ".{side} .shackle") - center_of(tab, "#skid .{side} .eye")).length()
      < 0.5
  }
}

test "the picture's warning is inside its frame, on a phone too" {
  tab = open_page(is_still: true)
  tab.resize(each(340, 1400), 800)
  lift(tab, -160, 1000, 900)
  (frame, warning) = (tab.bounding_box(css("#stage")), tab.bounding_box(css(".stencil")))
  expect frame.x <= warning.x and warning.x + warning.width <= frame.x + frame.width
  expect frame.y <= warning.y and warning.y + warning.height <= frame.y + frame.height
}

// The hook's box takes in its ropes, all the way up.
fn is_hook_clear_of_gauges(tab: BrowserTab) -> Bool {
  hook = tab.bounding_box(css(".hook"))
  not tab.bounding_boxes(css("#stage dt, #stage dd")).any(box => box.overlaps(hook))
}

test "on a phone, a hook at the far left doesn't touch the total weight" {
  tab = open_tab("/")
  tab.resize(390, 800)
  tab.type("Hook position", "-160")
  expect tab.texts(css("#stage dt, #stage dd")) == ["Total weight", "2,000 kg"]
  expect is_hook_clear_of_gauges(tab)
}

fn expect_clear_at_every_width(tab: BrowserTab) {
  for pixels in [340, 390, 520, 640, 740, 890, 900, 1024, 1180, 1280, 1900] {
    tab.resize(pixels, 1100)
    expect (pixels, is_hook_clear_of_gauges(tab)) == (pixels, true)
  }
}

test "at any width, the hook at either end is clear of both gauges, on the deck and in the air" {
  set_time_limit(120s)
  tab = open_tab("/")
  tab.set_frame_rate(4)
  plan(tab, each(-160, 160), 1000, 900)
  expect_clear_at_every_width(tab)
  tab.click("Take the weight")
  for time in [250ms, 500ms, 3s] {
    wait(time)
    expect tab.count(css("#stage dd")) == 2
    expect_clear_at_every_width(tab)
  }
}

test "the hook can't be dragged once the load is in the air" {
  tab = open_page(is_still: true)
  lift(tab, 0, 1000, 900)
  tab.point_at(css(picture), -72.0, -400.0)
  tab.pointer_down()
  tab.pointer_up()
  expect tab.texts(css(".tilt dd")) == ["11.3°"]
}

test "a drag that outlasts its load doesn't move the next load's hook" {
  tab = open_page(is_still: true)
  plan(tab, 0, 1000, 900)
  tab.point_at(css(picture), -72.0, -400.0)
  tab.pointer_down()
  tab.press_in("Right sling", "enter")
  tab.press_in("Next load", "enter")
  tab.point_at(css(picture), 600.0, -400.0)
  tab.pointer_up()
  tab.point_at(css(picture), 50.0, -400.0)
  expect hook_position(tab) == "Not placed yet"
}

test "a hook that's placed at 1 m hangs over the ruler's 1 m" {
  tab = open_tab("/")
  tab.type("Hook position", "100")
  expect tab.texts(css(".ruler text")) == ["2 m", "1 m", "0", "1 m", "2 m"]
  expect center_of(tab, ".ruler text:nth-of-type(4)").x
    .is_near(center_of(tab, ".hook .link").x, 1.0)
}

test "at any size, the choice of unit is inside the stage and clear of its words and its load" {
  set_time_limit(120s)
  tab = open_page(is_still: true)
  if each(false, true) { lift(tab, -160, 1000, 900) }
  for pixels in [340, 390, 740, 790, 890, 900, 1220, 1900] {
    for height in [400, 1100] {
      tab.resize(pixels, height)
      (frame, choice) = (tab.bounding_box(css("#stage")), tab.bounding_box(css(".unit-choice")))
      expect frame.x <= choice.x and choice.x + choice.width <= frame.x + frame.width
      expect frame.y <= choice.y and choice.y + choice.height <= frame.y + frame.height

      others = tab.bounding_boxes(css("#picture text, #skid, .gauge, .angle-note"))
      expect (pixels, height, others.count(box => box.overlaps(choice))) == (pixels, height, 0)
    }
  }
}
