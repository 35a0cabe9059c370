import test_tabs { BrowserTab, css, open_blank_tab, wait }
import ./steps { plan }

with test_tabs

fn open_phone() -> BrowserTab {
  tab = open_blank_tab()
  tab.add_touch_screen()
  tab.set_reduced_motion(true)
  tab.resize(390, 800)
  tab.visit("/")
  tab
}

fn answer(tab: BrowserTab) -> List<Text> {
  tab.texts(css(".position")) + [tab.value("Left sling"), tab.value("Right sling")]
}

// Scrolls the page until the target's middle is this far down the window, or as near as it goes.
fn scroll_to(tab: BrowserTab, target: Str, y: F64) {
  tab.hover(target)
  box = tab.bounding_box(target)
  tab.scroll_by(css("body"), 0.0, box.y + box.height / 2.0 - y)
  wait(1s)
}

// Puts a finger on a slider, this many pixels from the screen's left edge.
fn touch(tab: BrowserTab, slider: Str, x: F64) {
  scroll_to(tab, slider, 600.0)
  box = tab.bounding_box(slider)
  tab.finger_down(slider, x - box.x, box.height / 2.0)
}

test "a swipe that starts on a slider scrolls the page, and leaves the answer as it was" {
  tab = open_phone()
  is_blank = each(false, true)
  if not is_blank { plan(tab, -72, 1600, 1200) }
  slider = each("Right sling slider", "Left sling slider", "Hook position")
  touch(tab, slider, 95.0)
  box = tab.bounding_box(slider)
  tab.finger_move(slider, 95.0 - box.x, box.height / 2.0 - 200.0)
  tab.finger_up()
  expect tab.bounding_box(slider).y < box.y - 100.0
  if is_blank {
    expect answer(tab) == ["Not placed yet", "", ""]
  } else {
    expect answer(tab) == ["0.72 m left of the middle", "1600", "1200"]
    tab.click("Take the weight")
    expect tab.texts(css(".verdict h3")) == ["Well judged"]
  }
}

test "a tap on a slider sets it, and so does a drag along it, as it goes" {
  tab = open_phone()
  plan(tab, -72, 1600, 1200)
  slider = "Right sling slider"
  touch(tab, slider, 95.0)
  tab.finger_up()
  expect tab.value("Right sling") == "700"

  touch(tab, slider, 95.0)
  box = tab.bounding_box(slider)
  tab.finger_move(slider, box.width / 2.0, box.height / 2.0)
  expect tab.value("Right sling") == "2000"
  tab.finger_up()
  expect answer(tab) == ["0.72 m left of the middle", "1600", "2000"]
}

test "a tap on the hook's slider can place the hook just where it was parked" {
  tab = open_phone()
  box = tab.bounding_box("Hook position")
  touch(tab, "Hook position", box.x + box.width - 6.0)
  tab.finger_up()
  expect answer(tab) == ["1.60 m right of the middle", "", ""]
}
