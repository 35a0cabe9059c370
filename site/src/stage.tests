import test_tabs { BrowserTab, css, open_blank_tab, open_tab }

with test_tabs

const picture = "#picture"

fn hook_position(tab: BrowserTab) -> Text { tab.texts(css(".position")).join("") }

test "the hook follows a drag, stops at the end of its reach, and stays where it's let go" {
  tab = open_tab("/")
  tab.point_at(css(picture), 100.0, -400.0)
  expect hook_position(tab) == "Not placed yet" and tab.count(css(".slack")) == 2

  tab.pointer_down()
  tab.point_at(css(picture), -280.0, -400.0)
  expect hook_position(tab) == "1.60 m left of the middle"

  tab.point_at(css(picture), -72.0, -400.0)
  tab.pointer_up()
  tab.point_at(css(picture), 50.0, -400.0)
  expect hook_position(tab) == "0.72 m left of the middle" and tab.count(css(".slack")) == 0
  expect tab.attribute(css(".hook"), "transform") == "translate(-72.0 -430.0)"
}

test "the slider moves the hook, and each sling's tag gives its angle" {
  tab = open_tab("/")
  tab.type("Hook position", "-60")
  expect tab.attribute(css(".hook"), "transform") == "translate(-60.0 -430.0)"
  expect tab.texts(css(".tag .angle")) == ["Left · 53°", "Right · 39°"]
}

test "a touch that's interrupted puts the hook back, and a second finger is ignored" {
  tab = open_blank_tab()
  tab.add_touch_screen()
  tab.visit("/")
  tab.type("Hook position", "20")
  tab.finger_down(css(picture), -100.0, -400.0)
  tab.finger_down(css(picture), 100.0, -300.0, finger: 2)
  expect hook_position(tab) == "1.00 m left of the middle"

  tab.cancel_touch()
  expect hook_position(tab) == "0.20 m right of the middle"
}
