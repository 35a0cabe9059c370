import test_tabs { BrowserTab, css, open_tab }
import ./steps { lift }

with test_tabs

fn open_what_if() -> BrowserTab {
  tab = open_tab("/")
  lift(tab, 0, 1000, 900)
  tab.click("What if")
  tab
}

test "lowering the hook and centering it change the tilt and the pulls" {
  tab = open_what_if()
  tab.type("Trial hook height", "100")
  expect tab.texts(css(".tag .pull")) == ["2,808 kg", "2,131 kg"]
  expect tab.texts(css(".tilt dd")) == ["18.2°"]

  tab.click("Put the hook over the balance point")
  expect tab.texts(css(".what-if dd")) == ["2,542 kg", "2,293 kg", "4,835 kg, 2.42 × the weight"]
  expect tab.texts(css(".tilt dd")) == ["0.0°"]
}

test "a trial isn't scored, and the picture goes back to the real lift with the result" {
  tab = open_what_if()
  saved = tab.stored(:local, "logbook")
  tab.type("Trial hook position", "-140")
  expect tab.texts(css(".tag .pull")) == ["1,484 kg", "1,115 kg"]

  tab.click("Result")
  expect tab.texts(css(".tag .pull")) == ["1,665 kg", "1,108 kg"]
  expect saved is not none and tab.stored(:local, "logbook") == saved
}

test "a trial doesn't carry over to the next load" {
  tab = open_what_if()
  tab.type("Trial hook position", "-140")
  tab.click("Next load")
  expect tab.value("Hook position") == "160" and tab.is_visible("Not placed yet")
}
