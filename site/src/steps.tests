// Steps that the page tests share.
import test_tabs { BrowserTab, open_blank_tab }

// A tab whose lifts settle at once.
pub fn open_still_tab() -> BrowserTab {
  tab = open_blank_tab()
  tab.set_reduced_motion(true)
  tab.visit("/")
  tab
}

pub fn plan(tab: BrowserTab, hook_x: Int, left: Int, right: Int) {
  tab.press_in("Hook position", "end")
  tab.type("Hook position", "{hook_x}")
  tab.type("Left sling", "{left}")
  tab.type("Right sling", "{right}")
}

pub fn lift(tab: BrowserTab, hook_x: Int, left: Int, right: Int) {
  plan(tab, hook_x, left, right)
  tab.click("Take the weight")
}
