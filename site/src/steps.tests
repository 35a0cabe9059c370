// Steps that the page tests share.
import json
import test_tabs { BoundingBox, BrowserTab, css, open_blank_tab, wait }
import ./rules/attempt { Attempt }
import ./rules/decision { Decision }
import ./rules/drill { Drill }
import ./rules/logbook { Logbook }
import ./rules/plan { Plan }
import ./rules/syllabus { Lesson }

// Opens the page `after` these lifts and stops, with `drill` set in place of the one that the page
// would choose. On a still page, a lift settles at once. Any other draws just two frames a second,
// which makes waiting cheap, so a test that watches the swing uses test_tabs' own `open_tab`.
pub fn open_page(
  drill: Drill? = none,
  after: List<Decision> = [],
  is_still: Bool = false,
  has_touch: Bool = false,
  browser: Str = "tab",
) -> BrowserTab {
  tab = open_blank_tab(browser: browser)
  if has_touch { tab.add_touch_screen() }
  if is_still { tab.set_reduced_motion(true) }
  if not after.is_empty() {
    tab.store(:local, "logbook", json.encode(Logbook { decisions: after }))
  }

  if drill is some(set) {
    lesson = Lesson { drill: set, purpose: :testing(:visual_middle) }
    tab.store(:session, "plan", json.encode(Plan { lesson }))
  }

  tab.visit("/")
  tab.set_frame_rate(2)
  tab
}

pub fn plan(tab: BrowserTab, hook_x: Int, left: Int, right: Int) {
  tab.press_in("Hook position", "end")
  tab.type("Hook position", "{hook_x}")
  tab.type("Left sling", "{left}")
  tab.type("Right sling", "{right}")
}

pub fn lift(tab: BrowserTab, hook_x: Int, left: Int, right: Int) {
  plan(tab, hook_x, left, right)
  tab.click("Take the weight")
}

pub fn lift_and_go_on(tab: BrowserTab, hook_x: Int, left: Int, right: Int) {
  lift(tab, hook_x, left, right)
  wait(3s)
  tab.click("Next load")
}

// The lengths are in meters, such as "2.60".
pub fn choose_slings(tab: BrowserTab, left: Str, right: Str) {
  tab.click("Left sling of {left} m")
  tab.click("Right sling of {right} m")
}

pub fn lift_job(tab: BrowserTab, slings: (Str, Str), left: Int, right: Int) {
  choose_slings(tab, slings.0, slings.1)
  tab.type("Left sling", "{left}")
  tab.type("Right sling", "{right}")
  tab.click("Take the weight")
  wait(3s)
}

pub fn kilograms_in(label: Str) -> Int {
  label.replace(",", "").replace(" kg", "").to_int() else panic("that isn't a weight")
}

// From wherever the page has been scrolled to, each field comes into the window as it's typed in,
// with these figures, and nothing lies over any of them.
pub fn expect_figures_in_sight(tab: BrowserTab, figures: List<Text>) {
  // The second height is what a keyboard leaves.
  for height in [800, 400] {
    tab.resize(390, height)
    for field in ["Left sling", "Right sling"] {
      for scroll in [-3000.0, 3000.0] {
        tab.focus(field)
        tab.scroll_by(field, 0.0, scroll)
        tab.press("1")
        wait(100ms)
        expect tab.texts(css(".figures li")) == figures
        boxes = tab.bounding_boxes(css(".figures li")) + [tab.bounding_box(field)]
        expect boxes.all(box => is_in_window(box, 390.0, F64(height)))
        expect boxes.all(box => boxes.count(other => other.overlaps(box)) == 1)
        expect not boxes.any(box => box.overlaps(tab.bounding_box(css("#stage"))))
      }
    }
  }
}

fn is_in_window(box: BoundingBox, width: F64, height: F64) -> Bool {
  0.0 <= box.x and box.x + box.width <= width and 0.0 <= box.y and box.y + box.height <= height
}

// A logbook as it was saved before there were jobs.
pub fn old_logbook(attempts: [Attempt]) -> Text { `{"attempts":` + json.encode(attempts) + "}" }
