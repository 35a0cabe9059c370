// Steps that the page tests share.
import json
import test_tabs { BoundingBox, BrowserTab, css, open_blank_tab, wait }
import ./rules/decision { Decision }
import ./rules/drill { Drill }
import ./rules/geometry { Point }
import ./rules/logbook { Logbook }
import ./rules/plan { Plan }
import ./rules/syllabus { Lesson }

// Opens the page `after` these lifts and stops, with `drill` set in place of the one that the page
// would choose. On a still page, a lift settles at once. The page draws just two frames a second,
// which makes waiting cheap, so a test that watches the swing uses test_tabs' own `open_tab`.
pub fn open_page(
  drill: Drill? = none,
  after: List<Decision> = [],
  is_still: Bool = false,
  has_touch: Bool = false,
  browser: Str = "tab",
) -> BrowserTab {
  tab = open_blank_tab(browser: browser)
  if has_touch { tab.add_touch_screen() }
  if is_still { tab.set_reduced_motion(true) }
  if not after.is_empty() {
    tab.store(:local, "logbook", json.encode(Logbook { decisions: after }))
  }

  if drill is some(set) {
    lesson = Lesson { drill: set, purpose: :testing(:visual_middle) }
    tab.store(:session, "plan", json.encode(Plan { lesson }))
  }

  tab.visit("/")
  tab.set_frame_rate(2)
  tab
}

pub fn estimate(tab: BrowserTab, left: Int, right: Int) {
  tab.type("Left sling", "{left}")
  tab.type("Right sling", "{right}")
}

pub fn plan(tab: BrowserTab, hook_x: Int, left: Int, right: Int) {
  tab.press_in("Hook position", "end")
  tab.type("Hook position", "{hook_x}")
  estimate(tab, left, right)
}

// The lengths are in meters, such as "2.60".
pub fn choose_slings(tab: BrowserTab, left: Str, right: Str) {
  tab.click("Left sling of {left} m")
  tab.click("Right sling of {right} m")
}

pub fn wait_to_settle() { wait(3s) }

pub fn take_the_weight(tab: BrowserTab) {
  tab.click("Take the weight")
  wait_to_settle()
}

// This leaves the load in midair. Every other way to lift waits for it to settle.
pub fn start_lift(tab: BrowserTab, hook_x: Int, left: Int, right: Int) {
  plan(tab, hook_x, left, right)
  tab.click("Take the weight")
}

pub fn lift(tab: BrowserTab, hook_x: Int, left: Int, right: Int) {
  plan(tab, hook_x, left, right)
  take_the_weight(tab)
}

pub fn lift_job(tab: BrowserTab, slings: (Str, Str), left: Int, right: Int) {
  choose_slings(tab, slings.0, slings.1)
  estimate(tab, left, right)
  take_the_weight(tab)
}

pub fn lift_and_go_on(tab: BrowserTab, hook_x: Int, left: Int, right: Int) {
  lift(tab, hook_x, left, right)
  tab.click("Next load")
}

pub fn stored_logbook(tab: BrowserTab) -> Logbook {
  json.decode<Logbook>(tab.stored(:local, "logbook") else "")
}

pub fn log_in_another_tab(tab: BrowserTab, decision: Decision) {
  var logbook = stored_logbook(tab)
  logbook.decisions.push(decision)
  tab.store(:local, "logbook", json.encode(logbook))
}

pub fn text_of(tab: BrowserTab, selector: Str) -> Text { tab.texts(css(selector)).join(" | ") }

pub fn title(tab: BrowserTab) -> Text { text_of(tab, "#lift-title") }

pub fn center(box: BoundingBox) -> Point {
  Point { x: box.x + box.width / 2.0, y: box.y + box.height / 2.0 }
}

pub fn center_of(tab: BrowserTab, selector: Str) -> Point {
  center(tab.bounding_box(css(selector)))
}

pub fn kilograms_in(label: Str) -> Int {
  label.replace(",", "").replace(" kg", "").to_int() else panic("that isn't a weight")
}

// From wherever the page has been scrolled to, each field comes into the window as it's typed in,
// with these figures, and nothing lies over any of them.
pub fn expect_figures_in_sight(tab: BrowserTab, figures: List<Text>) {
  // The second height is what a keyboard leaves.
  for height in [800, 400] {
    tab.resize(390, height)
    for field in ["Left sling", "Right sling"] {
      for scroll in [-3000.0, 3000.0] {
        tab.focus(field)
        tab.scroll_by(field, 0.0, scroll)
        tab.press("1")
        wait(100ms)
        expect tab.texts(css(".figures li")) == figures
        boxes = tab.bounding_boxes(css(".figures li")) + [tab.bounding_box(field)]
        expect boxes.all(box => is_in_window(box, 390.0, F64(height)))
        expect boxes.all(box => boxes.count(other => other.overlaps(box)) == 1)
        expect not boxes.any(box => box.overlaps(tab.bounding_box(css("#stage"))))
      }
    }
  }
}

fn is_in_window(box: BoundingBox, width: F64, height: F64) -> Bool {
  0.0 <= box.x and box.x + box.width <= width and 0.0 <= box.y and box.y + box.height <= height
}
