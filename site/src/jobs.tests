// Rigging jobs, from the button that sets one to its row on the review list.
import test_tabs { BrowserTab, css, open_tab, wait }
import ./rules/samples { heavy_job, opening_job }
import ./steps { choose_slings, lift, lift_job, open_job }

with test_tabs

fn text_of(tab: BrowserTab, selector: Str) -> Text { tab.texts(css(selector)).join(" | ") }

fn chosen(tab: BrowserTab) -> Text { text_of(tab, `.locker [aria-pressed="true"]`) }

test "a debrief offers a job, which has a headroom and no slings chosen" {
  tab = open_tab("/")
  lift(tab, 0, 1000, 900)
  wait(3s)
  tab.click("Rig a job")
  expect text_of(tab, "#lift-title") == "Lift 2"
    and tab.is_visible("Start by choosing both slings.")
  expect tab.count(css(".headroom")) == 1
    and chosen(tab) == ""
    and tab.is_disabled("Take the weight")
  for side in ["left", "right"] {
    expect text_of(tab, ".locker.{side} button") == "2.60 m | 2.90 m | 3.20 m | 3.50 m | 3.80 m"
  }
}

test "the form gives the limits, and the picture gives the headroom" {
  tab = open_job(opening_job(210))
  expect text_of(tab, ".drill-limits")
    == "The drill’s limits: the hook at most 2.10 m above the pad eyes, the load within 3° of level, "
      + "and both slings at 30° or more from the horizontal once it hangs."
  expect text_of(tab, ".headroom text") == "Headroom | 2.10 m"
  expect tab.name_of(css("#picture")).ends_with("of the middle. The headroom is 2.10 m.")
}

test "the one pair that works is well judged, and the debrief names it" {
  tab = open_job(opening_job(210))
  choose_slings(tab, "2.60", "3.80")
  expect text_of(tab, ".position") == "Hook 0.80 m left of the middle, 2.05 m up"
  expect tab.attribute(css(".hook"), "transform") == "translate(-80.0 -395.0)"
  expect not tab.has_text(css(".drill"), "work")

  lift_job(tab, ("2.60", "3.80"), 1700, 1300)
  expect text_of(tab, ".verdict h3") == "Well judged"
  expect text_of(tab, ".tag text") == "Left · 51° | 1,664 kg | Right · 34° | 1,275 kg"
  expect tab.has_text(css(".findings"), "so the right end hung 1.4° low.")
  expect text_of(tab, ".pairs p, .pairs li")
    == "In this drill, with 2.10 m of headroom, only one pair works: | Left 2.60 m and right 3.80 m"

  tab.click("Next load")
  expect tab.is_visible("Not placed yet") and tab.count(css(".headroom")) == 0
}

test "a job's lift gets its verdict and its priority" {
  (headroom, right_sling, left, right, row) = each(
    (210, "3.80", 1663, 1275, "Close, but low | 1.4° | 3"),
    (210, "3.50", 1800, 1400, "Slings too shallow | 2.8° | 39"),
    (210, "3.50", 2200, 1400, "Slings too shallow | 2.8° | 439"),
    (210, "3.50", 1700, 1400, "Pull underestimated | 2.8° | 307"),
    (200, "3.50", 1792, 1369, "Slings too shallow | 2.8° | 0"),
  )
  tab = open_job(opening_job(headroom))
  lift_job(tab, ("2.60", right_sling), left, right)
  expect text_of(tab, ".verdict h3, .review .tilt, .review .priority") == row
  expect tab.has_text(css(".pairs"), "no pair works") == (headroom == 200)
  expect tab.count(css(".re-rig", showing: "right sling. At 29°"))
    == if right_sling == "3.50" { 1 } else { 0 }
}

test "a pair that's above the headroom can't be lifted, but one that's exactly at it can" {
  tab = open_job(opening_job(210))
  choose_slings(tab, "2.90", "3.80")
  tab.type("Left sling", "1721")
  tab.type("Right sling", "1241")
  tab.press_in("Right sling", "enter")
  expect tab.is_disabled("Take the weight") and tab.count(css(".totals")) == 0
  expect text_of(tab, ".position, .prediction")
    == "Hook 0.63 m left of the middle, 2.30 m up, which is above the 2.10 m of headroom | "
      + "This pair can’t be lifted: the hook is above the headroom."

  lift_job(tab, ("2.90", "3.50"), 1721, 1241)
  expect text_of(tab, ".verdict h3, .review .tilt, .review .priority") == "Load tilted | 5.6° | 0"
}

test "the debrief names every pair that works" {
  tab = open_job(heavy_job(260))
  lift_job(tab, ("2.90", "3.80"), 9000, 9000)
  expect text_of(tab, ".verdict h3, .tilt dd") == "3.1° | Load tilted"
  expect tab.texts(css(".pairs p, .pairs li")) == [
    "In this drill, with 2.60 m of headroom, 3 pairs work:",
    "Left 2.60 m and right 3.50 m",
    "Left 2.90 m and right 3.50 m",
    "Left 3.20 m and right 3.80 m",
  ]
}

test "What if can't raise a job's hook above its headroom" {
  tab = open_job(opening_job(210))
  lift_job(tab, ("2.60", "3.80"), 1700, 1300)
  tab.click("What if")
  tab.press_in("Trial hook height", "end")
  expect tab.attribute("Trial hook height", "max") == "210"
  expect tab.has_text(css(".what-if"), "2.10 m above the pad eyes")
}

test "on the screen, the hook can't be dragged, and a pair at the headroom puts it on the mark" {
  tab = open_job(opening_job(210))
  choose_slings(tab, "2.90", "3.50")
  tab.point_at(css("#picture"), 100.0, -300.0)
  tab.pointer_down()
  tab.pointer_up()
  expect tab.attribute(css(".hook"), "transform") == "translate(-40.0 -400.0)"
  expect tab.attribute(css(".headroom"), "transform") == "translate(0 -400)"
  expect tab.count(css(".hint, #hook")) == 0
}

test "on a phone, a job's weights and angles stay in sight while either estimate is typed" {
  tab = open_job(heavy_job(210))
  choose_slings(tab, "2.90", "3.50")
  steps.expect_figures_in_sight(tab, [
    "Frame 550 kg", "Full tank 1,200 kg", "Motor 800 kg", "Pump 750 kg", "Pipes 250 kg",
    "Total weight 3,550 kg", "Left 46°", "Right 37°", "from the horizontal",
  ])
  tab.resize(340, 700)
  expect not tab.overflows_horizontally(css("html"))
}
