// Rigging jobs, from the button that sets one to its row on the review list.
import test_tabs { BrowserTab, css, open_tab, wait }
import ./rules/samples {
  heavy_job, job_attempt, low_job_attempt, opening_attempt, opening_job, well_judged_lift,
}
import ./steps {
  choose_slings, estimate, expect_figures_in_sight, lift, lift_job, log_in_another_tab, open_page,
  text_of, title, wait_to_settle,
}

with test_tabs

fn chosen_slings(tab: BrowserTab) -> Text { text_of(tab, `.locker [aria-pressed="true"]`) }

test "a debrief offers a job, which has a headroom and no slings chosen" {
  tab = open_tab("/")
  lift(tab, 0, 1000, 900)
  tab.click("Rig a job")
  expect title(tab) == "Lift 2" and tab.is_visible("Start by choosing both slings.")
  expect tab.count(css(".headroom")) == 1
    and chosen_slings(tab) == ""
    and tab.is_disabled("Take the weight")
  for side in ["left", "right"] {
    expect text_of(tab, ".locker.{side} button") == "2.60 m | 2.90 m | 3.20 m | 3.50 m | 3.80 m"
  }
}

test "the form gives the limits, and the picture gives the headroom" {
  tab = open_page(drill: :job(opening_job(210)))
  expect text_of(tab, ".drill-limits")
    == "The drill’s limits: the hook at most 2.10 m above the pad eyes, the load within 3° of level, "
      + "and both slings at 30° or more from the horizontal once it hangs."
  expect text_of(tab, ".headroom text") == "Headroom | 2.10 m"
  expect tab.name_of(css("#picture")).ends_with("of the middle. The headroom is 2.10 m.")
}

test "until both slings are chosen, the hook waits at the headroom, with both slings slack" {
  headroom = each(170, 260)
  tab = open_page(drill: :job(opening_job(headroom)))
  if each(false, true) { tab.click("Right sling of 3.20 m") }
  expect tab.attribute(css(".hook"), "transform") == "translate(160.0 -{190 + headroom}.0)"
  expect tab.count(css(".slack")) == 2 and tab.count(css(".tag, .hint")) == 0
  expect text_of(tab, ".prediction") == "Start by choosing both slings."
}

test "the one pair that works is well judged, and the debrief names it" {
  tab = open_page(drill: :job(opening_job(210)))
  choose_slings(tab, "2.60", "3.80")
  expect text_of(tab, ".position") == "Hook 0.80 m left of the middle, 2.05 m up"
  expect tab.attribute(css(".hook"), "transform") == "translate(-80.0 -395.0)"
  expect not tab.has_text(css(".drill"), "work")

  lift_job(tab, ("2.60", "3.80"), 1700, 1300)
  expect text_of(tab, ".verdict h3") == "Well judged"
  expect text_of(tab, ".tag text") == "Left · 51° | 1,664 kg | Right · 34° | 1,275 kg"
  expect tab.has_text(css(".findings"), "so the right end hung 1.4° low.")
  expect text_of(tab, ".pairs p, .pairs li")
    == "In this drill, with 2.10 m of headroom, only one pair works: | Left 2.60 m and right 3.80 m"

  tab.click("Next load")
  expect tab.is_visible("Not placed yet") and tab.count(css(".headroom")) == 0
}

test "a job's lift gets its verdict and its priority" {
  (headroom, right_sling, left, right, row) = each(
    (210, "3.80", 1663, 1275, "Close, but low | 1.4° | 3"),
    (210, "3.50", 1800, 1400, "Slings too shallow | 2.8° | 39"),
    (210, "3.50", 2200, 1400, "Slings too shallow | 2.8° | 439"),
    (210, "3.50", 1700, 1400, "Pull underestimated | 2.8° | 307"),
    (200, "3.50", 1792, 1369, "Slings too shallow | 2.8° | 0"),
  )
  tab = open_page(drill: :job(opening_job(headroom)))
  lift_job(tab, ("2.60", right_sling), left, right)
  expect text_of(tab, ".verdict h3, .review .tilt, .review .priority") == row
  expect tab.has_text(css(".pairs"), "no pair works") == (headroom == 200)
  expect tab.count(css(".re-rig", showing: "right sling. At 29°"))
    == if right_sling == "3.50" { 1 } else { 0 }
}

test "a pair that's above the headroom can't be lifted, but one that's exactly at it can" {
  tab = open_page(drill: :job(opening_job(210)))
  choose_slings(tab, "2.90", "3.80")
  estimate(tab, 1721, 1241)
  tab.press_in("Right sling", "enter")
  expect tab.is_disabled("Take the weight") and tab.count(css(".totals")) == 0
  expect text_of(tab, ".position, .prediction")
    == "Hook 0.63 m left of the middle, 2.30 m up, which is above the 2.10 m of headroom | "
      + "This pair can’t be lifted: the hook is above the headroom."

  lift_job(tab, ("2.90", "3.50"), 1721, 1241)
  expect text_of(tab, ".verdict h3, .review .tilt, .review .priority") == "Load tilted | 5.6° | 0"
}

test "the debrief names every pair that works" {
  tab = open_page(drill: :job(heavy_job(260)))
  lift_job(tab, ("2.90", "3.80"), 9000, 9000)
  expect text_of(tab, ".verdict h3, .tilt dd") == "3.1° | Load tilted"
  expect tab.texts(css(".pairs p, .pairs li")) == [
    "In this drill, with 2.60 m of headroom, 3 pairs work:",
    "Left 2.60 m and right 3.50 m",
    "Left 2.90 m and right 3.50 m",
    "Left 3.20 m and right 3.80 m",
  ]
}

test "What if can't raise a job's hook above its headroom" {
  tab = open_page(drill: :job(opening_job(210)))
  lift_job(tab, ("2.60", "3.80"), 1700, 1300)
  tab.click("What if")
  tab.press_in("Trial hook height", "end")
  expect tab.attribute("Trial hook height", "max") == "210"
  expect tab.has_text(css(".what-if"), "2.10 m above the pad eyes")
}

test "on the screen, the hook can't be dragged, and a pair at the headroom puts it on the mark" {
  tab = open_page(drill: :job(opening_job(210)))
  choose_slings(tab, "2.90", "3.50")
  tab.point_at(css("#picture"), 100.0, -300.0)
  tab.pointer_down()
  tab.pointer_up()
  expect tab.attribute(css(".hook"), "transform") == "translate(-40.0 -400.0)"
  expect tab.attribute(css(".headroom"), "transform") == "translate(0 -400)"
  expect tab.count(css(".hint, #hook")) == 0
}

test "on a phone, a job's weights and angles stay in sight while either estimate is typed" {
  tab = open_page(drill: :job(heavy_job(210)))
  choose_slings(tab, "2.90", "3.50")
  expect_figures_in_sight(tab, [
    "Frame 550 kg", "Full tank 1,200 kg", "Motor 800 kg", "Pump 750 kg", "Pipes 250 kg",
    "Total weight 3,550 kg", "Left 46°", "Right 37°", "from the horizontal",
  ])
  tab.resize(340, 700)
  expect not tab.overflows_horizontally(css("html"))
}

test "stopping a job that can't be rigged is well judged, counts as a lift, and makes no call" {
  tab = open_page(drill: :job(opening_job(200)), after: [well_judged_lift()])
  expect text_of(tab, ".totals dd") == "1 of 1 | 1 of 1" and tab.count(css(".balance")) == 0
  tab.click("Stop the job")
  expect tab.is_focused(css(".verdict h3")) and text_of(tab, ".totals dd") == "1 of 1 | 2 of 2"
  expect text_of(tab, ".panel")
    == "Lift 2 The catch: off-center weight "
      + "Well judged Good practice, but it doesn’t approve a real lift. "
      + "In this drill, with 2.00 m of headroom, no pair works, so the job had to be stopped. "
      + "You stopped the job, so the load stays on deck. Its balance point is 0.72 m left of the middle. "
      + "Next load Rig a job"

  tab.reload()
  expect title(tab) == "Lift 3" and tab.is_visible("Not placed yet")
}

test "a job can be stopped at any point before the weight is taken, and its load stays on deck" {
  tab = open_page(drill: :job(opening_job(210)))
  steps_taken = each(0..4)
  if steps_taken >= 1 { tab.click("Left sling of 2.60 m") }
  if steps_taken >= 2 { choose_slings(tab, each("2.60", "3.80"), "3.80") }
  if steps_taken >= 3 {
    tab.type("Left sling", "1700")
    tab.type("Right sling", each("1300", "lots"))
  }

  tab.click("Stop the job")
  wait_to_settle()
  expect text_of(tab, ".verdict h3, .pairs li, .review .priority")
    == "Could be rigged | Left 2.60 m and right 3.80 m | 0"
  expect tab.attribute(css("#skid"), "transform") == "translate(0.0 0.0) rotate(0.000)"
  expect (tab.attribute(css(".balance"), "transform") else "").starts_with("translate(-72")
  expect tab.count(css(".gauge.tilt")) == 0 and tab.is_visible("Try again after another lift.")
}

test "neither an ordinary load nor a job that's in the air can be stopped" {
  expect not open_tab("/", browser: "new").is_visible("Stop the job")
  tab = open_page(drill: :job(opening_job(210)))
  choose_slings(tab, "2.60", "3.80")
  estimate(tab, 1700, 1300)
  expect tab.is_visible("Stop the job")
  tab.press("enter")
  expect tab.is_visible("Taking the weight…") and not tab.is_visible("Stop the job")
}

// Another tab makes a well judged lift, so that the newest row can be tried again.
fn try_again_later(tab: BrowserTab, number: Int) {
  log_in_another_tab(tab, well_judged_lift())
  tab.click("Try again: lift {number}")
}

test "stops can't bury a low guess, a well judged lift clears it, and no try changes the habits" {
  tab = open_page(drill: :job(opening_job(210)), after: [well_judged_lift()])
  habits = text_of(tab, ".habit")
  lift_job(tab, ("2.60", "3.50"), 1700, 1400)
  for number in [2, 4] {
    try_again_later(tab, number)
    expect chosen_slings(tab) == "" and text_of(tab, ".habit") == habits
    tab.click("Stop the job")
    expect text_of(tab, ".review .lift strong, .review .lift small, .review .priority")
      == "Lift {number + 2} | Could be rigged | 307"
  }

  try_again_later(tab, 6)
  lift_job(tab, ("2.60", "3.80"), 1700, 1300)
  expect tab.count(css(".review .lift")) == 0 and text_of(tab, ".habit") == habits
}

test "either button sets a second look at a job, and a reload keeps its chosen sling" {
  tab = open_page(drill: :job(heavy_job(180)), after: [
    :lift(opening_attempt(1487, 1148)),
    :lift(low_job_attempt()),
    :lift(job_attempt(opening_job(200), (260, 350), 1792, 1369)),
  ])
  tab.click("Stop the job")
  expect text_of(tab, ".verdict h3") == "Well judged"
  expect text_of(tab, ".review .lift strong, .review .priority")
    == "Lift 2 | 307 | Lift 1 | 300 | Lift 3 | 0"

  tab.click(each("Next load", "Rig a job"))
  expect text_of(tab, ".headroom text, .purpose") == "Headroom | 2.10 m | Second look at lift 2"
  expect chosen_slings(tab) == ""
  tab.click("Left sling of 2.90 m")
  before = tab.screen()
  tab.reload()
  expect tab.screen() == before and tab.texts(css(`.left [aria-pressed="true"]`)) == ["2.90 m"]
}

test "Try again asks before it drops a chosen sling" {
  tab = open_page(drill: :job(heavy_job(210)), after: [
    :lift(low_job_attempt()), :stop(opening_job(200)),
  ])
  tab.click("Right sling of 3.20 m")
  tab.click("Try again: lift 1")
  expect tab.is_visible(
    "You haven’t finished this job yet. Your slings and estimates will be lost."
  )
  tab.click("Cancel")
  expect chosen_slings(tab) == "3.20 m"
}

test "a second try at a job that another tab has just stopped can't be lifted or stopped" {
  tab = open_page(after: [:lift(low_job_attempt()), :stop(opening_job(200))])
  other = open_tab("/")
  for it in [tab, other] { it.click("Try again: lift 1") }
  choose_slings(tab, "2.60", "3.80")
  estimate(tab, 1700, 1300)
  other.click("Stop the job")
  tab.press_in("Right sling", "enter")
  expect tab.is_visible("This job was just tried. Make another lift before you try it again.")
  expect not tab.is_visible("Stop the job") and text_of(tab, ".review .lift strong") == "Lift 3"
}

// These two buttons are in the same place, one after the other.
test "a double click neither skips a stop's debrief nor stops the next job" {
  tab = open_page(drill: :job(opening_job(210)))
  tab.resize(1400, 1100)
  tab.double_click("Stop the job")
  expect text_of(tab, ".verdict h3") == "Could be rigged"
  wait(1s)
  tab.double_click("Rig a job")
  expect title(tab) == "Lift 2" and tab.is_visible("Stop the job")
}
