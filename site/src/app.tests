import test_tabs { BrowserTab, css, open_tab, role, wait }
import ./rules/samples { heavy_load, lifts_of, lopsided_attempt, opening_job, ordinary_drill }
import ./steps {
  choose_slings, lift, lift_and_go_on, lift_job, open_page, plan, start_lift, take_the_weight,
  text_of, wait_to_settle,
}

with test_tabs

test "every part is labeled where it stands, and the labels add up to the total" {
  tab = open_tab("/")
  expect tab.texts(css(".part .name")) == ["Frame", "Motor", "Pipes", "Empty tank"]
  expect tab.texts(css(".part .weight")) == ["500 kg", "1,100 kg", "150 kg", "250 kg"]
  expect tab.attribute(css(".part", showing: "Motor"), "transform") == "translate(-160 0)"
  expect tab.texts(css(".gross dd")) == ["2,000 kg"]
  expect tab.count(css(".part .motor, .part .pipes, .part .empty_tank")) == 3
  expect tab.count(css(".part:has(.pipes)", showing: "150")) == 1
}

test "the picture is described for a screen reader" {
  expect open_tab("/").name_of(css("#picture"))
    == "A skid with pad eyes 4.8 m apart. "
      + "Frame, 500 kg, at the middle. Motor, 1,100 kg, 1.60 m left of the middle. "
      + "Pipes, 150 kg, 0.20 m left of the middle. Empty tank, 250 kg, 1.40 m right of the middle."
}

const disclaimers = ["never approves a real lift", "doesn’t approve a real lift"]

const approving_words = [
  "approv", "safe", "cleared", "certif", "authori", "permit", "go ahead", "good to",
]

// The page says that it's only practice, and has none of those words. phrases.tests is what stops
// it from giving a go-ahead in other words.
fn approves_nothing(tab: BrowserTab) -> Bool {
  var text = tab.screen().lower_ascii()
  for disclaimer in disclaimers { text = text.replace(disclaimer, "") }
  tab.is_visible("Practice only. This page never approves a real lift.")
    and tab.has_text(css("#picture"), "NOT A LIFT PLAN")
    and not approving_words.any(word => text.contains(word))
}

test "no verdict approves a lift, even for a perfect prediction" {
  (hook_x, left, verdict) = each(
    (-72, 1587, "Well judged"),
    (-72, 1586, "Close, but low"),
    (-72, 3000, "Pull overestimated"),
    (-72, 500, "Pull underestimated"),
    (0, 1700, "Load tilted"),
  )
  tab = open_tab("/")
  tab.set_frame_rate(4)
  start_lift(tab, hook_x, left, 1148)
  always(() => approves_nothing(tab), () => wait_to_settle())
  expect tab.texts(css(".verdict h3")) == [verdict]
  for topic in ["Working", "What if", "Result"] {
    tab.click(topic)
    expect approves_nothing(tab)
  }
}

// The opening load's pulls are too far apart for close estimates to call the wrong sling.
test "nor does the verdict on a wrong call" {
  tab = open_page(drill: ordinary_drill(heavy_load(), 130))
  lift(tab, -45, 3800, 3900)
  expect tab.texts(css(".verdict h3")) == ["Wrong sling called"] and approves_nothing(tab)
}

test "nothing about a job, its pairs or a stop approves a lift" {
  tab = open_page(drill: :job(opening_job(each(200, 210))))
  always(
    () => approves_nothing(tab),
    () => {
      choose_slings(tab, "3.80", "3.80")
      if each(false, true) {
        tab.click("Stop the job")
      } else {
        lift_job(tab, ("2.60", "3.50"), 1800, 1400)
      }
    },
  )

  expect tab.count(css(".pairs")) == 1
  expect tab.has_text(css(".pairs"), "doesn’t approve a real lift")
    == (tab.count(css(".pairs li")) > 0)
}

test "the first lift in README.md goes as it says" {
  tab = open_page()
  plan(tab, -72, 1600, 1200)
  expect text_of(tab, ".gross dd, .position") == "2,000 kg | 0.72 m left of the middle"
  take_the_weight(tab)
  expect text_of(tab, ".tag .pull, .tilt dd, .verdict h3")
    == "1,587 kg | 1,148 kg | 0.0° | Well judged"
}

test "the best lift there can be is told just this" {
  tab = open_tab("/")
  lift(tab, -72, 1587, 1148)
  expect tab.texts(css(".panel")) == [
    "Lift 1 The catch: off-center weight "
      + "Well judged Good practice, but it doesn’t approve a real lift. Result Working What if "
      + "Your hook was right over the balance point. The left sling carried more, as you called it. "
      + "Left sling Exact True pull 1,587 kg ▲ You said 1,587 kg "
      + "Right sling Exact True pull 1,148 kg ▲ You said 1,148 kg "
      + "Green marks the range to aim for, from the true pull to 15% over. Next load Rig a job",
  ]
  expect tab.texts(css(".limits strong")) == ["This is a drill, and it never approves a real lift."]
}

test "there's no field for a real load, or for what a sling can take" {
  fields = css("input, select, textarea, [contenteditable]")
  tab = open_tab("/")

  // These are the hook's slider, and a box and a slider for each estimate.
  expect tab.count(fields) == 5
  lift(tab, -72, 1587, 1148)
  for (topic, sliders) in [("Working", 0), ("What if", 2), ("Result", 0)] {
    tab.click(topic)
    expect tab.count(fields) == sliders
  }
}

test "random use never breaks the page, or gets a lift approved" {
  set_time_limit(120s)
  tab = open_page()
  for _ in 0..each(0, 1, 4) { lift_and_go_on(tab, 0, 1000, 900) }
  start_lift(tab, 20, 2000, 2000)
  tab.run_random_steps(50)
  tab.press("escape")
  expect approves_nothing(tab)
}

test "nor does random use of a job" {
  set_time_limit(120s)
  tab = open_page(drill: :job(opening_job(210)))
  choose_slings(tab, "2.60", "3.80")
  tab.run_random_steps(40)
  tab.press("escape")
  expect approves_nothing(tab)
}

test "every screen fits a phone" {
  tab = open_tab("/")
  tab.resize(340, 700)
  expect not tab.overflows_horizontally(css("html"))
  lift(tab, 0, 99_999, 100)
  for topic in ["Working", "What if", "Result"] {
    tab.click(topic)
    expect not tab.overflows_horizontally(css("html"))
  }
}

test "the Tab key brings up every tooltip on every screen" {
  tab = open_page(after: lifts_of([
    lopsided_attempt(-60, 1600, 1200), lopsided_attempt(0, 1000, 900),
  ]))
  topic = each("", "Result", "Working", "What if")
  if not topic.is_empty() {
    lift(tab, 0, 1000, 900)
    tab.click(topic)
  }

  var seen = Set<Text>()
  for _ in 0..30 {
    tab.press("tab")
    wait(1s)
    for tip in tab.texts(role(:tooltip)) { seen.add(tip) }
  }

  // The browser's own tooltips only ever show for a pointer, so they count too.
  expect seen.size > 0 and seen.size == tab.count(css("[data-tip], [title]"))
}
