// Logbooks that are damaged, that can't be saved or that an older page wrote, and the plans that
// are kept beside them.
import json
import test_tabs { css, open_blank_tab, open_tab }
import ./rules/attempt { Attempt }
import ./rules/samples { even_attempt, logbook_of, lopsided_attempt, opening_attempt }
import ./steps { lift_and_go_on, plan, start_lift, take_the_weight, title }

with test_tabs

test "a damaged logbook starts the drill afresh" {
  tab = open_blank_tab()
  tab.store(
    :local,
    "logbook",
    `{"attempts":[{"rig":{"load":{"parts":[]},"hook_x":0,"rise":200},"left_estimate":1,"right_estimate":1}]}`,
  )
  tab.visit("/")
  lift_and_go_on(tab, 0, 1000, 900)
  expect title(tab) == "Lift 2"
}

// A logbook as it was saved before there were jobs.
fn old_logbook(attempts: [Attempt]) -> Text { `{"attempts":` + json.encode(attempts) + "}" }

const unreadable = "Your saved logbook couldn’t be read, so the drill has started afresh."

test "the page says that a logbook couldn't be read, until the next lift is made" {
  sound = json.encode(logbook_of([lopsided_attempt(0, 4321, 900)]))
  tab = open_blank_tab()
  tab.store(:local, "logbook", sound.replace("4321", "0"))
  tab.visit("/")
  expect title(tab) == "Lift 1" and tab.is_visible(unreadable)
  plan(tab, 0, 1000, 900)
  tab.reload()
  expect tab.is_visible(unreadable)

  tab.click("Take the weight")
  expect not tab.is_visible(unreadable)
  tab.reload()
  expect title(tab) == "Lift 2" and not tab.is_visible(unreadable)
}

test "however a logbook is damaged, the page either has its lift or says that it couldn't be read" {
  set_time_limit(120s)
  attempts = [even_attempt(1000, 900)]
  sound = each(json.encode(logbook_of(attempts)), old_logbook(attempts))
  tab = open_tab("/")
  var damaged: List<Text> = [
    "null",
    "[]",
    `{"attempts":null}`,
    `{"stet_version":2,"decisions":null}`,
  ]
  for at in 0..sound.size by 3 {
    damaged += [sound[..at] + "7" + sound[at + 1..], sound.first_bytes(at)]
  }

  for text in damaged + [sound] {
    tab.store(:local, "logbook", text)
    expect (text, tab.is_visible(unreadable)) == (text, title(tab) == "Lift 1")
  }
}

test "a first visit doesn't say that, and nor does one after Erase" {
  expect not open_tab("/", browser: "new").is_visible(unreadable)

  tab = open_blank_tab()
  tab.store(:local, "logbook", "damaged")
  tab.visit("/")
  tab.set_storage_full(each(false, true))
  start_lift(tab, 0, 1000, 900)
  expect not tab.is_visible(unreadable)
  tab.click("Erase my logbook")
  tab.click("Erase")
  expect not tab.is_visible(unreadable)
  tab.reload()
  expect not tab.is_visible(unreadable)
}

test "the drill goes on when the browser can't save" {
  tab = open_tab("/")
  tab.set_storage_full(true)
  lift_and_go_on(tab, 0, 1000, 900)
  lift_and_go_on(tab, 0, 1000, 900)
  expect title(tab) == "Lift 3"
}

test "a logbook and a plan from before there were jobs open as they did, and take a new lift" {
  load = `{"parts":[{"kind":"frame","x":0,"kg":550},{"kind":"full_tank","x":-165,"kg":1200},`
    + `{"kind":"motor","x":-50,"kg":800},{"kind":"pump","x":55,"kg":750},{"kind":"pipes","x":155,"kg":250}]}`
  shallow = `{"rig":{"load":`
    + load
    + `,"hook_x":-45,"rise":130},"left_estimate":3900,"right_estimate":3600}`
  low = `{"rig":{"load":`
    + load
    + `,"hook_x":0,"rise":240},"left_estimate":1000,"right_estimate":900}`
  tab = open_blank_tab()
  tab.store(:local, "logbook", `{"attempts":[` + "{low},{shallow}]" + "}")
  lesson = `{"drill":{"load":` + load + `,"rise":240},"purpose":{"second_look":1}}`
  tab.store(:session, "plan", `{"lesson":` + lesson + `,"hook_x":-45,"left_estimate":2800}`)
  tab.visit("/")
  expect tab.is_visible("Second look at lift 1") and tab.value("Left sling") == "2800"
  expect tab.texts(css(".totals dd")) == ["2 of 2", "1 of 2"]
  expect tab.texts(css(".review .lift, .review .priority"))
    == ["Lift 1 Pull underestimated", "9,243"]
  expect tab.texts(css(".habit .badge")) == ["Some sign", "Not tested yet", "No sign of it"]

  tab.type("Right sling", "2300")
  tab.click("Take the weight")
  tab.reload()
  expect tab.texts(css(".totals dd")) == ["3 of 3", "2 of 3"]
}

test "a saved lift with estimates under 100 opens and scores as it did" {
  attempts = [opening_attempt(2, 2)]
  tab = open_blank_tab()
  tab.store(:local, "logbook", each(json.encode(logbook_of(attempts)), old_logbook(attempts)))
  tab.visit("/")
  expect title(tab) == "Lift 2" and tab.count(css(".alert")) == 0
  expect tab.texts(css(".review .lift, .review .priority"))
    == ["Lift 1 Pull underestimated", "8,193"]
}

const opening_load_text =
  `{"parts":[{"kind":"frame","x":0,"kg":500},{"kind":"motor","x":-160,"kg":1100},`
    + `{"kind":"pipes","x":-20,"kg":150},{"kind":"empty_tank","x":140,"kg":250}]}`

// The text of a logbook or a plan, with the opening load in place of each LOAD.
fn with_load(text: Str) -> Text { text.replace("LOAD", opening_load_text) }

test "a logbook and a plan with jobs open as they did, and are saved in the same form" {
  on_job = `{"lift":{"rig":{"load":LOAD,"hook_x":-57,"rise":185},"left_estimate":1700,`
    + `"right_estimate":1400,"on_job":{"headroom":220,"pair":{"left":260,"right":350}}}}`
  stop = `{"stop":{"load":LOAD,"headroom":220}}`
  ordinary = `{"lift":{"rig":{"load":LOAD,"hook_x":-72,"rise":220},"left_estimate":1600,`
    + `"right_estimate":1250}}`
  opened = `{"stet_version":2,"decisions":[` + "{on_job},{stop},{ordinary}"
  begun = `{"lesson":{"drill":{"load":LOAD,"rise":220,"is_job":true},"purpose":{"second_look":2}},`
    + `"left_sling":260,"right_sling":380,"left_estimate":1700`
  tab = open_blank_tab()
  tab.store(:local, "logbook", with_load(opened + "]}"))
  tab.store(:session, "plan", with_load(begun + "}"))
  tab.visit("/")
  expect tab.count(css(".alert")) == 0 and tab.value("Left sling") == "1700"
  expect tab.texts(css(`.headroom text, #lift-title, .purpose, .locker [aria-pressed="true"]`))
    == ["Headroom", "2.20 m", "Lift 4", "Second look at lift 2", "2.60 m", "3.80 m"]
  rows = css(".review .lift strong, .review .lift small, .review .priority")
  expect tab.texts(rows) == ["Lift 2", "Could be rigged", "307", "Lift 3", "Close, but low", "143"]

  tab.type("Right sling", "1300")
  expect tab.stored(:session, "plan") == with_load(begun + `,"right_estimate":1300}`)
  take_the_weight(tab)
  expect tab.texts(css(".verdict h3")) == ["Well judged"]
  expect tab.texts(rows) == ["Lift 3", "Close, but low", "143"]

  made = `{"lift":{"rig":{"load":LOAD,"hook_x":-80,"rise":205},"left_estimate":1700,`
    + `"right_estimate":1300,"on_job":{"headroom":220,"pair":{"left":260,"right":380}}}}`
  expect tab.stored(:local, "logbook") == with_load("{opened},{made}]" + "}")
}

test "a saved plan can have any rise on an ordinary load, but only a headroom on a job" {
  (is_job, is_read) = each((false, true), (true, false))
  lesson = `{"lesson":{"drill":{"load":LOAD,"rise":225,"is_job":`
    + "{is_job}"
    + `},"purpose":{"testing":"small_parts"}}`
  tab = open_blank_tab()
  tab.store(:session, "plan", with_load(lesson + `,"left_estimate":1700}`))
  tab.visit("/")
  expect (tab.value("Left sling") == "1700") == is_read

  tab.type("Left sling", "1600")
  expect (tab.stored(:session, "plan") == with_load(lesson + `,"left_estimate":1600}`)) == is_read
}
