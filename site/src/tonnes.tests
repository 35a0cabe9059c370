// The choice of kilograms or tonnes: what it changes, what it leaves alone, and how it's kept.
import test_tabs { BrowserTab, css, open_blank_tab, open_tab, role }
import ./rules/drill { Drill, opening_drill }
import ./rules/job { Job }
import ./rules/load { Load, Part }
import ./rules/samples { lopsided_attempt, ordinary_drill }
import ./steps {
  choose_slings, expect_figures_in_sight, lift, lift_and_go_on, lift_job, open_page, plan,
  start_lift, take_the_weight, text_of, wait_to_settle,
}

with test_tabs

// Every part weighs a multiple of 100 kg, so each label in tonnes has one decimal place.
fn round_drill() -> Drill {
  parts: List<Part> = [
    Part { kind: :frame, x: 0, kg: 500 },
    Part { kind: :motor, x: -160, kg: 1100 },
    Part { kind: :pipes, x: -20, kg: 200 },
    Part { kind: :empty_tank, x: 140, kg: 200 },
  ]
  ordinary_drill(Load { parts }, 240)
}

// So does every part of this job.
fn round_job() -> Job {
  parts: List<Part> = [
    Part { kind: :frame, x: 0, kg: 600 },
    Part { kind: :full_tank, x: -165, kg: 1200 },
    Part { kind: :motor, x: -50, kg: 800 },
    Part { kind: :pump, x: 55, kg: 700 },
    Part { kind: :pipes, x: 155, kg: 100 },
  ]
  Job { load: Load { parts }, headroom: 210 }
}

fn chosen_unit(tab: BrowserTab) -> Text { text_of(tab, `.unit-choice [aria-pressed="true"]`) }

// Each part's label, and then the total.
fn weights(tab: BrowserTab) -> Text { text_of(tab, ".part .weight, .gross dd") }

test "kg is chosen on a first visit, and with a logbook from before there was a choice" {
  tab = open_page(
    drill: round_drill(),
    after: List.filled(each(0, 1), :lift(lopsided_attempt(0, 1000, 900))),
  )
  expect tab.is_visible(role(:group, "Weights in")) and chosen_unit(tab) == "kg"
  expect weights(tab) == "500 kg | 1,100 kg | 200 kg | 200 kg | 2,000 kg"
}

test "t puts the labels, the total and the description in tonnes, and kg puts them back" {
  tab = open_page(drill: round_drill())
  before = (tab.screen(), weights(tab))
  tab.click("t")
  expect chosen_unit(tab) == "t" and weights(tab) == "0.5 t | 1.1 t | 0.2 t | 0.2 t | 2.0 t"
  expect tab.name_of(css("#picture"))
    == "A skid with pad eyes 4.8 m apart. "
      + "Frame, 0.5 t, at the middle. Motor, 1.1 t, 1.60 m left of the middle. "
      + "Pipes, 0.2 t, 0.20 m left of the middle. Empty tank, 0.2 t, 1.40 m right of the middle."

  tab.click("kg")
  expect (tab.screen(), weights(tab)) == before
}

test "the first load's labels add up in tonnes too, with a point in any language" {
  tab = open_blank_tab()
  tab.set_language(each("en-GB", "nb-NO", "de-DE"))
  tab.visit("/")
  tab.click("t")
  expect weights(tab) == "0.5 t | 1.1 t | 0.15 t | 0.25 t | 2.0 t"
}

test "choosing t keeps the plan, and the lift is still judged and worked out in kilograms" {
  tab = open_page(drill: round_drill())
  plan(tab, -76, 1500, 1200)
  tab.click("t")
  expect ["Hook position", "Left sling", "Right sling"].map(field => tab.value(field))
    == ["-76", "1500", "1200"]

  take_the_weight(tab)
  expect text_of(tab, ".tag .pull, .verdict h3, .review .priority")
    == "1,595 kg | 1,130 kg | Pull underestimated | 355"
  expect ["95 kg under", "70 kg over"].all(miss => tab.has_text(css(".debrief"), miss))

  step = "−1,520 kg·m ÷ 2,000 kg ≈ 0.76 m left of the middle"
  tab.click("Working")
  expect tab.texts(css(".working .sum"))[0] == step
  tab.click("kg")
  expect tab.texts(css(".working .sum"))[0] == step
}

test "with t chosen, an estimate is still in kilograms" {
  tab = open_page(drill: round_drill())
  tab.click("t")
  plan(tab, -76, 1700, 1200)
  expect text_of(tab, ".estimate .input span") == "kg | kg"
  tab.type("Left sling", "1.7")
  expect tab.is_disabled("Take the weight")
    and tab.is_visible("Use digits only, from 100 to 99999.")

  lift(tab, -76, 1700, 1200)
  expect text_of(tab, ".verdict h3") == "Well judged"
}

test "on a phone, a job's labels and the figures by its estimates have their t" {
  tab = open_page(drill: :job(round_job()))
  tab.resize(390, 800)
  choose_slings(tab, "2.90", "3.50")
  expect weights(tab) == "600 | 1,200 | 800 | 700 | 100 | 3,400 kg"
  tab.click("t")
  expect weights(tab) == "0.6 t | 1.2 t | 0.8 t | 0.7 t | 0.1 t | 3.4 t"
  expect_figures_in_sight(tab, [
    "Frame 0.6 t", "Full tank 1.2 t", "Motor 0.8 t", "Pump 0.7 t", "Pipes 0.1 t",
    "Total weight 3.4 t", "Left 46°", "Right 37°", "from the horizontal",
  ])

  lift_job(tab, ("2.90", "3.50"), 3000, 2500)
  expect text_of(tab, ".tag .pull, .verdict h3") == "2,826 kg | 2,251 kg | Well judged"
}

test "a change of unit keeps a What if trial" {
  tab = open_page(drill: round_drill())
  lift(tab, 0, 1500, 1200)
  tab.click("What if")
  tab.type("Trial hook position", "-76")
  for unit in ["t", "kg"] {
    tab.click(unit)
    expect chosen_unit(tab) == unit and tab.value("Trial hook position") == "-76"
    expect text_of(tab, ".tag .pull") == "1,595 kg | 1,130 kg"
  }
}

// All that the choice has to leave alone, on the page and in storage.
fn the_rest(tab: BrowserTab) -> (Text, Text?, Text?) {
  (
    text_of(tab, ".tag, .gauge.tilt, .panel, .report"),
    tab.stored(:local, "logbook"),
    tab.stored(:session, "plan"),
  )
}

test "whenever t is chosen, all else goes as it does in a browser where it never was" {
  set_time_limit(120s)
  (drill, ending) = each(
    (round_drill(), "Take the weight"),
    (opening_drill(), "Take the weight"),
    (Drill.job(round_job()), "Take the weight"),
    (Drill.job(round_job()), "Stop the job"),
  )
  (tab, plain) = (open_page(drill: drill), open_page(drill: drill, browser: "plain"))
  moment = each(0..4)
  for step in 0..6 {
    if step == moment { tab.click("t") }
    for it in [tab, plain] {
      match step {
        0 if drill is :job(_) => {
          choose_slings(it, "2.90", "3.50")
          for field in ["Left sling", "Right sling"] { it.type(field, "2500") }
        }
        0 => plan(it, -76, 1500, 1200)
        1 => it.click(ending)
        2 => wait_to_settle()
        else => if ending == "Take the weight" {
          it.click(["Working", "What if", "Result"][step - 3])
        }
      }
    }

    expect the_rest(tab) == the_rest(plain)
  }

  expect (chosen_unit(tab), chosen_unit(plain)) == ("t", "kg")
    and tab.count(css(".review .priority")) == 1
}

test "t is still chosen after Next load, Rig a job, a reload and erasing the logbook" {
  tab = open_page()
  tab.click("t")
  for button in ["Next load", "Rig a job"] {
    lift(tab, 0, 1000, 900)
    tab.click(button)
    expect chosen_unit(tab) == "t"
  }

  tab.reload()
  expect chosen_unit(tab) == "t"
  tab.click("Erase my logbook")
  tab.click("Erase")
  expect chosen_unit(tab) == "t"
  tab.reload()
  expect chosen_unit(tab) == "t" and weights(tab) == "0.5 t | 1.1 t | 0.15 t | 0.25 t | 2.0 t"
}

test "a damaged choice is kg, with the whole logbook and no notice, and can be made again" {
  tab = open_page(after: [:lift(lopsided_attempt(0, 1000, 900))])
  before = (tab.screen(), tab.stored(:local, "logbook"))
  tab.click("t")
  expect tab.stored(:local, "weight_unit") == `"tonnes"`
  tab.store(
    :local,
    "weight_unit",
    each("", `"tonn`, `"pounds"`, "null", "1", "[]"),
    is_heard: false,
  )
  tab.reload()
  expect chosen_unit(tab) == "kg" and (tab.screen(), tab.stored(:local, "logbook")) == before

  tab.click("t")
  tab.reload()
  expect chosen_unit(tab) == "t"
}

test "a damaged logbook leaves the choice alone" {
  tab = open_tab("/")
  tab.click("t")
  tab.store(:local, "logbook", "damaged")
  tab.reload()
  expect chosen_unit(tab) == "t"
}

test "a choice that can't be saved holds until a reload" {
  (saved, unsaved) = each(("kg", "t"), ("t", "kg"))
  tab = open_tab("/")
  if saved == "t" { tab.click("t") }
  tab.set_storage_full(true)
  tab.click(unsaved)
  expect chosen_unit(tab) == unsaved
  lift_and_go_on(tab, 0, 1000, 900)
  tab.click("Erase my logbook")
  tab.click("Erase")
  expect chosen_unit(tab) == unsaved
  tab.reload()
  expect chosen_unit(tab) == saved
}

test "two tabs share the choice, and it undoes neither one's plan or lift" {
  (tab, other) = (open_tab("/"), open_tab("/"))
  plan(tab, -72, 1600, 1200)
  start_lift(other, 0, 1000, 900)
  tab.click("t")
  expect (chosen_unit(tab), chosen_unit(other)) == ("t", "t")
  other.click("kg")
  expect (chosen_unit(tab), chosen_unit(other)) == ("kg", "kg")

  take_the_weight(tab)
  expect text_of(tab, "#lift-title, .verdict h3") == "Lift 2 | Well judged"
}
