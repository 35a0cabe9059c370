import test_tabs { css, open_blank_tab, open_tab }
import ./rules/samples { opening_job }
import ./steps { choose_slings, estimate, expect_figures_in_sight, open_page, plan }

with test_tabs

test "the load can't be lifted until the plan is whole, and the form says what's missing" {
  tab = open_tab("/")
  estimate(tab, 1500, 1200)
  tab.press_in("Right sling", "enter")
  expect tab.is_visible("Start by placing the hook.") and tab.is_disabled("Take the weight")

  tab.type("Hook position", "-50")
  expect tab.is_enabled("Take the weight")

  tab.type("Right sling", "")
  expect tab.is_visible("Enter a pull for both slings.") and tab.is_disabled("Take the weight")
}

test "an estimate that isn't a pull is refused" {
  tab = open_tab("/")
  plan(tab, -50, 1500, 1200)
  tab.type("Left sling", each("0", "-5", "lots", "100000"))
  expect tab.is_disabled("Take the weight")
}

test "an estimate can be typed as the labels are written, or set by its slider" {
  tab = open_tab("/")
  tab.type("Hook position", "-50")
  tab.type("Left sling", "1,500")
  tab.type("Right sling slider", "1250")
  expect tab.value("Right sling") == "1250"
  expect tab.texts(css(".tag .pull")) == ["1,500?", "1,250?"]
}

const hint = "Use digits only, from 100 to 99999."

test "a Norwegian browser can't take 1,500 as a pull, and the form says what to type" {
  tab = open_blank_tab()
  tab.set_language("nb-NO")
  tab.visit("/")
  plan(tab, -50, 1500, 1200)
  tab.type("Left sling", "1,500")
  expect tab.is_disabled("Take the weight") and tab.is_visible(hint)
  tab.type("Left sling", "1500")
  expect tab.is_enabled("Take the weight") and not tab.is_visible(hint)
}

test "in any language, what's typed is either taken as written, or has the hint beside it" {
  set_time_limit(120s)
  tab = open_blank_tab()
  tab.set_language(each("en-GB", "nb-NO", "da-DK", "nl-NL", "de-DE"))
  tab.visit("/")
  plan(tab, -50, 1500, 1500)
  (field, side) = each(("Left sling", ".left"), ("Right sling", ".right"))
  entries = ["1,500", "1.500", "1 500", "1500.5", "1500,5", "1500 kg", "0", "-5", "100000", "1500"]
  for typed in entries {
    tab.type(field, typed)
    is_taken = tab.is_enabled("Take the weight")
    expect tab.texts(css(".estimate{side} small")) == if is_taken { [] } else { [hint] }
    expect tab.texts(css(".tag{side} .pull")) == [if is_taken { "1,500?" } else { "? kg" }]
  }
}

test "the estimates say which sling the trainee expects to carry more" {
  tab = open_tab("/")
  plan(tab, -50, 1500, 1200)
  expect tab.is_visible("Your call: the left sling carries more.")
  tab.type("Right sling", "1600")
  expect tab.is_visible("Your call: the right sling carries more.")
  tab.type("Right sling", "1500")
  expect tab.is_visible("Your call: both slings carry the same.")
}

test "the hook can be placed just where it was parked" {
  tab = open_tab("/")
  tab.press_in("Hook position", "end")
  expect tab.texts(css(".position")) == ["1.60 m right of the middle"]
}

test "the form says to round up before anything is typed" {
  expect open_tab("/").texts(css("form strong"))
    == ["Round up: any estimate that’s low goes on your review list."]
}

test "on a phone, the weights and angles stay in sight while either estimate is typed" {
  tab = open_tab("/")
  tab.type("Hook position", "-60")
  expect_figures_in_sight(tab, [
    "Frame 500 kg", "Motor 1,100 kg", "Pipes 150 kg", "Empty tank 250 kg", "Total weight 2,000 kg",
    "Left 53°", "Right 39°", "from the horizontal",
  ])
}

test "those figures aren't repeated where the picture is beside the form" {
  tab = open_tab("/")
  for width in [390, 896, 897, 1400] {
    tab.resize(width, 800)
    is_below = tab.bounding_box(css(".panel")).y > tab.bounding_box(css("#stage")).y
    expect tab.is_visible(css(".figures")) == is_below
  }
}

const limits = "Give each pull in kilograms, from 100 to 99,999."

test "an estimate under 100 can't be lifted in either unit, and the form says what to give" {
  tab = open_tab("/")
  tab.click(each("t", "kg"))
  (left, right) = each((2, 2), (1600, 99), (0, 1200))
  plan(tab, -72, left, right)
  tab.press_in("Right sling", "enter")
  expect tab.is_disabled("Take the weight") and tab.is_visible(limits)
  expect tab.stored(:local, "logbook") is none

  plan(tab, -72, 100, 100)
  expect not tab.is_visible(limits)
  tab.click("Take the weight")
  expect tab.texts(css(".review .lift, .review .priority"))
    == ["Lift 1 Pull underestimated", "7,605"]
}

test "a slider can't get round that, and the form says so before the hook is placed" {
  tab = open_tab("/")
  tab.type(each("Left sling slider", "Right sling slider"), "90")
  expect tab.texts(css(".prediction")) == [limits]
  tab.type("Hook position", "-72")
  for field in ["Left sling", "Right sling"] {
    if tab.value(field) == "" { tab.type(field, "1200") }
  }

  expect tab.is_disabled("Take the weight") and tab.texts(css(".prediction")) == [limits]
}

test "an estimate that's typed in tonnes gets the hint, and is asked for in kilograms" {
  tab = open_tab("/")
  plan(tab, -72, 1600, 1200)
  tab.type("Left sling", "1.7")
  expect tab.is_visible(hint) and tab.texts(css(".prediction")) == [limits]
}

test "on a job, a refused estimate is named before a pair that's too high, and doesn't bar a stop" {
  tab = open_page(drill: :job(opening_job(210)))
  choose_slings(tab, "3.80", "3.80")
  for (left, right, message, hints) in [
    ("1700", "1300", "This pair can’t be lifted: the hook is above the headroom.", 0),
    ("1700", "lots", limits, 1),
    ("50", "1300", limits, 0),
  ] {
    tab.type("Left sling", left)
    tab.type("Right sling", right)
    expect tab.texts(css(".prediction")) == [message] and tab.is_disabled("Take the weight")
    expect tab.texts(css(".estimate.left small")) == []
    expect tab.texts(css(".estimate.right small")) == List<Text>.filled(hints, hint)
  }

  tab.click("Stop the job")
  expect tab.texts(css(".verdict h3, .review .priority")) == ["Could be rigged", "0"]
}

test "a slider's left end clears its estimate, and a slider replaces text that was refused" {
  tab = open_tab("/")
  plan(tab, -72, 1600, 1200)
  tab.type("Left sling slider", "0")
  expect tab.value("Left sling") == "" and not tab.is_visible(hint)
  expect tab.texts(css(".tag.left .pull, .prediction")) == ["? kg", "Enter a pull for both slings."]

  tab.type("Left sling", "1600")
  tab.type("Right sling", "1.7")
  tab.type("Right sling slider", "1200")
  expect tab.value("Right sling") == "1200" and not tab.is_visible(hint)
  expect tab.texts(css(".prediction")) == ["Your call: the left sling carries more."]
  expect tab.is_enabled("Take the weight")
}

// Stet itself empties the field, and the page hears no event from it.
test "when choosing a sling takes refused text out of its field, the form stops refusing it" {
  tab = open_page(drill: :job(opening_job(210)))
  tab.type("Right sling", "lots")
  tab.click("Left sling of 2.60 m")
  expect tab.value("Right sling") == "" and not tab.is_visible(hint)
  expect tab.texts(css(".prediction")) == ["Start by choosing both slings."]
}
