import json
import test_tabs { BrowserTab, css, open_tab, wait }
import ./rules/samples {
  even_attempt, heavy_attempt, logbook_of, lopsided_attempt, well_judged_lift,
}
import ./steps {
  kilograms_in, lift_and_go_on, open_page, plan, start_lift, take_the_weight, title, wait_to_settle,
}

with test_tabs

fn labels(tab: BrowserTab) -> List<Text> { tab.texts(css(".part .weight")) }

test "the next load is a new one, with a blank plan" {
  tab = open_tab("/")
  first = labels(tab)
  lift_and_go_on(tab, 0, 1000, 900)
  expect title(tab) == "Lift 2" and tab.is_focused(css("#lift-title")) and labels(tab) != first
  expect tab.is_visible("Not placed yet") and tab.count(css(".balance")) == 0
  expect (tab.value("Left sling"), tab.value("Right sling")) == ("", "")
}

test "on every load that's set, the labels add up to the total" {
  tab = open_page()
  for _ in 0..12 {
    expect labels(tab).sum(kilograms_in) == kilograms_in(tab.texts(css(".gross dd"))[0])
    lift_and_go_on(tab, 0, 1000, 900)
  }
}

test "a load's catch is only named once it has settled" {
  tab = open_tab("/")
  start_lift(tab, 0, 1000, 900)
  expect tab.texts(css(".purpose")) == []
  wait_to_settle()
  expect tab.texts(css(".purpose")) == ["The catch: off-center weight"] and title(tab) == "Lift 1"
}

test "a lift is logged once, even with Enter pressed twice and a reload in midair" {
  tab = open_tab("/")
  plan(tab, 0, 1000, 900)
  tab.press("enter")
  tab.press("enter")
  wait(500ms)
  tab.reload()
  expect title(tab) == "Lift 2" and tab.is_visible("Not placed yet")
}

test "a reload keeps the load and a plan that hasn't been lifted" {
  tab = open_tab("/")
  lift_and_go_on(tab, 0, 1000, 900)
  before = labels(tab)
  plan(tab, 20, 1234, 1111)
  tab.reload()
  expect labels(tab) == before
  expect ["Hook position", "Left sling", "Right sling"].map(field => tab.value(field))
    == ["20", "1234", "1111"]
}

test "typing the largest estimate and reloading leaves the logbook as it was" {
  tab = open_tab("/")
  lift_and_go_on(tab, 0, 1000, 900)
  saved = tab.stored(:local, "logbook")
  tab.type(each("Left sling", "Right sling"), "99,999")
  tab.reload()
  expect title(tab) == "Lift 2" and tab.stored(:local, "logbook") == saved
}

type Move = place_hook | type_left | clear_left | slide_right | try_again | lift_and_go_on

fn make(tab: BrowserTab, move: Move) {
  match move {
    :place_hook => tab.type("Hook position", "-35")
    :type_left => tab.type("Left sling", "1234")
    :clear_left => tab.type("Left sling", "")
    :slide_right => tab.type("Right sling slider", "1110")
    :try_again => {
      tab.click("Try again: lift 1")
      if tab.is_visible("Discard") { tab.click("Discard") }
    }
    :lift_and_go_on => lift_and_go_on(tab, 0, 1000, 900)
  }
}

test "however a plan was begun, a reload changes nothing on the page" {
  set_time_limit(120s)
  tab = open_page(after: [:lift(lopsided_attempt(0, 1000, 900)), well_judged_lift()])
  for _ in 0..2 { make(tab, Move.all[each(0..Move.all.size)]) }
  before = tab.screen()
  tab.reload()
  expect tab.screen() == before
}

test "no button drops any part of a plan without a yes" {
  tab = open_page(after: [:lift(lopsided_attempt(0, 1000, 900)), well_judged_lift()])
  make(tab, each(Move.place_hook, Move.type_left, Move.slide_right))
  before = tab.screen()
  buttons = tab.texts(css("button:enabled"))
  for button in buttons {
    tab.click(css("button", text: button))
    tab.press("escape")

    // This one rewords the weights, so they're put back before the screens are compared.
    if button == "t" { tab.click("kg") }
    expect tab.screen() == before
  }

  expect buttons.size >= 2
}

test "two tabs share a logbook, and neither loses its plan or its lift" {
  (first, second) = (open_tab("/"), open_tab("/"))
  plan(second, -72, 1600, 1200)
  start_lift(first, 0, 1000, 900)
  second.reload()
  take_the_weight(second)
  expect (title(first), title(second)) == ("Lift 1", "Lift 2")
  expect first.is_visible("Pull underestimated") and second.is_visible("Well judged")
  first.click("Next load")
  expect title(first) == "Lift 3"
}

test "a second look stops naming its lift once another tab has erased it" {
  tab = open_page(after: [:lift(lopsided_attempt(0, 1000, 900)), well_judged_lift()])
  tab.click("Try again: lift 1")
  expect tab.is_visible("Second look at lift 1")

  other = open_tab("/")
  other.click("Erase my logbook")
  other.click("Erase")
  expect title(tab) == "Lift 1" and not tab.is_visible("Second look at lift 1")

  // This load now becomes lift 1, and isn't a second look at itself.
  start_lift(tab, 0, 1000, 900)
  expect title(tab) == "Lift 1" and not tab.is_visible("Second look at lift 1")
}

test "whatever another tab saves, a second look only names a lift of the load that's shown" {
  (same, other) = (lopsided_attempt(0, 1000, 900), even_attempt(500, 500))
  tab = open_page(after: [:lift(other), :lift(same), well_judged_lift()])
  tab.click("Try again: lift 2")
  attempts = List.filled_by(each(0..4), _ => each(same, other))
  tab.store(:local, "logbook", json.encode(logbook_of(attempts)))
  if each(false, true) { tab.reload() }
  expect tab.is_visible("Second look at lift 2") == (attempts.get(1) == same)
  expect labels(tab) == ["800 kg", "1,000 kg", "200 kg"]
}

// Presses a button, if the page has it and lets it be pressed.
fn press_if_offered(tab: BrowserTab, label: Str) {
  button = css("button:enabled", text: label)
  if tab.count(button) > 0 { tab.click(button) }
}

test "by no way of trying a load again can its answer be copied from the lift just made" {
  set_time_limit(120s)
  tab = open_page(after: [:lift(heavy_attempt(1000, 900)), well_judged_lift()])
  other = open_page()

  // This tab has done nothing, or begun a try at the load, or is being asked whether to.
  (has_plan, has_pressed) = each((false, false), (false, true), (true, true))
  if has_plan { tab.type("Left sling", "1234") }
  if has_pressed { tab.click("Try again: lift 1") }

  other.click("Try again: lift 1")
  steps.lift(other, -45, 100, 100)
  press_if_offered(tab, "Discard")

  copier = if each(false, true) { tab } else { other }
  if each(false, true) { press_if_offered(copier, "Next load") }
  press_if_offered(copier, "Discard")
  if each(false, true) { copier.reload() }
  press_if_offered(copier, "Try again")
  press_if_offered(copier, "Discard")
  if copier.is_visible("Hook position") {
    plan(copier, -45, 3796, 3480)
    copier.press_in("Right sling", "enter")
  }

  expect tab.texts(css(".review .lift strong")).has("Lift 3")
}

test "a second try that another tab has just made says so, and offers the next load" {
  (tab, other) =
    (open_page(after: [:lift(heavy_attempt(1000, 900)), well_judged_lift()]), open_tab("/"))
  for it in [tab, other] { it.click("Try again: lift 1") }
  plan(tab, -45, 3800, 3500)
  start_lift(other, -45, 100, 100)
  expect tab.is_visible("This load was just lifted. Make another lift before you try it again.")
  tab.click("Next load")
  tab.click("Cancel")
  expect tab.value("Left sling") == "3800"

  tab.click("Next load")
  tab.click("Discard")
  expect title(tab) == "Lift 4" and tab.is_visible("Start by placing the hook.")
}

test "a plan with an estimate under 100 outlasts a reload, and still can't be lifted" {
  tab = open_tab("/")
  plan(tab, -72, 2, 1200)
  tab.reload()
  expect tab.value("Left sling") == "2" and tab.is_visible("0.72 m left of the middle")
  expect tab.is_disabled("Take the weight")
}
