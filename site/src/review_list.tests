import test_tabs { BrowserTab, css, open_tab, wait }
import ./rules/attempt { Attempt }
import ./rules/rigging { Rig }
import ./rules/samples {
  heavy_attempt, heavy_job, lifts_of, logbook_of, lopsided_attempt, lopsided_load, low_job_attempt,
  missing_by, opening_attempt, opening_load, ordinary_attempt, well_judged_lift,
}
import ./steps {
  lift, lift_and_go_on, log_in_another_tab, open_page, plan, start_lift, stored_logbook,
  wait_to_settle,
}

with test_tabs

const nothing = "Nothing to review. Any load that you misjudge will wait for you here."

test "an underestimate is listed above an equal overestimate that came before it" {
  // The opening load's pulls are 1,587 and 1,148 kg, and the sample's are 1,627 and 1,162 kg.
  rig = Rig { load: opening_load(), hook_x: -72, rise: 240 }
  tab = open_page(after: lifts_of([
    ordinary_attempt(rig, 1987, 1148),
    lopsided_attempt(0, 1627, 762),
  ]))
  expect tab.texts(css(".review .lift strong")) == ["Lift 2", "Lift 1"]
  expect tab.texts(css(".review .lift small")) == ["Pull underestimated", "Pull overestimated"]
  expect tab.texts(css(".review .miss")) == ["Exact", "400 kg under", "400 kg over", "Exact"]
  expect tab.texts(css(".review .tilt")) == ["9.5°", "0.0°"]
  expect tab.texts(css(".review .priority")) == ["1,200", "400"]
}

test "a lift is listed if it's even a kilogram low, and then isn't counted as well judged" {
  (left, right, verdict, priorities) = each(
    (1587, 1148, "Well judged", ""),
    (1588, 1148, "Well judged", ""),
    (1586, 1148, "Close, but low", "3"),
    (1587, 1147, "Close, but low", "3"),
    (1508, 1148, "Close, but low", "237"),
    (1507, 1148, "Pull underestimated", "240"),
    (1586, 1328, "Pull overestimated", "183"),
  )
  tab = open_page()
  lift(tab, -72, left, right)
  expect tab.texts(css(".verdict h3")) == [verdict]
  expect tab.texts(css(".review .priority")).join(" ") == priorities
  expect tab.texts(css(".totals dd"))[1] == if priorities.is_empty() { "1 of 1" } else { "0 of 1" }
}

test "in a saved logbook, 180 kg under a large pull is listed above 180 kg over a small one" {
  tab = open_page(after: lifts_of([opening_attempt(1587, 1328), heavy_attempt(3616, 3480)]))
  expect tab.texts(css(".review .lift strong")) == ["Lift 2", "Lift 1"]
  expect tab.texts(css(".review .lift small")) == ["Close, but low", "Pull overestimated"]
  expect tab.texts(css(".review .priority")) == ["540", "180"]
}

test "close estimates that call the wrong sling, or neither, keep a load on the list" {
  (left, right, verdict, priority) = each(
    (3650, 3900, "Wrong sling called", "858"),
    (3800, 3900, "Wrong sling called", "424"),
    (3900, 3900, "Wrong sling called", "524"),
    (3900, 3600, "", ""),
  )
  tab = open_page(after: [:lift(heavy_attempt(left, right))])
  expect tab.texts(css(".review .lift small")).join(" ") == verdict
  expect tab.texts(css(".review .priority")).join(" ") == priority
  expect tab.texts(css(".totals dd"))
    == List.filled(2, if verdict.is_empty() { "1 of 1" } else { "0 of 1" })
}

test "a load that's tried again and judged well leaves the list" {
  tab = open_tab("/")
  expect tab.is_visible(nothing)
  lift_and_go_on(tab, 0, 1000, 900)
  expect not tab.is_visible(nothing)

  log_in_another_tab(tab, :lift(heavy_attempt(3900, 3600)))
  tab.click("Try again: lift 1")
  expect tab.is_visible("Second look at lift 1") and tab.is_visible("Not placed yet")
  lift(tab, -72, 1600, 1200)
  expect tab.is_visible("Well judged") and tab.is_visible(nothing)
}

const not_yet = "Try again after another lift."

fn is_only_row_held_back(tab: BrowserTab) -> Bool {
  tab.count(css(".review tbody button")) == 0 and tab.has_text(css(".review tbody tr"), not_yet)
}

test "the newest lift can't be tried again until another has been made, and its row says so" {
  tab = open_page()
  start_lift(tab, -72, 1000, 1000)
  expect is_only_row_held_back(tab)
  wait_to_settle()
  expect is_only_row_held_back(tab)
  tab.click("Next load")
  expect is_only_row_held_back(tab)
  tab.reload()
  expect is_only_row_held_back(tab)

  start_lift(tab, 0, 100, 100)
  expect tab.has_text(css(".review tr", showing: "Lift 2"), not_yet)
  expect not tab.has_text(css(".review tr", showing: "Lift 1"), not_yet)
  tab.click("Try again: lift 1")
  expect tab.is_visible("Second look at lift 1")
}

test "trying a load again while one is still swinging leaves it on the deck" {
  tab = open_page(after: [:lift(lopsided_attempt(0, 1000, 900))])
  start_lift(tab, 0, 1000, 900)
  wait(1s)
  tab.click("Try again: lift 1")
  wait_to_settle()
  expect tab.attribute(css("#skid"), "transform") == "translate(0.0 0.0) rotate(0.000)"
  expect tab.is_disabled("Take the weight")
}

test "trying a load again asks before it drops a plan" {
  tab = open_page(after: [:lift(lopsided_attempt(0, 1000, 900)), well_judged_lift()])
  plan(tab, 20, 1234, 1111)
  tab.click("Try again: lift 1")
  expect tab.count(css("dialog[open]")) == 1
  tab.click("Cancel")
  expect tab.value("Left sling") == "1234" and not tab.is_visible("Second look at lift 1")

  tab.click("Try again: lift 1")
  tab.click("Discard")
  expect tab.value("Left sling") == "" and tab.is_visible("Second look at lift 1")
  expect tab.is_focused(css("#lift-title"))
}

test "on a phone, no word of a verdict is broken across lines" {
  tab = open_page(after: [:lift(lopsided_attempt(0, 1000, 900))])
  tab.resize(each(340, 360, 390), 740)

  // "Pull underestimated" has two words, so it needs at most two lines.
  line = tab.bounding_box(css(".review .lift strong")).height
  expect tab.bounding_box(css(".review .lift small")).height < 2.5 * line
}

test "a long list is in pages, with the highest priority on the first" {
  attempts = List.filled_by(
    30,
    i => ordinary_attempt(Rig { load: lopsided_load(), hook_x: -60, rise: 250 - 5 * i }, 100, 100),
  )

  tab = open_page(after: lifts_of(attempts))
  expect tab.texts(css(".review .lift strong")) == List.filled_by(25, i => "Lift {30 - i}")
  tab.click("Next page")
  expect tab.texts(css(".review .lift strong")) == List.filled_by(5, i => "Lift {5 - i}")
}

// Each lift has shallower slings than the one before, and so is further under.
fn misses(count: Int) -> List<Attempt> {
  List.filled_by(
    count,
    i => ordinary_attempt(Rig { load: lopsided_load(), hook_x: -60, rise: 219 - i }, 100, 100),
  )
}

test "choosing to see every row on one page can be undone" {
  tab = open_page(after: lifts_of(misses(30)))
  tab.type("Rows per page", "50")
  expect tab.count(css(".review .lift")) == 30 and tab.is_visible("Rows per page")
  tab.type("Rows per page", "25")
  expect tab.count(css(".review .lift")) == 25
}

test "for any length of list, every choice of rows per page leaves the chooser in use" {
  length = each(26, 50, 51, 100)
  tab = open_page(after: lifts_of(misses(length)))
  sizes = tab.texts(css(".review option"))
  for size in sizes {
    tab.type("Rows per page", size)
    expect tab.is_focused("Rows per page")
    expect tab.count(css(".review .lift")) == min(length, size.to_int() else panic("not a number"))
  }

  expect sizes.size > 1
}

test "a new lift keeps all of a long logbook, and the page lists every miss in it" {
  attempts = misses(120) + [opening_attempt(1587, 1148)]
  tab = open_page(after: lifts_of(attempts))
  tab.click("Try again: lift 120")
  lift(tab, -60, 100, 99_999)
  expect stored_logbook(tab) == logbook_of(
    attempts + [Attempt { ..attempts[119], left_estimate: 100, right_estimate: 99_999 }]
  )

  var listed = tab.texts(css(".review .lift strong"))
  for _ in 0..4 {
    tab.click("Next page")
    listed += tab.texts(css(".review .lift strong"))
  }

  expect listed == ["Lift 122"] + List.filled_by(119, i => "Lift {119 - i}")
}

test "a new lift is added to a logbook of thousands, and changes nothing else in it" {
  attempts = List.filled(2000, lopsided_attempt(0, 1000, 900)) + [opening_attempt(1587, 1148)]
  tab = open_page(after: lifts_of(attempts))
  tab.click("Try again: lift 2000")
  start_lift(tab, -60, 100, 200)
  expect stored_logbook(tab) == logbook_of(attempts + [lopsided_attempt(-60, 100, 200)])
}

test "the page sets the highest on the list as the fifth lift" {
  tab = open_page(
    after: lifts_of(
      List.filled_by(
        4,
        i => ordinary_attempt(
          Rig { load: lopsided_load(), hook_x: -60, rise: 240 + i },
          if i == 1 { 1160 } else { 1960 },
          1200,
        ),
      )
    )
  )

  expect tab.texts(css("#lift-title, .purpose")) == ["Lift 5", "Second look at lift 2"]
}

test "a second look waits for the lift just made, if that alone has the highest priority" {
  // These are the misses from lift 4 on, and the lift that's then looked at again.
  (later, badge) = each(
    ([-300][..], ""),
    ([-300, 0][..], "Second look at lift 4"),
    ([-300, -400][..], ""),
    ([-300, -400, 0][..], "Second look at lift 5"),
    ([-100][..], "Second look at lift 2"),
  )
  history = [0, 300, 0][..] + later
  tab = open_page(
    after: lifts_of(List.filled_by(history.size, i => missing_by(history[i], 200 + i)))
  )
  expect tab.texts(css(".purpose")).join("") == badge
}

test "a job's row says so, and a stop's has no misses or tilt" {
  tab = open_page(after: [
    :lift(low_job_attempt()), :lift(opening_attempt(1487, 1148)), :stop(heavy_job(190)),
  ])
  expect tab.texts(css(".review tbody tr")) == [
    "Lift 1 Pull underestimated Job, 2.10 m headroom 92 kg under 31 kg over 2.8° 307 Try again",
    "Lift 2 Pull underestimated 100 kg under Exact 0.0° 300 Try again",
    "Lift 3 Could be rigged Job, 1.90 m headroom Not lifted Not lifted Not lifted 0 {not_yet}",
  ]
}
