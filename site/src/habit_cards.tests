import test_tabs { css, open_tab }
import ./rules/decision { Decision }
import ./rules/load { Load, Part }
import ./rules/rigging { HookPosition, Rig, Side, least_rise, most_rise }
import ./rules/samples {
  attempt_by, even_load, gearbox_load, heavy_load, lifts_of, lopsided_load, opening_attempt,
  opening_job, opening_load, ordinary_attempt, ordinary_drill,
}
import ./steps { lift, lift_job, open_page, start_lift, stored_logbook }

with test_tabs

test "a new trainee has no habits, and one lift tests only the first" {
  tab = open_tab("/")
  expect tab.texts(css(".habit .badge")) == ["Not tested yet", "Not tested yet", "Not tested yet"]

  // The miss and the lure are both 1.2, so the lean is 1.44 / (1.44 + 0.6).
  lift(tab, 0, 1665, 1108)
  expect tab.texts(css(".habit .badge")) == ["Strong", "Not tested yet", "Not tested yet"]
  expect (tab.attribute(css(".habit:first-child .gauge span"), "style") else "").contains("71%")
}

test "each card has its own habit's strength and chance" {
  tab = open_page(after: lifts_of([
    attempt_by(none, lopsided_load(), 260),
    attempt_by(none, lopsided_load(), 110),
    attempt_by(:small_parts, gearbox_load(), 260),
  ]))
  expect tab.texts(css(".habit h3"))[1] == "Overlooking heavy small parts"
  expect tab.texts(css(".habit .badge")) == ["No sign of it", "Strong", "No sign of it"]

  // Solving the least squares by hand gives leans of 6, 66 and 0, and so 31, 91 and 25 tickets.
  expect tab.texts(css(".habit small")).map(text => text.first_bytes(3)) == ["21%", "62%", "17%"]
}

test "a strong habit's card says that untested habits come first" {
  tab = open_tab("/")
  start_lift(tab, 0, 1665, 1108)
  expect tab.texts(css(".habit .badge"))[0] == "Strong"
  expect tab.texts(css(".habit small"))
    == ["Untested habits come first", "50% of new loads", "50% of new loads"]
}

test "whichever habits have been tested, a card gives a real chance or says what it's waiting for" {
  lifts = [
    attempt_by(:visual_middle, lopsided_load(), 260),
    attempt_by(:small_parts, gearbox_load(), 260),
    attempt_by(:shallow_slings, even_load(), 110),
  ]
  tab = open_page(after: lifts_of(lifts.filter(_ => each(false, true))))
  is_untested = tab.texts(css(".habit .badge")).map(badge => badge == "Not tested yet")
  for i, text in tab.texts(css(".habit small")) {
    if is_untested.has(true) and not is_untested[i] {
      expect text == "Untested habits come first"
    } else {
      expect text.ends_with("% of new loads") and not text.starts_with("0")
    }
  }
}

test "three lifts under a low hook that are 10% low each get the tip, and show the habit until it's broken" {
  load = heavy_load()
  var made: List<Decision> = [:lift(opening_attempt(1600, 1200))]
  for (rise, left, right) in [(130, 3400, 3100), (140, 3200, 2900), (150, 3100, 2700)] {
    tab = open_page(drill: ordinary_drill(load, rise), after: made)
    lift(tab, -45, left, right)
    expect tab.has_text(css(".debrief"), "Slanted slings also pull against each other.")
    tab.close()

    made.push(:lift(ordinary_attempt(Rig { load, hook_x: -45, rise }, left, right)))
  }

  shown = open_page(after: made)
  expect shown.texts(css(".habit .badge"))[2] == "Some sign"
  expect shown.texts(css(".review .priority")) == ["2,361", "2,328", "2,265"]

  for rise in 151..=160 { made.push(:lift(attempt_by(none, load, rise))) }
  expect open_page(after: made).texts(css(".habit .badge"))[2] == "No sign of it"
}

test "a lift that's over 5% low on both slings only gets the tip if its hook is under 2 m up" {
  (rise, right, pulls, priority, tips) = each(
    (199, 1220, "1,701 kg | 1,302 kg", "609", 1),
    (200, 1220, "1,698 kg | 1,297 kg", "585", 0),
    (199, 1320, "1,701 kg | 1,302 kg", "381", 0),
  )
  tab = open_page(drill: ordinary_drill(opening_load(), rise))
  lift(tab, -72, 1580, right)
  expect tab.texts(css(".tag .pull, .verdict h3, .review .priority")).join(" | ")
    == "{pulls} | Pull underestimated | {priority}"
  expect tab.texts(css(".tag .angle")) == ["Left · 50°", "Right · 33°"]
  expect tab.count(css(".tip")) == tips and tab.count(css(".re-rig")) == 0
  expect tab.count(css(".tip", showing: "Slanted slings")) == tips
}

test "one good lift among the low ones puts off the sign, but doesn't wipe it out" {
  var made = List<Decision>()
  for rise in 195..=199 {
    tab = open_page(drill: ordinary_drill(opening_load(), rise), after: made)
    if rise == 197 { lift(tab, -72, 1750, 1350) } else { lift(tab, -72, 1580, 1220) }
    expect tab.texts(css(".verdict h3"))
      == [if rise == 197 { "Well judged" } else { "Pull underestimated" }]
    expect tab.texts(css(".habit .badge"))[2]
      == if rise == 199 { "Some sign" } else { "No sign of it" }
    made = stored_logbook(tab).decisions
    tab.close()
  }
}

test "a job's lift gets the tip on slanted slings, but tests no habit" {
  tab = open_page(drill: :job(opening_job(210)))
  lift_job(tab, ("2.60", "3.50"), 1650, 1250)
  expect tab.texts(css(".tag .pull, .verdict h3, .review .priority"))
    == ["1,792 kg", "1,369 kg", "Pull underestimated", "783"]
  expect tab.texts(css(".re-rig, .tip")) == [
    "A crew would re-rig the right sling. At 29° from the horizontal, it’s under 30°.",
    "Slanted slings also pull against each other. These pulled 3,161 kg between them to hold up 2,000 kg.",
  ]
  expect tab.texts(css(".habit .badge")) == List.filled(3, "Not tested yet")
}

test "a lean is put into words by its size" {
  leans: List<Percent?> = [none, 19, 20, 54, 55]
  expect leans.map(strength) == [:untested, :no_sign, :some_sign, :some_sign, :strong]
}

// Where a trainee who follows the first card moves the hook, with right as positive. Whoever
// changes the card's words has to change this to match.
fn advised_direction(load: Load) -> Int {
  expect remedy(:visual_middle)
    == "Size isn’t weight. Add up weight × distance from the middle for each side, and move the hook toward the larger."
  left = load.parts.filter(part => part.x < 0).sum(part => part.kg * part.x.abs())
  right = load.parts.filter(part => part.x > 0).sum(part => part.kg * part.x.abs())
  right - left
}

test "the advice leads toward the balance point when the heaviest part is on the other side" {
  load = Load {
    parts: [
      Part { kind: :frame, x: 0, kg: 500 },
      Part { kind: :pump, x: -180, kg: 800 },
      Part { kind: :full_tank, x: -90, kg: 900 },
      Part { kind: :motor, x: 40, kg: 1000 },
    ],
  }

  expect load.balance_point().x < -50.0 and advised_direction(load) < 0
}

test "on any load, the advice leads toward the balance point" (load: Load) {
  (advised, balance) = (advised_direction(load), load.balance_point().x)
  expect (advised < 0, advised > 0) == (balance < 0.0, balance > 0.0)
}

// What the card says to allow for a sling at 30°, 45° or 60°, in hundredths of its share. Whoever
// changes the card's words has to change this to match.
fn advised_percent(angle: Int) -> Int? {
  expect remedy(:shallow_slings)
    == "At 30° from the horizontal a sling pulls about double its share. To round up, allow 2.1 times at 30°, 1.5 at 45° and 1.2 at 60°."
  match angle {
    30 => 210
    45 => 150
    60 => 120
    else => none
  }
}

test "the advice on shallow slings gives the pulls that the page scores, rounded up" {
  // Each hook is over the balance point, with the left sling at one of those three angles.
  (x, rise, angle, factor) = each((-140, 173, 60, 1.15), (0, 240, 45, 1.4), (20, 150, 30, 2.0))
  rig = Rig { load: Load { parts: [Part { kind: :motor, x, kg: 2000 }] }, hook_x: x, rise }
  expect (F64(rig.pull(:left)) / rig.share(:left)).is_near(factor, 0.02)
  expect F64(rig.pull(:left) * 100) <= rig.share(:left) * F64(advised_percent(angle) else 0)
}

test "a trainee who follows the card on shallow slings is well judged" {
  parts: List<Part> = [
    Part { kind: :frame, x: 0, kg: 500 },
    Part { kind: :motor, x: -100, kg: 800 },
    Part { kind: :pump, x: 100, kg: 800 },
  ]
  (rise, angle, pull, low) = each((240, 45, 1485, 1470), (136, 30, 2130, 2100))
  rig = Rig { load: Load { parts }, hook_x: 0, rise }
  for side in Side.all {
    expect (rig.sling_angle(side), rig.share(side), rig.pull(side)) == (angle, 1050.0, pull)
  }

  estimate = 1050 * (advised_percent(angle) else 0) / 100
  expect ordinary_attempt(rig, estimate, estimate).verdict() == :well_judged
  expect ordinary_attempt(rig, low, low).verdict() == :close_but_low
}

// A tag is rounded, so a sling that's tagged 30° may be as shallow as 29.5°.
test "over any load's balance point, the card is never low for a tagged angle, nor too high" (
  load: Load,
) {
  hook_x = HookPosition.of(load.balance_point().x.round().to_int_clamped()) else return
  for rise in least_rise..=most_rise {
    rig = Rig { load, hook_x, rise }
    for side in Side.all {
      percent = advised_percent(rig.sling_angle(side)) else continue
      allowed = F64(percent) / 100.0
      expect rig.slant_factor(side) <= allowed <= rig.slant_factor(side) * 1.15
    }
  }
}
