import test_tabs { css, open_tab }
import ./rules/samples { even_load, gearbox_load, heavy_load, ordinary_drill }
import ./steps { lift, open_page, plan, start_lift, wait_to_settle }

with test_tabs

// The opening load balances 72 cm left of the middle. With the hook there, the pulls are 1,587 and
// 1,148 kg. With it at the middle they're 1,665 and 1,108 kg, and at -140 cm, 1,484 and 1,115 kg.

test "the debrief waits for the load to settle, and then takes the focus" {
  tab = open_tab("/")
  start_lift(tab, -72, 1587, 1200)
  expect tab.is_visible("Taking the weight…") and not tab.is_visible("Well judged")
  wait_to_settle()
  expect tab.is_focused(css(".verdict h3", text: "Well judged"))
  expect tab.texts(css(".findings li")) == [
    "Your hook was right over the balance point.",
    "The left sling carried more, as you called it.",
  ]
  expect tab.texts(css(".result .miss.success")) == ["Exact", "52 kg over"]
}

test "a poor lift gets each of its misses, in words and on the bars" {
  tab = open_tab("/")
  lift(tab, 0, 1000, 1400)
  expect tab.texts(css(".verdict h3")) == ["Pull underestimated"]
  expect tab.texts(css(".findings li:not(.good)")) == [
    "Your hook was 0.72 m right of the balance point, so the left end hung 11.3° low.",
    "The left sling carried more, which wasn’t your call.",
  ]
  expect tab.texts(css(".result strong")) == ["1,665 kg", "1,000 kg", "1,108 kg", "1,400 kg"]
  expect tab.texts(css(".result.left .miss.danger")) == ["665 kg under"]
  expect tab.texts(css(".result.right .miss.warning")) == ["292 kg over"]

  expect tab.texts(css(".tip")) == [
    "Your hook drifted toward the middle of the frame. The 1,100 kg motor draws the balance point to 0.72 m left of the middle.",
    "Slanted slings also pull against each other. These pulled 2,773 kg between them to hold up 2,000 kg.",
  ]

  // The bars run to 2,332 kg.
  expect (tab.attribute(css(".right .fill"), "style") else "").contains("47.5%")
  expect (tab.attribute(css(".right .marker"), "style") else "").contains("60%")
  band = tab.attribute(css(".right .band"), "style") else ""
  expect band.contains("47.5%") and band.contains("7.1%")
}

test "an estimate is only shown in green from its pull to 15% over, whatever the verdict" {
  (hook_x, left, right) = each((-72, 1587, 1148), (0, 1665, 1108))
  (side, pull) = each(("left", left), ("right", right))
  most_over = pull * 15 / 100
  miss = each(-pull / 20, -1, 0, most_over, most_over + 1)
  tab = open_page()
  if side == "left" {
    lift(tab, hook_x, left + miss, right)
  } else {
    lift(tab, hook_x, left, right + miss)
  }

  expect tab.count(css(".result.{side} .miss.success"))
    == if 0 <= miss <= most_over { 1 } else { 0 }
  expect tab.texts(css(".review .miss.success")).all(badge => not badge.contains("under"))
}

test "on the screen, each bar's green band starts at the true pull" {
  tab = open_page(is_still: true)
  lift(tab, -72, 1550, 1100)
  for side in ["left", "right"] {
    (fill, band) = (tab.bounding_box(css(".{side} .fill")), tab.bounding_box(css(".{side} .band")))
    expect band.x.is_near(fill.x + fill.width, 0.1)
      and (band.width / fill.width).is_near(0.15, 0.005)
  }
}

test "a hook that's too far left drops the right end" {
  tab = open_tab("/")
  lift(tab, -140, 1500, 1150)
  expect tab.texts(css(".verdict h3")) == ["Load tilted"]
  expect tab.texts(css(".findings li:not(.good)"))
    == ["Your hook was 0.68 m left of the balance point, so the right end hung 10.7° low."]
}

test "a double click on the lift button doesn't skip the debrief that appears under it" {
  tab = open_page(is_still: true)
  tab.resize(1400, 1100)
  plan(tab, 0, 1000, 900)
  tab.double_click("Take the weight")
  expect tab.is_visible("Pull underestimated")
  tab.focus("Next load")
  tab.press("enter")
  expect tab.is_visible("Not placed yet")
}

test "a load that's heavy on the right names the right sling" {
  tab = open_page(drill: ordinary_drill(gearbox_load(), 240))
  lift(tab, 21, 1700, 1900)
  expect tab.is_visible("The right sling carried more, as you called it.")
  expect tab.texts(css(".result strong")) == ["1,685 kg", "1,700 kg", "1,840 kg", "1,900 kg"]
}

test "no call is wrong when the slings carry the same" {
  tab = open_page(drill: ordinary_drill(even_load(), 180))
  lift(tab, 0, 1100, 1000)
  expect tab.texts(css(".findings .good")).last() == "The slings carried nearly the same."
}

test "an ordinary load keeps its verdict on a shallow sling, but Result says to re-rig that" {
  tab = open_page(drill: ordinary_drill(heavy_load(), 130))
  lift(tab, -45, 3900, 3600)
  expect tab.texts(css(".verdict h3")) == ["Well judged"]
  expect tab.texts(css(".tag .angle")) == ["Left · 34°", "Right · 25°"]
  expect tab.texts(css(".re-rig"))
    == ["A crew would re-rig the right sling. At 25° from the horizontal, it’s under 30°."]
}

test "Result names each sling that's under 30°, and no other" {
  (rise, remarks) = each((135, 2), (136, 0))
  tab = open_page(drill: ordinary_drill(even_load(), rise))
  lift(tab, 0, 1300, 1300)
  expect tab.count(css(".re-rig")) == remarks
}
