import test_tabs { BrowserTab, css, open_tab }
import ./rules/samples { gearbox_load, ordinary_drill }
import ./steps { lift, open_page }

with test_tabs

test "the working adds up to the balance point and the pulls that were shown" {
  tab = open_tab("/")
  lift(tab, 0, 1000, 900)
  tab.click("Working")
  expect tab.texts(css(".working td")).chunks(4).map(cells => cells.join(" | ")) == [
    "Frame | 500 | 0.00 | 0",
    "Motor | 1,100 | −1.60 | −1,760",
    "Pipes | 150 | −0.20 | −30",
    "Empty tank | 250 | 1.40 | 350",
  ]

  // The balance point is 358.8 cm below the hook, so the plumb line passes the pad eyes
  // 72 × 240 / 358.8 = 48.2 cm left of the middle.
  expect tab.texts(css(".working .sum")) == [
    "−1,440 kg·m ÷ 2,000 kg ≈ 0.72 m left of the middle",
    "Left: 2,000 kg × 2.88 m ÷ 4.80 m ≈ 1,201 kg",
    "Right: 2,000 kg × 1.92 m ÷ 4.80 m ≈ 799 kg",
    "Left: 1,201 kg × 3.39 m ÷ 2.45 m ≈ 1,665 kg",
    "Right: 799 kg × 3.39 m ÷ 2.45 m ≈ 1,108 kg",
  ]
}

test "a small heavy part is in the working and in the picture's description, on its own side" {
  tab = open_page(drill: ordinary_drill(gearbox_load(), 240))
  expect tab.name_of(css("#picture")).ends_with("Gearbox, 1,000 kg, 1.20 m right of the middle.")
  lift(tab, 21, 1700, 1900)
  tab.click("Working")
  expect tab.texts(css(".working td")).chunks(4).map(cells => cells.join(" | ")) == [
    "Frame | 600 | 0.00 | 0",
    "Full tank | 750 | −0.90 | −675",
    "Cabinet | 150 | 0.00 | 0",
    "Gearbox | 1,000 | 1.20 | 1,200",
  ]
  expect tab.texts(css(".working .sum"))[0] == "525 kg·m ÷ 2,500 kg ≈ 0.21 m right of the middle"
}

fn open_working(hook_x: Int) -> BrowserTab {
  tab = open_tab("/")
  lift(tab, hook_x, 1000, 900)
  tab.click("Working")
  tab
}

test "on a tilted lift, the working leads from the balance point to step 2's distances" {
  expect open_working(0).texts(css(".plumb-line p")) == [
    "The hook is at the middle, 2.40 m above the pad eyes. "
      + "The balance point is 0.72 m left of the hook, and 3.59 m below it. "
      + "The load tilts until the line between them is plumb, and that line passes the pad eyes at:",
    "0.72 m × 2.40 m ÷ 3.59 m ≈ 0.48 m left of the hook, which is 0.48 m left of the middle",
    "Half the span ± that distance from the middle",
    "To the right pad eye: 2.40 m + 0.48 m ≈ 2.88 m",
    "To the left pad eye: 2.40 m − 0.48 m ≈ 1.92 m",
  ]
}

test "it does so with the hook beyond the balance point too" {
  expect open_working(-140).texts(css(".plumb-line p:not(.muted)")) == [
    "0.68 m × 2.40 m ÷ 3.59 m ≈ 0.45 m right of the hook, which is 0.95 m left of the middle",
    "To the right pad eye: 2.40 m + 0.95 m ≈ 3.35 m",
    "To the left pad eye: 2.40 m − 0.95 m ≈ 1.45 m",
  ]
}

test "the plumb line can pass the pad eyes on the other side of the middle from the balance point" {
  expect open_working(160).texts(css(".plumb-line p:not(.muted)")) == [
    "2.32 m × 2.40 m ÷ 3.59 m ≈ 1.55 m left of the hook, which is 0.05 m right of the middle",
    "To the right pad eye: 2.40 m − 0.05 m ≈ 2.35 m",
    "To the left pad eye: 2.40 m + 0.05 m ≈ 2.45 m",
  ]
}

test "with the hook over the balance point, step 2 measures from that, with no more sums" {
  tab = open_working(-72)
  expect tab.count(css(".plumb-line")) == 0
  expect tab.texts(css(".working .sum"))[1] == "Left: 2,000 kg × 3.12 m ÷ 4.80 m ≈ 1,300 kg"
}
