import test_tabs { css, open_tab, wait }
import ./rules/samples { attempt_by, gearbox_load }
import ./steps { lift, open_tab_well_after }

with test_tabs

test "the working adds up to the balance point and the pulls that were shown" {
  tab = open_tab("/")
  lift(tab, 0, 1000, 900)
  wait(3s)
  tab.click("Working")
  expect tab.texts(css(".working td")).chunks(4).map(cells => cells.join(" | ")) == [
    "Frame | 500 | 0.00 | 0",
    "Motor | 1,100 | −1.60 | −1,760",
    "Pipes | 150 | −0.20 | −30",
    "Empty tank | 250 | 1.40 | 350",
  ]

  // The balance point is 358.8 cm below the hook, so the plumb line passes the pad eyes
  // 72 × 240 / 358.8 = 48.2 cm left of the middle.
  expect tab.texts(css(".working .sum")) == [
    "−1,440 kg·m ÷ 2,000 kg ≈ 0.72 m left of the middle",
    "Left: 2,000 kg × 2.88 m ÷ 4.80 m ≈ 1,201 kg",
    "Right: 2,000 kg × 1.92 m ÷ 4.80 m ≈ 799 kg",
    "Left: 1,201 kg × 3.39 m ÷ 2.45 m ≈ 1,665 kg",
    "Right: 799 kg × 3.39 m ÷ 2.45 m ≈ 1,108 kg",
  ]
}

test "a small heavy part is in the working and in the picture's description, on its own side" {
  tab = open_tab_well_after([attempt_by(:small_parts, gearbox_load(), 240)])
  tab.click("Try again: lift 1")
  expect tab.name_of(css("#picture")).ends_with("Gearbox, 1,000 kg, 1.20 m right of the middle.")
  lift(tab, 21, 1700, 1900)
  wait(3s)
  tab.click("Working")
  expect tab.texts(css(".working td")).chunks(4).map(cells => cells.join(" | ")) == [
    "Frame | 600 | 0.00 | 0",
    "Full tank | 750 | −0.90 | −675",
    "Cabinet | 150 | 0.00 | 0",
    "Gearbox | 1,000 | 1.20 | 1,200",
  ]
  expect tab.texts(css(".working .sum"))[0] == "525 kg·m ÷ 2,500 kg ≈ 0.21 m right of the middle"
}
