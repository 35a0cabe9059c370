import json
import test_tabs { BrowserTab, TabStorageArea, css, open_blank_tab, open_tab, role, wait }
import ./rules/samples { even_attempt, lifts_of, logbook_of, lopsided_attempt, opening_job }
import ./steps { open_page, start_lift, wait_to_settle }

with test_tabs

// The pulls in these lifts are 1,563 and 1,201 kg.
fn open_record() -> BrowserTab {
  open_page(after: lifts_of([
    lopsided_attempt(-60, 1600, 1201),
    lopsided_attempt(-60, 1250, 1561),
    lopsided_attempt(-60, 9000, 1201),
  ]))
}

test "the totals count right calls and well judged lifts" {
  expect open_record().texts(css(".totals dd")) == ["2 of 3", "1 of 3"]
}

test "a lift that was too close to call isn't counted as a call" {
  tab = open_page(after: lifts_of([even_attempt(1100, 1000), lopsided_attempt(-60, 1600, 1201)]))
  expect tab.texts(css(".totals dd")) == ["1 of 1", "2 of 2"]
}

fn bar(tab: BrowserTab, lift_number: Int, side: Str) -> Text {
  style = tab.attribute(css(`[aria-label^="Lift ` + "{lift_number}" + `:"] .` + side), "style")
  (style else "").replace(" ", "").replace(";", " ").trim()
}

test "an underestimate is charted below the line, an overestimate above, and a wild one is capped" {
  tab = open_record()
  expect bar(tab, 2, "left") == "bottom:30% height:20%"
  expect bar(tab, 2, "right") == "bottom:50% height:30%"
  expect bar(tab, 3, "left") == "bottom:50% height:50%"
}

test "on the screen, a low estimate is charted below the green band, however small the miss" {
  misses = [-1, -7, -8, -60, -400, 0, 1, 150]
  tab = open_page(
    after: lifts_of(misses.map(miss => lopsided_attempt(-60, 1563 + miss, 1201 + miss)))
  )
  (plot, band) = (tab.bounding_box(css(".plot")), tab.bounding_box(css(".plot .band")))
  exact = band.y + band.height
  expect exact.is_near(plot.y + plot.height / 2.0, 0.1)
  expect (band.height / plot.height).is_near(0.15, 0.005)
  for i, column in tab.bounding_boxes(css(".column ." + each("left", "right"))) {
    expect (column.y >= exact - 0.1) == (misses[i] < 0)
  }
}

test "pointing at a lift in the chart gives its misses" {
  tab = open_record()
  tab.hover(css(`[aria-label^="Lift 2:"]`))
  wait(1s)
  expect tab.texts(role(:tooltip)) == ["Lift 2: left 313 kg under, right 360 kg over"]
}

test "tabbing to a lift in the chart gives its misses" {
  tab = open_record()
  tab.press_in("Erase my logbook", "tab")
  tab.press("tab")
  wait(1s)
  expect tab.texts(role(:tooltip)) == ["Lift 2: left 313 kg under, right 360 kg over"]
}

test "the chart has the last twenty lifts" {
  tab = open_page(after: lifts_of(List.filled(23, lopsided_attempt(-60, 1600, 1200))))
  expect tab.texts(css(".column small")) == List.filled_by(20, i => "{i + 4}")
}

test "the logbook is only erased after a yes, and the drill then starts again" {
  tab = open_record()
  tab.click("Erase my logbook")
  tab.click("Cancel")
  expect tab.is_visible("Lift 4") and tab.is_visible("Your record")

  tab.click("Erase my logbook")
  tab.click("Erase")
  expect tab.is_visible("Lift 1") and not tab.is_visible("Your record")
  expect tab.texts(css(".gross dd")) == ["2,000 kg"] and tab.count(css(".review .lift")) == 0
  tab.reload()
  expect tab.is_visible("Lift 1")
}

test "erasing the logbook with a load in the air sets it down" {
  tab = open_tab("/")
  start_lift(tab, 0, 1000, 900)
  tab.click("Erase my logbook")
  tab.click("Erase")
  wait_to_settle()
  expect tab.is_visible("Not placed yet") and tab.count(css(".balance")) == 0
}

test "erasing also removes a logbook that couldn't be read" {
  tab = open_blank_tab()
  tab.store(:local, "logbook", `{"attempts":[{"left_estimate":1234}]}`)
  tab.visit("/")
  start_lift(tab, 0, 1000, 900)
  expect tab.stored(:local, "logbook.unread") is not none

  tab.click("Erase my logbook")
  tab.click("Erase")
  expect tab.stored(:local, "logbook.unread") is none
}

fn is_stored_anywhere(tab: BrowserTab, text: Str) -> Bool {
  TabStorageArea.all.any(area => {
    tab.stored_keys(area).any(key => (tab.stored(area, key) else "").contains(text))
  })
}

test "whatever was saved, no estimate is left anywhere in the browser after erasing" {
  sound = json.encode(logbook_of([lopsided_attempt(0, 4321, 900)]))
  damaged = sound.replace("240", "999")
  from_a_later_version = sound.replace(`"left_estimate"`, `"note":"windy","left_estimate"`)
  tab = open_blank_tab()
  tab.store(:local, "logbook", each(sound, damaged, from_a_later_version))
  tab.visit("/")
  start_lift(tab, 0, 4321, 900)
  expect is_stored_anywhere(tab, "4321")

  tab.set_storage_full(each(false, true))
  tab.click("Erase my logbook")
  tab.click("Erase")
  expect not is_stored_anywhere(tab, "4321") and tab.is_visible("Lift 1")

  tab.set_storage_full(false)
  start_lift(tab, 0, 1000, 900)
  tab.reload()
  expect not is_stored_anywhere(tab, "4321") and tab.is_visible("Lift 2")
}

test "a stop is numbered and counted, but makes no call and isn't charted" {
  attempt = lopsided_attempt(-60, 1600, 1201)
  tab = open_page(after: [
    :lift(attempt),
    :stop(opening_job(200)),
    :stop(opening_job(210)),
    :lift(attempt),
  ])
  expect tab.texts(css(".totals dd")) == ["2 of 2", "3 of 4"]
  expect tab.texts(css(".column small")) == ["1", "4"]
}
