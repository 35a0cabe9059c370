// These tests measure the picture in a real browser, so they see a part that's misplaced by any
// view or style sheet.
import random
import test_tabs { BoundingBox, BrowserTab, css }
import ../rules/drill { Drill }
import ../rules/habits { Habit }
import ../rules/load { Kind, Position }
import ../rules/rigging { Rig }
import ../rules/yard
import ../steps { center, center_of, kilograms_in, lift, open_page, start_lift }
import ../rules/samples { ordinary_attempt, ordinary_drill }

with test_tabs

// Where a drawing's pad eyes are on the screen. They're 480 cm apart and 190 cm up, which gives its
// scale and its turn.
data PadEyes { left: Point, right: Point }

fn pad_eyes(tab: BrowserTab, drawing: Str) -> PadEyes {
  PadEyes {
    left: center_of(tab, "{drawing} .left .eye"),
    right: center_of(tab, "{drawing} .right .eye"),
  }
}

// The point of the skid, in centimeters, that's drawn in the middle of a box.
fn PadEyes.measure(self, box: BoundingBox) -> Point {
  (span, offset) = (@right - @left, center(box) - (@left + @right) * 0.5)
  scale = 480.0 / (span.x * span.x + span.y * span.y)
  Point {
    x: (offset.x * span.x + offset.y * span.y) * scale,
    y: 190.0 + (offset.x * span.y - offset.y * span.x) * scale,
  }
}

// How far right of the skid's middle each match is drawn, to the nearest centimeter.
fn places(tab: BrowserTab, drawing: Str, selector: Str) -> List<Int> {
  eyes = pad_eyes(tab, drawing)
  boxes = tab.bounding_boxes(css("{drawing} {selector}"))
  boxes.map(box => eyes.measure(box).x.round().to_int_clamped())
}

test "every kind of part is drawn where it stands, on the deck and in the review list" {
  set_time_limit(120s)
  direction = each(1, -1)
  parts = Kind.all.map(kind => Part { kind, x: direction * 20 * Int(kind), kg: 1000 + Int(kind) })
  miss = ordinary_attempt(Rig { load: Load { parts }, hook_x: 0, rise: 240 }, 100, 100)
  tab = open_page(drill: miss.setup.drill(), after: [:lift(miss)])
  for part in parts[1..] {
    drawing = ".equipment.{part.kind.name}"
    expect places(tab, "#skid", drawing) == [part.x]
    expect places(tab, ".thumbnail", drawing) == [part.x]

    // A part's weight is as high as it looks.
    middle = pad_eyes(tab, "#skid").measure(tab.bounding_box(css("#skid {drawing}")))
    expect middle.y.is_near(F64(part.kind.center), 5.0)

    labels = ".part:has({drawing}) text"
    expect tab.texts(css(labels)) == [part.kind.label, "1,00{Int(part.kind)} kg"]
    expect places(tab, "#skid", labels) == [part.x, part.x]
  }
}

// Lifts a load, and weighs it from its picture alone.
fn expect_true_picture(rig: Rig) {
  tab = open_page(drill: ordinary_drill(rig.load, rig.rise))
  lift(tab, rig.hook_x, 100, 100)

  weights = tab.texts(css("#skid .weight")).map(kilograms_in)
  expect weights == rig.load.parts.map(part => part.kg)
  expect tab.texts(css("#skid .name")) == rig.load.parts.map(part => Text(part.kind.label))
  expect tab.texts(css(".gross dd")).map(kilograms_in) == [weights.sum()]

  xs = places(tab, "#skid", ".plate")
  expect xs == rig.load.parts.map(part => part.x)

  // No label gives a part's height, so that has to come from its kind.
  var balance = Point {}
  for i, part in rig.load.parts {
    share = F64(weights[i]) / F64(weights.sum())
    balance = balance + Point { x: F64(xs[i]), y: F64(part.kind.center) } * share
  }

  eyes = pad_eyes(tab, "#skid")
  (mark, hook) = (tab.bounding_box(css(".balance .halo")), tab.bounding_box(css(".hook .link")))
  expect (eyes.measure(mark) - balance).length() < 0.5
  expect (eyes.measure(hook) - Point { x: F64(rig.hook_x), y: F64(190 + rig.rise) }).length() < 0.5
  expect center(mark).x.is_near(center(hook).x, 0.5) and center(mark).y > center(hook).y

  tab.click("t")
  expect tab.texts(css("#skid .weight, .gross dd")).map(tonnes_as_kilograms)
    == weights + [weights.sum()]
}

type Tonnes = Decimal(3)

fn tonnes_as_kilograms(label: Str) -> Int {
  (Tonnes.read(label.replace(" t", "")) else panic("that isn't a weight in tonnes")).units
}

// A generated Rig would open the browser 200 times, so the next two tests use a few seeds.
test "the loads that the page builds are drawn with their totals, and hang under the hook" {
  set_time_limit(120s)
  var rng = random.new(each(0..3))
  built =
    yard.build(each(Habit.visual_middle, Habit.small_parts, Habit.shallow_slings), 50, edit rng)
  expect_true_picture(built.rig(rng.between(-160, 160)))
}

test "loads of 1 to 12 random parts are drawn with their totals, and hang under the hook" {
  set_time_limit(120s)
  size = each(1, 2, 5, 9, 12)
  var rng = random.new(size)
  parts = List.filled_by(size, _ => Part {
    kind: Kind.all[rng.below(Kind.all.size)],
    x: rng.between(-200, 200),
    kg: rng.between(1, 5000),
  })

  (hook_x, rise) = (rng.between(-160, 160), rng.between(100, 300))
  expect_true_picture(Rig { load: Load { parts }, hook_x, rise })
}

// Each weight is within its plate, and no label touches another, a sling's tag or the balance mark.
fn expect_clear_labels(tab: BrowserTab) {
  for unit in ["kg", "t"] {
    tab.click(unit)
    for pixels in [340, 390, 520, 1280] {
      tab.resize(pixels, 800)
      plates = tab.bounding_boxes(css("#skid .plate"))
      expect plates.size == tab.count(css(".part"))
      for i, weight in tab.bounding_boxes(css("#skid .weight")) {
        expect plates[i].x <= weight.x and weight.x + weight.width <= plates[i].x + plates[i].width
        expect plates.count(plate => plate.overlaps(plates[i])) == 1
      }

      labels = tab.bounding_boxes(css("#skid text"))
      drawn = tab.bounding_boxes(css("#skid text, .tag, .balance"))
      expect labels.size == 2 * plates.size
      expect labels.all(label => drawn.count(other => other.overlaps(label)) == 1)
    }
  }
}

// The lift is a level one, since the boxes around tilted labels overlap where the labels don't.
fn expect_clear_labels_on_deck_and_aloft(drill: Drill) {
  tab = open_page(drill: drill)
  expect_clear_labels(tab)
  lift(tab, drill.load().balance_point().x.round().to_int_clamped(), 100, 100)
  expect_clear_labels(tab)
}

test "in either unit, the labels of the loads that the page builds are clear" {
  set_time_limit(120s)
  var rng = random.new(each(0..2))
  expect_clear_labels_on_deck_and_aloft(
    :ordinary(yard.build(Habit.all[each(0..Habit.all.size)], 100, edit rng))
  )
}

test "so are the longest labels, on parts that stand as close as the page ever puts them" {
  set_time_limit(120s)
  kg = each(650, 1450, 4999)
  parts: List<Part> = [
    Part { kind: :frame, x: 0, kg },
    Part { kind: :full_tank, x: -130, kg },
    Part { kind: :cabinet, x: -45, kg },
    Part { kind: :pump, x: 40, kg },
    Part { kind: :valve_block, x: 125, kg },
  ]
  expect_clear_labels_on_deck_and_aloft(ordinary_drill(Load { parts }, 100))
}

// The small part stands `x` from the middle, and the load balances within 20 cm of the middle.
fn drill_around(kind: Kind, x: Position) -> Drill {
  parts: List<Part> = [
    Part { kind: :frame, x: 0, kg: 650 },
    Part { kind: :full_tank, x: -140, kg: 900 },
    Part { kind, x, kg: 650 },
    Part { kind: :pump, x: 135, kg: 750 },
  ]
  ordinary_drill(Load { parts }, 130)
}

test "the balance mark doesn't hide the name of a small part that it falls on or beside" {
  set_time_limit(120s)
  (kind, x) = each((Kind.ballast, -10), (Kind.gearbox, -45), (Kind.valve_block, 50))
  expect_clear_labels_on_deck_and_aloft(drill_around(kind, x))
}

test "a name only moves once the mark is shown, so it doesn't give the balance point away" {
  name = css(".part:has(.ballast) .name")
  tab = open_page(drill: drill_around(:ballast, -10))
  expect tab.attribute(name, "y") == "-40"
  start_lift(tab, 0, 100, 100)
  expect tab.attribute(name, "y") != "-40"
}
