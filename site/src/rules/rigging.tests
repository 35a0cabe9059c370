import ./load { Part }
import ./samples { even_load, lopsided_load }

test "an even load hangs level, and each sling pulls more than half of it" {
  // Each sling is the long side of a 3-4-5 triangle, so it pulls 5/3 of its 600 kg.
  rig = Rig { load: even_load(), hook_x: 0, rise: 180 }
  expect rig.tilt() == 0.0
  expect (rig.pull(:left), rig.pull(:right)) == (1000, 1000)
}

test "with the hook over the balance point, the nearer sling carries more" {
  // The shares are 1,250 and 750 kg, and the slings are 300 and 384.2 cm long.
  rig = Rig { load: lopsided_load(), hook_x: -60, rise: 240 }
  expect rig.tilt() == 0.0
  expect (rig.pull(:left), rig.pull(:right)) == (1563, 1201)
}

test "with the hook at the middle, the heavy end drops" {
  // The balance point is 60 cm across and 360 cm down, so the slings end up 45° ± 9.46° from plumb.
  rig = Rig { load: lopsided_load(), hook_x: 0, rise: 240 }
  expect rig.tilt().is_near(9.46, 0.01)
  expect rig.settled(Side.left.eye()).y < rig.settled(Side.right.eye()).y
  expect (rig.pull(:left), rig.pull(:right)) == (1627, 1162)
}

test "a settled load has nothing left to turn it" (rig: Rig) {
  turning = rig.load.parts.sum(part => {
    F64(part.kg) * rig.settled(Point { x: F64(part.x), y: F64(part.kind.center) }).x
  })

  expect turning.abs() < 1e-6
}

test "the two pulls hold up exactly the weight, and cancel sideways" (rig: Rig) {
  var force = Point {}
  for side in Side.all {
    eye = rig.settled(side.eye())
    expect rig.exact_pull(side) > 0.0
    force = force - eye * (rig.exact_pull(side) / eye.length())
  }

  expect force.x.abs() < 1e-6 and (force.y - F64(rig.load.total())).abs() < 1e-6
}

test "on a level load, shallower slings pull harder" (rise: Rise) {
  if rise == most_rise { return }
  shallow = Rig { load: lopsided_load(), hook_x: -60, rise }
  steep = Rig { ..shallow, rise: most_rise }
  for side in Side.all { expect shallow.exact_pull(side) > steep.exact_pull(side) }
}

// The pulls in the last two tests are from solving the triangle of forces separately.
test "the heaviest load has the right pulls, with its weight at one end and the hook anywhere" {
  (hook_x, rise, left, right) = each(
    (-160, 100, 17_103, 65_077),
    (-160, 300, 12_501, 54_199),
    (0, 100, 32_173, 78_135),
    (160, 100, 30_323, 65_927),
    (160, 300, 10_365, 55_352),
  )
  load = Load { parts: List.filled(12, Part { kind: :full_tank, x: 200, kg: 5000 }) }
  rig = Rig { load, hook_x, rise }
  expect (rig.pull(:left), rig.pull(:right)) == (left, right)
}

test "on the lightest load, a sling that's taut can show no pull" {
  load = Load { parts: [Part { kind: :full_tank, x: 200, kg: 1 }] }
  rig = Rig { load, hook_x: -160, rise: 300 }
  expect rig.exact_pull(:left).is_near(0.208, 0.001)
  expect (rig.pull(:left), rig.pull(:right)) == (0, 1)
}

test "a sling is shallow if it settles at under 30°, in whole degrees" {
  // These slings are at 29.4° and 29.5°.
  (low, high) = (
    Rig { load: even_load(), hook_x: 0, rise: 135 },
    Rig { load: even_load(), hook_x: 0, rise: 136 },
  )
  for side in Side.all {
    expect low.sling_angle(side) == 29 and low.is_shallow(side)
    expect high.sling_angle(side) == 30 and not high.is_shallow(side)
  }

  // Both of these are at 36.9° on the deck, and the load then tilts 11.3°.
  tilted = Rig { load: lopsided_load(), hook_x: 0, rise: 180 }
  expect Side.all.map(side => tilted.sling_angle(side)) == [48, 26]
}
