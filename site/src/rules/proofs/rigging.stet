// The steps that show that the pulls hold up the weight. The prover follows rounding best through a
// short formula on plain numbers, so each step is a lemma of its own.
part of rigging

// One sling of a settled load, with its pad eye measured from the hook.
spec data Leg { eye: Point, lever: F64, length: F64 }

spec fn Rig.leg(self, side: Side) -> Leg {
  Leg { eye: @settled(side.eye()), lever: @lever(side), length: @sling_length(side) }
}

spec fn Leg.is_in_range(self) -> Bool {
  @eye.x.abs() <= 1000.0
    and @eye.y.abs() <= 1000.0
    and 0.0 <= @lever <= 480.0
    and 125.0 <= @length <= 501.0
}

spec fn Leg.force(self, weight: F64, height: F64) -> Point {
  @eye * (-(weight * @lever / 480.0 * (@length / height)) / @length)
}

// The average of the pad eyes, each weighted by its lever.
spec fn average_eye(left: Leg, right: Leg) -> Point {
  (left.eye * left.lever + right.eye * right.lever) / 480.0
}

// Once the load has settled, the crossing is straight below the hook, by the plumb height.
proof fn crossing_hangs_plumb(rig: Rig) {
  claim rig.settled(rig.plumb_crossing()).x.abs() <= 1e-8
  claim (rig.settled(rig.plumb_crossing()).y + rig.plumb_height()).abs() <= 2e-7

  spec to_balance = rig.load.balance_point() - rig.hook()
  plumb_drop(to_balance, rig.hook(), rig.plumb_crossing(), F64(rig.rise) / -to_balance.y)
}

proof fn plumb_drop(to_balance: Point, hook: Point, crossing: Point, scale: F64) {
  require to_balance.x.abs() <= 400.0, -500.0 <= to_balance.y <= -180.0, 0.2 <= scale <= 1.7
  require hook.x.abs() <= 500.0, hook.y.abs() <= 500.0
  require identical(crossing, hook + to_balance * scale)

  spec settled = Turn.to_plumb(to_balance).apply(crossing - hook)
  claim settled.x.abs() <= 1e-8
  claim (settled.y + (hook - crossing).length()).abs() <= 2e-7

  prove (settled.y + to_balance.length() * scale).abs() <= 1e-9
}

// This is the law of the lever.
proof fn levers_meet_at_crossing(rig: Rig) {
  spec average = average_eye(rig.leg(:left), rig.leg(:right))
  claim (average.x - rig.settled(rig.plumb_crossing()).x).abs() <= 1e-9
  claim (average.y - rig.settled(rig.plumb_crossing()).y).abs() <= 1e-9

  turn_keeps_average(rig.settled_turn(), rig.hook(), rig.plumb_crossing())
}

proof fn turn_keeps_average(turn: Turn, hook: Point, crossing: Point) {
  require turn.cosine.abs() <= 1.1, turn.sine.abs() <= 1.1
  require hook.x.abs() <= 500.0, hook.y.abs() <= 500.0
  require crossing.x.abs() <= 240.0, (crossing.y - 190.0).abs() <= 1e-12

  spec left = turn.apply(Side.left.eye() - hook) * (240.0 - crossing.x)
  spec right = turn.apply(Side.right.eye() - hook) * (240.0 + crossing.x)
  claim ((left + right) / 480.0 - turn.apply(crossing - hook)).x.abs() <= 1e-9
  claim ((left + right) / 480.0 - turn.apply(crossing - hook)).y.abs() <= 1e-9
}

// Each sling's length cancels out of its force. That leaves the weight, along the line from the
// average eye to the hook.
proof fn forces_add_up(weight: F64, crossing: Point, height: F64, left: Leg, right: Leg) {
  spec average = average_eye(left, right)

  require 1.0 <= weight <= 60_000.0, 99.0 <= height <= 500.0
  require left.is_in_range(), right.is_in_range()
  require crossing.x.abs() <= 1e-8, (crossing.y + height).abs() <= 2e-7
  require (average.x - crossing.x).abs() <= 1e-9, (average.y - crossing.y).abs() <= 1e-9

  spec together = left.force(weight, height) + right.force(weight, height)
  claim together.x.abs() <= 0.001
  claim (together.y - weight).abs() <= 0.001

  prove crossing.y.abs() <= 501.0
  prove average.x.abs() <= 3e-7 and (average.y + height).abs() <= 3e-7
  prove (weight * average.x / height).abs() <= 0.0005
  prove (weight * (average.y + height) / height).abs() <= 0.0005
  prove (together.x + weight * average.x / height).abs() <= 0.0001
  prove (together.y - weight + weight * (average.y + height) / height).abs() <= 0.0001
}
