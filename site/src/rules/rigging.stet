// How a load hangs from a hook by two slings. The slings reach the hook wherever it is,
// and don't stretch, so the hook, slings and skid swing as one rigid piece.
import json { Json }
import ./geometry { Point, Turn }
import ./load { Load, eye_height, half_span }

part proofs/rigging

pub table Side | label: Str | eye_x: Int {
  left         | "Left"     | -half_span
  right        | "Right"    | half_span
}

pub const hook_reach = 160
pub const least_rise = 100
pub const most_rise = 300

pub const level_degrees = 3.0

// A crew would re-rig a sling that's fewer degrees than this from the horizontal.
pub const least_angle = 30

pub type HookPosition = Int where -hook_reach <= it <= hook_reach

// How far the hook is above the pad eyes. The less it is, the shallower the slings are.
pub type Rise = Int where least_rise <= it <= most_rise

pub data Rig { load: Load, hook_x: HookPosition, rise: Rise }
pub Rig is Json

pub fn Side.other(self) -> Side {
  if self == :left { Side.right } else { Side.left }
}

pub fn Side.eye(self) -> Point { Point { x: F64(@eye_x), y: F64(eye_height) } }

pub fn Rig.hook(self) -> Point { Point { x: F64(@hook_x), y: F64(eye_height + @rise) } }

// How the load has turned about the hook once it's at rest.
pub fn Rig.settled_turn(self) -> Turn { Turn.to_plumb(@load.balance_point() - @hook()) }

// Where a point of the load comes to rest, measured from the hook. The picture doesn't call this,
// but motion.stet proves that what it does call agrees, and that the load hangs as it should.
pub fn Rig.settled(self, point: Point) -> Point { @settled_turn().apply(point - @hook()) }

// The tilt in degrees, which is positive when the left end hangs low.
pub fn Rig.tilt(self) -> F64 { @settled_turn().degrees() }

// The tilt is rounded as it's shown, so that the verdict agrees with the figure.
pub fn is_level(tilt: F64) -> Bool { tilt.abs().round_to(1) <= level_degrees }

// A settled sling's angle from the horizontal, in whole degrees as the picture shows it.
pub fn Rig.sling_angle(self, side: Side) -> Int { (-@settled(side.eye())).slope() }

pub fn Rig.is_shallow(self, side: Side) -> Bool { @sling_angle(side) < least_angle }

pub fn Rig.has_shallow_sling(self) -> Bool { @is_shallow(:left) or @is_shallow(:right) }

// Where the plumb line from the hook crosses the line between the pad eyes. The balance point is
// below the eyes, so this is always between them, and neither sling ever goes slack.
pub fn Rig.plumb_crossing(self) -> Point {
  claim result.x.abs() <= 202.0 and (result.y - F64(eye_height)).abs() <= 1e-12

  to_balance = @load.balance_point() - @hook()
  @hook() + to_balance * (F64(@rise) / -to_balance.y)
}

// The hook's height above the line between the pad eyes, along the plumb line.
pub fn Rig.plumb_height(self) -> F64 {
  claim 99.0 <= result <= 500.0

  (@hook() - @plumb_crossing()).length()
}

pub fn Rig.sling_length(self, side: Side) -> F64 {
  claim 125.0 <= result <= 501.0

  (@hook() - side.eye()).length()
}

// How far the plumb line is from the other sling's pad eye.
pub fn Rig.lever(self, side: Side) -> F64 {
  match side {
    :left => F64(half_span) - @plumb_crossing().x
    :right => F64(half_span) + @plumb_crossing().x
  }
}

// The part of the weight that a sling would carry if it hung straight down.
pub fn Rig.share(self, side: Side) -> F64 { F64(@load.total()) * @lever(side) / F64(2 * half_span) }

// How many times its share a sling pulls, because of its slant.
pub fn Rig.slant_factor(self, side: Side) -> F64 { @sling_length(side) / @plumb_height() }

fn Rig.exact_pull(self, side: Side) -> F64 {
  // Neither sling ever goes slack, or pushes.
  claim F64(@load.total()) / 60.0 <= result <= F64(@load.total()) * 5.0

  @share(side) * @slant_factor(side)
}

// The pull in a sling, to the nearest kilogram, as a load cell would show it.
pub fn Rig.pull(self, side: Side) -> Int {
  claim (F64(result) - @exact_pull(side)).abs() <= 0.500001
  claim 0 <= result <= 300_000
  claim never panics

  // Only a load of a few kilograms can have a pull that rounds to nothing.
  claim if @load.total() >= 50 { result > 0 }

  nearest_kilogram(@exact_pull(side))
}

fn nearest_kilogram(pull: F64) -> Int {
  proved require 0.0 < pull <= 300_000.0

  claim (F64(result) - pull).abs() <= 0.500001
  claim 0 <= result <= 300_000
  claim if pull >= 0.6 { result > 0 }

  pull.round().to_int() else panic("a sling's pull is always finite")
}

pub fn Rig.total_pull(self) -> Int { @pull(:left) + @pull(:right) }

// What a sling does to the settled load: it draws its pad eye straight toward the hook. The length
// is measured afresh here, so that a slip in `sling_length` can't cancel itself out.
spec fn Rig.force(self, side: Side) -> Point {
  @settled(side.eye()) * (-@exact_pull(side) / (@hook() - side.eye()).length())
}

// The pulls cancel sideways and hold up the weight, both to within a gram. This is what a pull
// means, and owes nothing to the shares and slant factors by which it's worked out.
pub proof fn pulls_hold_up_the_weight(rig: Rig) {
  claim (rig.force(:left).x + rig.force(:right).x).abs() <= 0.001
  claim (rig.force(:left).y + rig.force(:right).y - F64(rig.load.total())).abs() <= 0.001

  crossing_hangs_plumb(rig)
  levers_meet_at_crossing(rig)
  forces_add_up(
    F64(rig.load.total()),
    rig.settled(rig.plumb_crossing()),
    rig.plumb_height(),
    rig.leg(:left),
    rig.leg(:right),
  )
}
