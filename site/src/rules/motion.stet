// Where a rig is in the world as it's hoisted, with the deck at y = 0. The swing on the way is only
// for show, but it ends at exactly the turn that the rigging rules give.
import math { pi }
import ./geometry { Point, Turn }
import ./load { eye_height, half_span }
import ./rigging { Rig, Side }

const clearance = 42.0

// The rig has turned about its hook, which is at `pivot` on the load and at `hook` in the world.
pub data Pose { turn: Turn, pivot: Point, hook: Point }

pub fn Pose.place(self, point: Point) -> Point { @hook + @turn.apply(point - @pivot) }

pub fn Pose.sling_angle(self, side: Side) -> Int { (-@turn.apply(side.eye() - @pivot)).slope() }

fn corners() -> List<Point> {
  (x, y) = (F64(half_span + 10), F64(eye_height))
  [Point { x: -x }, Point { x }, Point { x: -x, y }, Point { x, y }]
}

// `progress` goes from 0, on the deck, to 1, hanging at rest.
pub fn pose(rig: Rig, progress: F64) -> Pose {
  claim if progress >= 1.0 { identical(result.turn, rig.settled_turn()) }
  claim identical(result.pivot, rig.hook())
  claim result.hook.x == F64(rig.hook_x)

  // This bound only keeps the rounding in `place` small.
  claim if progress >= 1.0 { result.hook.y.abs() <= 3000.0 }

  turn = if progress >= 1.0 {
    rig.settled_turn()
  } else {
    Turn.by_degrees(rig.tilt() * swing(progress))
  }

  // The light end rises first, and the heavy end stays on the deck until it's lifted clear.
  lowest = lowest_corner(turn, rig.hook())
  gap = clearance * ease((progress - 0.25) / 0.45)
  Pose { turn, pivot: rig.hook(), hook: Point { x: rig.hook().x, y: gap - lowest } }
}

// The height of the lowest corner, measured from the hook.
fn lowest_corner(turn: Turn, hook: Point) -> F64 {
  spec is_turn_in_range = turn.cosine.abs() <= 1.1 and turn.sine.abs() <= 1.1
  spec is_hook_in_range = hook.x.abs() <= 500.0 and hook.y.abs() <= 500.0
  claim if is_turn_in_range and is_hook_in_range { result.abs() <= 2000.0 }

  corners().map(corner => turn.apply(corner - hook).y).min() else 0.0
}

// The picture puts the load where `pose` and `place` say, so the next three rules are about those
// two.
pub proof fn rests_with_balance_point_under_hook(rig: Rig, progress: F64) {
  require progress >= 1.0

  spec rest = pose(rig, progress)
  claim (rest.place(rig.load.balance_point()).x - rest.hook.x).abs() <= 1e-10
  claim rest.place(rig.load.balance_point()).y < rest.hook.y
}

// A load that tipped the wrong way would teach a trainee to move the hook the wrong way.
pub proof fn rests_with_heavy_end_low(rig: Rig, progress: F64) {
  require progress >= 1.0

  spec rest = pose(rig, progress)
  spec offset = rig.load.balance_point().x - F64(rig.hook_x)
  claim if offset <= -0.01 {
    rest.place(Side.left.eye()).y < rest.place(Side.right.eye()).y
  }

  claim if offset >= 0.01 {
    rest.place(Side.left.eye()).y > rest.place(Side.right.eye()).y
  }
}

// Every point of the load is placed where the rigging rules settle it, so the slings are drawn at
// the angles for which their pulls were proved.
pub proof fn rests_as_rigged(rig: Rig, progress: F64, point: Point) {
  require progress >= 1.0

  spec rest = pose(rig, progress)
  claim identical(rest.place(point), rest.hook + rig.settled(point))
}

// The angle on a sling's tag is the very one that's judged.
pub proof fn rests_at_judged_angle(rig: Rig, progress: F64, side: Side) {
  require progress >= 1.0

  claim pose(rig, progress).sling_angle(side) == rig.sling_angle(side)
}

// How much of its final tilt the load has. It starts slowly, overshoots, and dies away to 1.
fn swing(progress: F64) -> F64 {
  time = progress * progress.sqrt()
  1.0 - (1.0 - time).powi(4) * (3.0 * pi * time).cos()
}

// Goes from 0 to 1 with a gentle start and stop.
fn ease(progress: F64) -> F64 {
  claim if progress >= 1.0 { result == 1.0 }

  t = progress.clamp(0.0, 1.0)
  t * t * (3.0 - 2.0 * t)
}

// A point of the world is shown at x * zoom + shift, and y * zoom.
pub data Camera { zoom: F64, shift: F64 }

// Pans and pulls back as the load rises, so that it ends up inside a view of this size.
pub fn camera(rig: Rig, progress: F64, width: F64, height: F64) -> Camera {
  (room_for_tags, room_for_hook_block) = (60.0, 85.0)
  settled = pose(rig, 1.0)
  points = corners().map(corner => settled.place(corner))
  left = (points.map(point => point.x).min() else 0.0) - room_for_tags
  right = (points.map(point => point.x).max() else 0.0) + room_for_tags
  top = max(settled.hook.y, points.map(point => point.y).max() else 0.0) + room_for_hook_block
  zoom = min(1.0, min(width / (right - left), height / top))
  amount = ease(progress / 0.3)
  Camera { zoom: 1.0 + (zoom - 1.0) * amount, shift: -(left + right) / 2.0 * zoom * amount }
}
