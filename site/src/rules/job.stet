// A job is a load that has to be rigged with two slings from the locker, within a headroom.
import json { Json }
import ./load { Load, half_span }
import ./rigging { HookPosition, Rig, Rise, Side, is_level }

// The locker has two slings of each of these lengths, so a pair can be of the same one.
pub type SlingLength = Int where it is 260 | 290 | 320 | 350 | 380
pub const locker: List<SlingLength> = [260, 290, 320, 350, 380]

// The most that the hook may be above the pad eyes.
pub type Headroom = Int where 170 <= it <= 260 and it % 10 == 0
pub const headrooms: List<Headroom> = [170, 180, 190, 200, 210, 220, 230, 240, 250, 260]

pub data Pair { left: SlingLength, right: SlingLength }
pub Pair is Json

// These are in order of the left sling's length, and then the right's.
const all_pairs: List<Pair> = locker.flat_map(left => locker.map(right => Pair { left, right }))

pub data Job { load: Load, headroom: Headroom }
pub Job is Json

// The hook goes where the slings meet. Its place and its height are each rounded to the nearest
// centimeter, so the height is worked out from the exact place.
pub fn Pair.hook(self) -> (HookPosition, Rise) {
  claim never panics

  x = F64(@left * @left - @right * @right) / F64(4 * half_span)
  run = F64(half_span) + x
  rise = (F64(@left * @left) - run * run).sqrt()
  prove -81.0 <= x <= 81.0 and 99.9 <= rise <= 295.0 by {
    cases @left
    cases @right
  }

  (across, up) = (nearest_centimeter(x), nearest_centimeter(rise))
  prove -82 <= across <= 82
  prove 100 <= up <= 296
  (across, up)
}

fn nearest_centimeter(length: F64) -> Int {
  proved require length.abs() <= 1000.0

  claim (F64(result) - length).abs() <= 0.500001

  length.round().to_int() else panic("any two slings reach each other")
}

pub fn Pair.rig(self, load: Load) -> Rig {
  (hook_x, rise) = @hook()
  Rig { load, hook_x, rise }
}

pub fn Job.has_room_for(self, pair: Pair) -> Bool { pair.hook().1 <= @headroom }

// The drill's limits, spelled out apart from the code that applies them.
pub spec fn Job.is_met_by(self, pair: Pair) -> Bool {
  rig = Rig { load: @load, hook_x: pair.hook().0, rise: pair.hook().1 }
  rig.rise <= @headroom
    and is_level(rig.tilt())
    and every side: Side { rig.sling_angle(side) >= 30 }
}

fn Job.works_with(self, pair: Pair) -> Bool {
  claim result == @is_met_by(pair)

  if not @has_room_for(pair) { return false }
  rig = pair.rig(@load)
  is_level(rig.tilt()) and not rig.has_shallow_sling()
}

pub fn Job.working_pairs(self) -> List<Pair> {
  claim every pair: Pair { result.has(pair) == @is_met_by(pair) }

  all_pairs.filter(pair => @works_with(pair))
}

pub fn Job.can_be_rigged(self) -> Bool {
  claim result == any pair: Pair { @is_met_by(pair) }

  not @working_pairs().is_empty()
}
