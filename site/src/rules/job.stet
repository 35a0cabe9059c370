// A job is a load that has to be rigged with two slings from the locker, within a headroom.
import json { Json }
import ./load { Load, half_span }
import ./rigging { HookPosition, Rig, Rise, is_level }

// The locker has two slings of each of these lengths, so a pair can be of the same one.
pub type SlingLength = Int where it is 260 | 290 | 320 | 350 | 380
pub const locker: List<SlingLength> = [260, 290, 320, 350, 380]

// The most that the hook may be above the pad eyes.
pub type Headroom = Int where 170 <= it <= 260 and it % 10 == 0
pub const headrooms: List<Headroom> = [170, 180, 190, 200, 210, 220, 230, 240, 250, 260]

pub data Pair { left: SlingLength, right: SlingLength }
pub Pair is Json

pub data Job { load: Load, headroom: Headroom }
pub Job is Json

// The hook goes where the slings meet. Its place and its height are each rounded to the nearest
// centimeter, so the height is worked out from the exact place.
pub fn Pair.hook(self) -> (HookPosition, Rise) {
  x = F64(@left * @left - @right * @right) / F64(4 * half_span)
  run = F64(half_span) + x
  rise = (F64(@left * @left) - run * run).sqrt()
  (nearest_centimeter(x), nearest_centimeter(rise))
}

fn nearest_centimeter(length: F64) -> Int {
  length.round().to_int() else panic("any two slings reach each other")
}

pub fn Pair.rig(self, load: Load) -> Rig {
  (hook_x, rise) = @hook()
  Rig { load, hook_x, rise }
}

pub fn Job.has_room_for(self, pair: Pair) -> Bool { pair.hook().1 <= @headroom }

pub fn Job.works_with(self, pair: Pair) -> Bool {
  if not @has_room_for(pair) { return false }
  rig = pair.rig(@load)
  is_level(rig.tilt()) and not rig.has_shallow_sling()
}

// These are in order of the left sling's length, and then the right's.
pub fn Job.working_pairs(self) -> List<Pair> {
  var pairs = List<Pair>()
  for left in locker {
    for right in locker {
      if @works_with(Pair { left, right }) { pairs.push(Pair { left, right }) }
    }
  }

  pairs
}

pub fn Job.can_be_rigged(self) -> Bool { not @working_pairs().is_empty() }
