// A load is a skid and the parts on it. Lengths are in centimeters, with x measured to the right
// from the middle of the skid, and y upward from its underside.
import json { Json }
import ./geometry { Point }

// The skid's frame has a pad eye on each top corner, above everything that it carries.
pub const half_span = 240
pub const eye_height = 190
pub const floor_height = 28

// `center` is how high the part's own balance point is above the skid's underside.
pub table Kind | label: Str    | width: Int | center: Int | is_small_and_heavy: Bool {
  frame        | "Frame"       | 480        | 70          | false
  empty_tank   | "Empty tank"  | 140        | 80          | false
  full_tank    | "Full tank"   | 84         | 90          | false
  motor        | "Motor"       | 104        | 68          | false
  pump         | "Pump"        | 84         | 66          | false
  pipes        | "Pipes"       | 96         | 84          | false
  cabinet      | "Cabinet"     | 80         | 90          | false
  gearbox      | "Gearbox"     | 44         | 48          | true
  valve_block  | "Valve block" | 38         | 46          | true
  ballast      | "Ballast"     | 42         | 42          | true
}

pub type PartWeight = Int where 1 <= it <= 5000
pub type Position = Int where -200 <= it <= 200

pub data Part { kind: Kind, x: Position, kg: PartWeight }
pub Part is Json

// The frame is one of the parts, so nothing has weight without having a label.
pub data Load { parts: List<Part> } where 1 <= parts.size <= 12
pub Load is Json

// What a trainee gets by reading the labels one at a time, and keeping a running sum.
spec fn labels_added_up(parts: [Part]) -> Int {
  claim result == parts.sum(part => part.kg)

  last = parts.last() else return 0
  labels_added_up(parts[..parts.size - 1]) + last.kg
}

pub fn Load.total(self) -> Int {
  claim result == labels_added_up(@parts)
  claim every part in @parts { part.kg <= result }
  claim 1 <= result <= 12 * 5000

  @parts.sum(part => part.kg)
}

// The part's turning effect about the middle of the skid, in kilogram centimeters.
pub fn Part.moment(self) -> Int { @kg * @x }

pub fn Load.moment(self) -> Int {
  claim -200 * @total() <= result <= 200 * @total()

  @parts.sum(part => part.moment())
}

fn Load.height_moment(self) -> Int {
  claim 0 <= result <= 100 * @total()

  @parts.sum(part => part.kg * part.kind.center)
}

pub fn Load.balance_point(self) -> Point {
  // The parts' turning effects cancel about this point, apart from rounding.
  claim (result.x * F64(@total()) - F64(@parts.sum(part => part.kg * part.x))).abs() <= 1e-6
  claim (result.y * F64(@total()) - F64(@parts.sum(part => part.kg * part.kind.center))).abs()
    <= 1e-6

  // It's between the pad eyes and below them, so a hanging load can't roll over.
  claim result.x.abs() <= 201.0 and 0.0 <= result.y <= 101.0
  claim never panics

  total = F64(@total())
  Point { x: F64(@moment()) / total, y: F64(@height_moment()) / total }
}

// Where the load would balance, from side to side, if its small heavy parts weren't there.
pub fn Load.balance_of_bulky_parts(self) -> F64 {
  parts = @parts.filter(part => not part.kind.is_small_and_heavy)
  if parts.is_empty() { 0.0 } else { Load { parts }.balance_point().x }
}
