// A drill is the question that a trainee is set: a load, and how high the hook is above it.
import json { Json }
import ./load { Load, Part }
import ./rigging { Rise }

pub data Drill { load: Load, rise: Rise }
pub Drill is Json

// Everyone starts with this one, whose numbers are round enough to work out in the head.
pub fn opening_drill() -> Drill {
  parts: List<Part> = [
    Part { kind: :frame, x: 0, kg: 500 },
    Part { kind: :motor, x: -160, kg: 1100 },
    Part { kind: :pipes, x: -20, kg: 150 },
    Part { kind: :empty_tank, x: 140, kg: 250 },
  ]
  Drill { load: Load { parts }, rise: 240 }
}
