// The lesson that a trainee has been set, and as much of their answer as they've given.
import json { Json }
import ./rigging { HookPosition, Side }
import ./scoring { Estimate }
import ./syllabus { Lesson }

pub data Plan {
  lesson: Lesson,
  hook_x: HookPosition? = none,
  left_estimate: Estimate? = none,
  right_estimate: Estimate? = none,
}

pub Plan is Json

pub fn Plan.estimate(self, side: Side) -> Estimate? {
  if side == :left { @left_estimate } else { @right_estimate }
}

pub fn Plan.is_blank(self) -> Bool { self == Plan { lesson: @lesson } }
