// The units that a load's weights can be shown in. Every sum is still done in kilograms.
import json { Json }

pub table WeightUnit | symbol: Str {
  kilograms          | "kg"
  tonnes             | "t"
}

pub WeightUnit is Json

// The number that stands before the unit's symbol.
pub fn WeightUnit.figure(self, kg: Size) -> Text {
  match self {
    :kilograms => kg.with_commas()
    :tonnes => in_tonnes(kg)
  }
}

// This has one decimal place where that's exact. It never rounds, or the labels of a load wouldn't
// add up to its total.
fn in_tonnes(kg: Size) -> Text {
  (whole, rest) = (kg / 1000, kg % 1000)
  if rest % 100 == 0 { return "{whole}.{rest / 100}" }
  if rest % 10 == 0 { return "{whole}.{(rest / 10).zero_pad(2)}" }
  "{whole}.{rest.zero_pad(3)}"
}
