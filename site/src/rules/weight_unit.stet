// The units that a load's weights can be shown in. Every sum is still done in kilograms.
import json { Json }
import ./load { Load }

pub table WeightUnit | symbol: Str {
  kilograms          | "kg"
  tonnes             | "t"
}

pub WeightUnit is Json

// The number that stands before the unit's symbol.
pub fn WeightUnit.figure(self, kg: Size) -> Text {
  match self {
    :kilograms => kg.with_commas()
    :tonnes => in_tonnes(kg)
  }
}

// The kilograms that a trainee takes a figure in tonnes for, or none if it isn't such a figure.
spec fn read_as_tonnes(figure: [u8]) -> Int? {
  (whole, some(decimals)) = figure.cut('.') else return none
  last_place = match decimals.size {
    1 => 100
    2 => 10
    3 => 1
    else => return none
  }

  1000 * (try whole.parse_digits(10)) + last_place * (try decimals.parse_digits(10))
}

// This has one decimal place where that's exact. It never rounds, or the labels of a load wouldn't
// add up to its total.
fn in_tonnes(kg: Size) -> Text {
  claim read_as_tonnes(result) == some(kg)
  claim result.cut('.').1 is some(decimals) and (decimals.size == 1) == (kg % 100 == 0)

  (whole, rest) = (kg / 1000, kg % 1000)
  if rest % 100 == 0 { return "{whole}.{rest / 100}" }
  if rest % 10 == 0 { return "{whole}.{(rest / 10).zero_pad(2)}" }
  "{whole}.{rest.zero_pad(3)}"
}

// A trainee who adds up the labels in tonnes never gets a different total from the one that's
// shown.
pub proof fn tonnes_add_up(load: Load) {
  claim read_as_tonnes(WeightUnit.tonnes.figure(load.total()))
    == some(load.parts.sum(part => read_as_tonnes(WeightUnit.tonnes.figure(part.kg)) else 0))
}
