// How figures are written, wherever they're shown.
import ./rules/load { Load }
import ./rules/weight_unit { WeightUnit }

pub fn kilograms(kg: Int) -> Text { "{kg.with_commas()} kg" }

// A part's weight or a load's total, where the trainee chooses the unit.
pub fn weight(kg: Size, unit: WeightUnit) -> Text { "{unit.figure(kg)} {unit.symbol}" }

pub fn meters(centimeters: F64) -> Text { "{(centimeters.abs().round() / 100.0).to_fixed(2)} m" }

pub fn degrees(angle: F64) -> Text { "{angle.abs().round_to(1).to_fixed(1)}°" }

pub fn miss(kg: Int) -> Text {
  if kg == 0 { return "Exact" }
  "{kilograms(kg.abs())} {if kg < 0 { "under" } else { "over" }}"
}

// A place along the skid, such as "0.72 m left of the middle".
pub fn place(x: F64) -> Text {
  if x.round() == 0.0 { return "at the middle" }
  "{meters(x)} {if x < 0.0 { "left" } else { "right" }} of the middle"
}

// What the picture of a load shows, for someone who can't see it.
pub fn describe(load: Load, unit: WeightUnit) -> Text {
  load.parts
    .map(part => "{part.kind.label}, {weight(part.kg, unit)}, {place(F64(part.x))}.")
    .join(" ")
}

expect place(-72.0) == "0.72 m left of the middle"
expect place(130.4) == "1.30 m right of the middle"
expect place(-0.3) == "at the middle"
