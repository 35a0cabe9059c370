// Loads with round numbers, for tests whose answers are worked out by hand.
import ./load { Load, Part }

// It weighs 2,000 kg, and balances 60 cm left of the middle and 70 cm up.
pub fn lopsided_load() -> Load {
  Load {
    parts: [
      Part { kind: :frame, x: 0, kg: 800 },
      Part { kind: :motor, x: -150, kg: 1000 },
      Part { kind: :empty_tank, x: 150, kg: 200 },
    ],
  }
}

// It weighs 2,500 kg, and balances 21 cm right of the middle. The gearbox moves that point from
// 45 cm left of the middle.
pub fn gearbox_load() -> Load {
  Load {
    parts: [
      Part { kind: :frame, x: 0, kg: 600 },
      Part { kind: :full_tank, x: -90, kg: 750 },
      Part { kind: :cabinet, x: 0, kg: 150 },
      Part { kind: :gearbox, x: 120, kg: 1000 },
    ],
  }
}
