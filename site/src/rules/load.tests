import ./samples { gearbox_load, lopsided_load }

test "the total counts every part, with the frame" {
  expect lopsided_load().total() == 2000
  expect gearbox_load().total() == 2500
}

test "the balance point is nearer the heavy end" {
  expect lopsided_load().balance_point() == Point { x: -60.0, y: 70.0 }
}

test "a small heavy part can move the balance point across the middle" {
  expect gearbox_load().balance_point().x == 21.0
  expect gearbox_load().balance_of_bulky_parts() == -45.0
}

test "the parts' turning effects cancel about the balance point" (load: Load) {
  balance = load.balance_point()
  sideways = load.parts.sum(part => F64(part.kg) * (F64(part.x) - balance.x))
  upward = load.parts.sum(part => F64(part.kg) * (F64(part.kind.center) - balance.y))
  expect sideways.abs() < 1e-6 and upward.abs() < 1e-6
}
