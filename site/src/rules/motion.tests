type Percent = Int where 0 <= it <= 100

test "a rig starts flat on the deck" (rig: Rig) {
  for corner in corners() {
    expect (pose(rig, 0.0).place(corner) - corner).length() < 1e-9
  }
}

test "no corner ever goes through the deck" (rig: Rig, percent: Percent) {
  for corner in corners() {
    expect pose(rig, F64(percent) / 100.0).place(corner).y > -1e-9
  }
}

test "the swing runs smoothly into its rest, with the balance point under the hook" (rig: Rig) {
  rest = pose(rig, 1.0)
  expect pose(rig, 0.99).turn.degrees().is_near(rest.turn.degrees(), 0.01)
  expect rest.place(rig.load.balance_point()).x.is_near(rest.hook.x, 1e-9)
}

test "the camera keeps the whole of a hanging rig in view" (rig: Rig) {
  lens = camera(rig, 1.0, 620.0, 590.0)
  for point in corners() + [rig.hook()] {
    placed = pose(rig, 1.0).place(point)
    expect (placed.x * lens.zoom + lens.shift).abs() < 310.0 and placed.y * lens.zoom < 590.0
  }
}
