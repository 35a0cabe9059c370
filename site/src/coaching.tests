import ./rules/samples { attempt_by, gearbox_load }

test "a tip names the part that was overlooked, and how far it moves the balance point" {
  expect tip(attempt_by(:small_parts, gearbox_load(), 240), :small_parts)
    == "Did you miss the gearbox? It’s small, but its 1,000 kg moves the balance point by 0.66 m."
}

test "there's a tip for every sign of any lift" (attempt: Attempt) {
  for habit in habits.signs(attempt) { expect not tip(attempt, habit).is_empty() }
}
