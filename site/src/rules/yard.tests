import ./habits { signs }
import ./rigging { HookPosition, Side, hook_reach }
import ./samples { attempt_by }
import ./scoring { largest_estimate, least_estimate }

fn built(habit: Habit, lean: Percent, seed: Int) -> OrdinaryLoad {
  var rng = random.new(seed)
  build(habit, lean, edit rng)
}

test "parts and labels fit inside the frame, and don't overlap" (
  habit: Habit,
  lean: Percent,
  seed: Int,
) {
  parts = built(habit, lean, seed).load.parts
  expect parts[0].kind == :frame and parts.size >= 4
  var edge = -half_span + 7
  for part in parts[1..] {
    reach = max(part.kind.width, label_width) / 2
    expect part.x - reach >= edge
    edge = part.x + reach
  }

  expect edge <= half_span - 7
}

test "a load catches the habit that it was built for" (habit: Habit, lean: Percent, seed: Int) {
  drill = built(habit, lean, seed)
  attempt = attempt_by(habit, drill.load, drill.rise)
  expect attempt.verdict() != :well_judged
  expect signs(attempt) == [habit]
}

test "every load can be hung level and judged well" (habit: Habit, lean: Percent, seed: Int) {
  drill = built(habit, lean, seed)
  expect drill.load.balance_point().x.abs() < F64(hook_reach)
  expect attempt_by(none, drill.load, drill.rise).verdict() == :well_judged
}

test "a stronger habit gets loads on which it costs more" {
  habit = each(Habit.visual_middle, Habit.small_parts, Habit.shallow_slings)
  var mild = 0.0, strong = 0.0
  for seed in 0..10 {
    mild += cost(habit, built(habit, 0, seed))
    strong += cost(habit, built(habit, 100, seed))
  }

  expect strong > mild * 1.2
}

fn cost(habit: Habit, drill: OrdinaryLoad) -> F64 {
  attempt = attempt_by(habit, drill.load, drill.rise)
  if habit == :shallow_slings {
    attempt.rig().slant_factor(:left) - 1.0
  } else {
    attempt.hook_miss().abs()
  }
}

test "wherever the hook is put, a built load's true pulls can be entered" (
  habit: Habit,
  lean: Percent,
  seed: Int,
  hook_x: HookPosition,
) {
  drill = built(habit, lean, seed)
  rig = drill.rig(hook_x)
  for side in Side.all { expect least_estimate <= rig.pull(side) <= largest_estimate }
}

fn built_job(habit: Habit, lean: Percent, seed: Int) -> Job {
  var rng = random.new(seed)
  build_job(habit, lean, edit rng)
}

test "about a quarter of new jobs can't be rigged, for any habit however strong" {
  set_time_limit(120s)
  habit = each(Habit.visual_middle, Habit.small_parts, Habit.shallow_slings)
  lean = each(0, 100)
  jobs = List.filled_by(200, seed => built_job(habit, lean, seed))
  expect 35 <= jobs.count(job => not job.can_be_rigged()) <= 65
  expect jobs.any(job => job.headroom == 170) and jobs.any(job => job.headroom == 260)
}

test "a job's load is built for its habit" (habit: Habit, lean: Percent, seed: Int) {
  load = built_job(habit, lean, seed).load
  rise = if habit == :shallow_slings { 150 } else { 240 }
  expect signs(attempt_by(habit, load, rise)) == [habit]
}
