// What the trainee is doing now.
import ./rules/attempt { Attempt }
import ./rules/drill { opening_drill }
import ./rules/rigging { HookPosition, Rig, hook_reach }
import ./rules/scoring { Estimate }

const hoist_ms = 2600.0

pub var drill = opening_drill()

// This is none until the trainee has moved the hook. Until then it waits at the end of its reach,
// since starting it at the middle would teach the very habit that the drill looks for.
pub var hook_x: HookPosition? = none

// This is none until the load is lifted.
pub var attempt: Attempt? = none

// How far the lift has got, from 0 on the deck to 1 at rest.
pub var progress = 0.0

pub live rig = Rig { load: @drill.load, hook_x: @hook_x else hook_reach, rise: @drill.rise }
pub live is_planning = @attempt is none
pub live is_settled = @progress >= 1.0

pub fn place_hook(x: HookPosition?) {
  if @is_planning { @hook_x = x }
}

pub fn lift(left_estimate: Estimate, right_estimate: Estimate) {
  if not @is_planning or @hook_x is none { return }
  @attempt = Attempt { rig: @rig, left_estimate, right_estimate }
  Window.scroll_into_view("stage")
  if Window.matches_media("(prefers-reduced-motion: reduce)") { @progress = 1.0 } else { hoist() }
}

action hoist() {
  restart if running

  start = await Window.next_frame()
  while not @is_settled {
    now = await Window.next_frame()
    @progress = min((now - start) / hoist_ms, 1.0)
  }
}
