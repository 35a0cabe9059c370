// What the trainee is doing now.
import ./rules/drill { opening_drill }
import ./rules/rigging { HookPosition, Rig, hook_reach }

pub var drill = opening_drill()

// This is none until the trainee has moved the hook. Until then it waits at the end of its reach,
// since starting it at the middle would teach the very habit that the drill looks for.
pub var hook_x: HookPosition? = none

pub live rig = Rig { load: @drill.load, hook_x: @hook_x else hook_reach, rise: @drill.rise }

pub fn place_hook(x: HookPosition?) { @hook_x = x }
