// The plan that's under way, kept so that it outlasts a reload. Each tab has its own.
import json
import storage
import ./rules/plan { Plan }

const plan_key = "plan"

live slot = storage.slot<Plan?>(plan_key, none, area: :session, shows_notice: false)
pub live value = @slot.value

// This doesn't save through the slot, since no proof can tell which keys a slot writes.
pub fn keep(plan: Plan?) {
  // Keeping a plan never changes the logbook, which is in another area, or anything else.
  claim before Storage.set(area, key, _) { area == :session and key == "plan" }

  // If the browser refuses, the plan just doesn't outlast a reload.
  _ = Storage.set(:session, plan_key, json.encode(plan))
}
