// The plan that's under way, kept so that it outlasts a reload. Each tab has its own.
import storage
import ./rules/plan { Plan }

live slot = storage.slot<Plan?>("plan", none, area: :session, shows_notice: false)
pub live value = @slot.value

pub fn keep(plan: Plan?) { @slot.set(plan) }
