// What the trainee is doing now.
import ./rules/decision { Decision }
import ./rules/job { SlingLength }
import ./rules/logbook { Entry }
import ./rules/plan { Plan }
import ./rules/rigging { HookPosition, Rig, Side }
import ./rules/scoring { Estimate }
import ./rules/syllabus { Lesson }
import ./saved_logbook
import ./saved_plan

const hoist_ms = 2600.0

pub live logbook = saved_logbook.value

pub var plan = saved_plan.value else Plan { lesson: draw_lesson(wants_job: false) }

// This goes up for each load that's set, so that the views can start over.
pub var round = 0

// This is none until the load is lifted, or the job is stopped.
pub var decision: Decision? = none

var logged_as = 0

// How far the lift has got, from 0 on the deck to 1 at rest.
pub var progress = 0.0

// A rig that the trainee is trying out after the lift, which the picture shows in its place.
var trial: Rig? = none

live planned = @plan.rig() else @plan.lesson.drill.parked_rig()

pub live rig = @trial else @planned

// This is none on an ordinary load.
pub live job = if @plan.lesson.drill is :job(set) { some(set) } else { none }

pub live is_hook_placed = @plan.setup() is not none
pub live can_move_hook = @is_planning and @job is none
pub live is_planning = @decision is none
pub live is_lifted = @decision is some(:lift(_))
pub live is_settled = @progress >= 1.0
pub live is_debriefing = @is_settled or @decision is some(:stop(_))

// Another tab may have lifted this load since it was set for a second look.
pub live is_too_soon =
  @plan.lesson.purpose is :second_look(_) and @logbook.was_just_tried(@plan.lesson.drill)

pub live lift_number = if @is_planning { @logbook.decisions.size + 1 } else { @logged_as }

// A plan is dropped once it's been lifted or stopped, or a reload would let it be logged again.
task keep_plan {
  restart on @plan, @is_planning

  claim never uses Storage.set except [saved_plan.keep]

  saved_plan.keep(if @is_planning { @plan } else { none })
}

fn draw_lesson(wants_job: Bool) -> Lesson {
  syllabus.next_lesson(@logbook, Random.below(1_000_000_000), wants_job: wants_job)
}

fn begin(lesson: Lesson) {
  hoist.stop()
  @plan = Plan { lesson }
  @round += 1
  @decision = none
  @progress = 0.0
  @trial = none
  Window.focus("lift-title")
  Window.scroll_into_view("stage")
}

// Whether an earlier lift was of this load. It may not be, if another tab has erased the logbook.
pub fn is_repeat_of(number: Int) -> Bool {
  number < @lift_number and @logbook.decisions.get(number - 1)?.drill() == @plan.lesson.drill
}

pub fn next_load() { begin(draw_lesson(wants_job: false)) }

pub fn next_job() { begin(draw_lesson(wants_job: true)) }

pub fn can_try_again(entry: Entry) -> Bool { not @logbook.was_just_tried(entry.decision.drill()) }

pub fn try_again(entry: Entry) {
  if can_try_again(entry) { begin(syllabus.second_look(entry)) }
}

pub fn erase_logbook() {
  saved_logbook.erase()
  next_load()
}

pub fn place_hook(x: HookPosition?) {
  if @can_move_hook { @plan.hook_x = x }
}

pub fn choose_sling(side: Side, length: SlingLength) {
  if not @is_planning { return }
  if side == :left { @plan.left_sling = length } else { @plan.right_sling = length }
}

pub fn set_estimate(side: Side, estimate: Estimate?) {
  if side == :left { @plan.left_estimate = estimate } else { @plan.right_estimate = estimate }
}

pub fn try_out(rig: Rig?) {
  // The load is in the air, so a job's headroom holds here too.
  if rig is some(it) and it.rise > @plan.lesson.drill.highest_rise() { return }
  if @is_settled { @trial = rig }
}

// A decision is logged before it's judged, so a reload can't take back a bad one.
fn log(made: Decision) {
  proved require made.has_no_small_estimate()

  saved_logbook.add(made)
  @decision = made
  @logged_as = @logbook.decisions.size
  Window.scroll_into_view("stage")
}

pub fn stop_job() {
  if not @is_planning or @is_too_soon { return }
  log(:stop(@job else return))
}

pub fn lift() {
  if not @is_planning or @is_too_soon { return }
  log(:lift(@plan.attempt() else return))
  if Window.matches_media("(prefers-reduced-motion: reduce)") { @progress = 1.0 } else { hoist() }
}

action hoist() {
  restart if running

  start = await Window.next_frame()
  while not @is_settled {
    now = await Window.next_frame()
    @progress = min((now - start) / hoist_ms, 1.0)
  }
}
