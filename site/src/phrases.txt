# Every string in the page's source that a trainee might see or hear, with {} for each hole.
# phrases.tests fails if the source has one that isn't here.
#
# Before you add one, ask: could anyone take it to mean that a lift may go ahead, or that a sling or
# a crane is strong enough? If so, reword it. The page only ever judges a trainee's prediction.

# app.stet
Where to Put the Hook
Practice only. This page never approves a real lift.
Your saved logbook couldn’t be read, so the drill has started afresh.
This is a drill, and it never approves a real lift.
Its loads are made up and flat, its slings weigh nothing and never stretch, and there’s no wind,
swell or snatch. It knows nothing of what any sling or crane can take. A real lift needs a lift
plan from a competent person.
Lift {}
Taking the weight…
Second look at lift {}
The catch: {}
Which sling will carry more?
Rig it, or stop the job?

# coaching.stet
a load has parts
Your hook drifted toward the middle of the frame. The {}
{} draws the balance point to {}.
only a load with a small heavy part can show this habit
Did you miss the {}? It’s small, but its {}
moves the balance point by {}.
Slanted slings also pull against each other. These pulled {} between them
to hold up {}.

# debrief.stet
Result
Working
What if
Debrief
Next load
Rig a job
In this drill, with {} of headroom,
no pair works, so the job had to be stopped.
only one pair works:
{} pairs work:
Left {} and right {}
The slings have no ratings, and naming a pair doesn’t approve a real lift.
You stopped the job, so the load stays on deck. Its balance point is {}.

# discard.stet
You haven’t lifted this load yet. Your hook position and estimates will be lost.
Discard your answer?
Discard
You haven’t finished this job yet. Your slings and estimates will be lost.

# estimate_fields.stet
{} sling slider
Use digits only, from {} to {}.
Tab
estimates
.estimate :invalid

# figures.stet
from the horizontal

# habit_cards.stet
Not tested yet
untested
No sign of it
success
Some sign
warning
Strong
danger
Size isn’t weight. Add up weight × distance from the middle for each side, and move the hook toward the larger.
Read every label. A small block at the end of a skid has a long lever.
At 30° from the horizontal a sling pulls about double its share. To round up, allow 2.1 times at 30°, 1.5 at 45° and 1.2 at 60°.
Your habits
The drill learns these from your misses, and builds more loads, and harder ones, for the strongest.
Untested habits come first
{}% of new loads

# locker.stet
The drill’s limits: the hook at most {} above the pad eyes,
the load within {}° of level,
and both slings at {}° or more from the horizontal once it hangs.
{} sling’s length
{} sling of {}
Hook {}, {} up
, which is above the {} of headroom
The hook goes where the slings meet

# outcome.stet
Green marks the range to aim for, from the true pull to {}% over.
Your hook was right over the balance point.
right
left
Your hook was {} {} of the balance point,
so the {} end hung {} low.
The {} sling carried more, as you called it.
The {} sling carried more, which wasn’t your call.
The slings carried nearly the same.
{} sling
True pull
▲ You said
A crew would re-rig the {} sling. At {}° from the horizontal, it’s under {}°.

# picture/scenery.stet
{} m
Headroom

# picture/tackle.stet
translate({} {})
{} · {}°
← Drag the hook

# plan_form.stet
Place the hook
Put it over the point where you think the load balances.
Estimate each sling’s pull
What will a load cell in each sling read, once the load hangs free?
Round up: any estimate that’s low goes on your review list.
Take the weight
This load was just lifted. Make another lift before you try it again.
Start by placing the hook.
Enter a pull for both slings.
Your call: both slings carry the same.
Your call: the {} sling carries more.
Give each pull in kilograms, from {} to {}.
Not placed yet
Hook position
ArrowRight
ArrowUp
End
Choose the slings
Start by choosing both slings.
This pair can’t be lifted: the hook is above the headroom.
Stop the job
This job was just tried. Make another lift before you try it again.

# press.stet
mouse
pointercancel
input
click
a handler asks about a press before it waits

# review_list.stet
lift
Lift
Left sling
Right sling
tilt
Tilt
priority
Priority
Try again
Review list
Each kilogram under adds {} to a lift’s priority, and each one over adds 1.
Every {}th lift revisits the highest one here. If that’s the one just made, it waits a lift.
A load leaves the list once you hang it
within {}° of level, with both estimates from the true pull to {}% over, and no wrong call of the heavier sling.
Nothing to review. Any load that you misjudge will wait for you here.
Try again after another lift.
Try again: lift {}
Job, {} headroom
Not lifted
A job also needs both slings at {}° or more from the horizontal, or a stop if no pair works.

# rules/attempt.stet
Pull underestimated
Guessing low is how a sling gets overloaded.
Load tilted
The hook wasn’t over the balance point.
Pull overestimated
High is the better way to miss, but get closer.
Wrong sling called
Give the larger estimate to the sling that carries more.
Close, but low
Even a little under is too low, so round up.
Well judged
Good practice, but it doesn’t approve a real lift.
Slings too shallow
The shallower a sling is, the harder it pulls.
Could be rigged
A pair met the drill’s limits, but that doesn’t approve a real lift.

# rules/habits.stet
Favoring the visual middle
off-center weight
Overlooking heavy small parts
a heavy small part
Underrating shallow slings
shallow slings

# rules/job.stet
any two slings reach each other

# rules/load.stet
Frame
Empty tank
Full tank
Motor
Pump
Pipes
Cabinet
Gearbox
Valve block
Ballast

# rules/rigging.stet
Left
Right
a sling's pull is always finite

# rules/saved_forms.stet
rise

# rules/syllabus.stet
some habit always has a ticket

# rules/weight_unit.stet
kg
t

# saved_logbook.stet
logbook

# saved_plan.stet
plan

# saved_unit.stet
weight_unit

# session.stet
lift-title
stage
(prefers-reduced-motion: reduce)

# stage.stet
{} rotate({})
TRAINING DRILL · NOT A LIFT PLAN
Total weight
Sling angles are from the horizontal
The balance point hangs under the hook
? kg
A skid with pad eyes 4.8 m apart. {}{}
The headroom is {}.
Weights in

# track_record.stet
Your lifts, habits and review list will be gone from this browser.
Erase your logbook?
Erase
Your record
It’s kept in this browser only.
Erase my logbook
Heavier sling called
{} of {}
Lifts well judged
How far off each estimate was
Exact to {}% over
50% over
Exact
50% under
Lift {}:

# what_if.stet
Move the hook and watch the load follow. This isn’t scored.
Trial hook position
Hook height
{} above the pad eyes
Trial hook height
Put the hook over the balance point
Together
{}, {} × the weight

# wording.stet
{} kg
{}°
under
over
at the middle
{} {} of the middle
0.72 m left of the middle
1.30 m right of the middle

# working.stet
1. Find the balance point
{} kg·m ÷ {} ≈
2. Share out the weight
Weight × the far pad eye’s distance to the plumb line ÷ span
{}: {} × {} ÷ {} ≈
3. Allow for the slant
Share × sling length ÷ the plumb line’s drop to the pad eyes
part
Part
weight
lever
× m right
moment
= kg·m
Each part’s turning effect
−
−1,760
−0.05
The hook is {}, {} above the pad eyes.
The balance point is {} {} of the hook, and {} below it.
The load tilts until the line between them is plumb, and that line passes the pad eyes at:
{} × {} ÷ {} ≈ {} {} of the hook, which is
Half the span ± that distance from the middle
To the {} pad eye: {} {} {} ≈
