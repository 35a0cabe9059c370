# Every line of the page's source that could show an icon or a picture, and how many shapes each file
# draws. symbols.tests fails if the source has any other.
#
# Before you change one, ask: could anyone take it to mean that a lift may go ahead, or that a sling
# or a crane is strong enough? A tick, a shield, a thumb or a green light on a verdict or a load could.

# The page's emblem is a hook.
index.html: <link rel="icon" href="/hook.svg">
app.stet: <h1><img src="/hook.svg" alt=""/>"Where to Put the Hook"</h1>
hook.svg: <svg xmlns="http://www.w3.org/2000/svg" viewBox="0 0 32 32">
hook.svg: 3 shapes

# A tick or a cross marks one sentence about the trainee's own hook or call, and a bulb marks a tip.
outcome.stet: import icons { Icon }
outcome.stet: if is_good { <Icon name={icons.check}/> } else { <Icon name={icons.x}/> }
outcome.stet: <p class="tip"><Icon name={icons.lightbulb}/><span>{coaching.tip(attempt, habit)}</span></p>

# These draw loads, their tackle, a job's headroom and the scenery.
viewport.stet: <svg
stage.stet: 1 shape
picture/equipment.stet: 38 shapes
picture/scenery.stet: 19 shapes
picture/skid.stet: 10 shapes
picture/tackle.stet: 10 shapes
habit_cards.stet: <svg class="sketch" viewBox="0 0 96 64" aria-hidden="true">
habit_cards.stet: 11 shapes
picture/skid.stet: <svg class="thumbnail" viewBox="-280 -222 560 242" aria-hidden="true">

# The style sheets draw a sling's dash of color, an estimate's pointer and the chart's middle line.
style.css: @import "stet/look";
style.css: .sling-key::before {
outcome.css: .findings { display: grid; gap: 0.4rem; padding: 0; list-style: none }
outcome.css: clip-path: polygon(50% 0, 100% 100%, 0 100%);
track_record.css: background: linear-gradient(var(--input) 0 0) center / 100% 1px no-repeat;
