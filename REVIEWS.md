# Reviews

## 2027-01-09, at 0e8183a

I looked where the review below didn't, and found two bugs. The code hasn't changed since that review,
so its bug and its questions still stand.

### Bug 1: a trainee who's 10% low on every shallow load is told "No sign of it"

- **Input:** from a first visit, make 40 lifts by Next load, each with the hook over the balance point.
  Where the hook is under 2 m above the pad eyes, which is just the loads built for shallow slings,
  enter 90% of each true pull. On all the others, enter the true pulls, rounded up.
- **Right answer:** the card "Underrating shallow slings" shows at least "Some sign". SPEC.md says that
  the page learns this habit, and this trainee has it every time and makes no other mistake.
- **What it did:** all 26 shallow lifts, second looks included, were "Pull underestimated", and the
  other 14 were "Well judged". Once tested, the card had a green "No sign of it" after every lift, and
  no debrief gave the tip about slanted slings. Six more runs, some of them 3% or 5% over on the other
  loads, went the same way. The habit's share of new loads did rise, from a third to 38–46%.

### Bug 2: a double click on one estimate can overwrite the other

- **Input:** a first visit in a window of 800 by 900 pixels, with the hook 0.72 m left, and estimates
  of 1500 and 1200. With the focus in neither field, scroll 360 pixels from the top, so that Left
  sling's field is at the foot of the window. Double-click its number to select it. Then change it to
  1600, and take the weight.
- **Right answer:** the right estimate is still 1200, and the lift is "Well judged", as it is after a
  single click. The trainee never pointed at the right sling's field or slider.
- **What it did:** the page jumped between the two clicks, and the right estimate became 3760, with no
  notice. The lift was logged as "Pull overestimated", with a priority of 2,625.
- It depends on where the field is in the window: 4 of 23 places near the foot did it. A job does it
  with no scrolling at 1,280 by 580. A double tap on an emulated phone of 390 by 800, scrolled 320
  pixels, gave 3410.
- In the same way, a double click on Next load, Rig a job or Try again can put an estimate, such as
  5760, in the new load's blank form. None of those logged a lift or a stop.

### For the owner to decide

1. **Should the page's own rule of thumb be low?** The shallow slings card says 1.4 times the share at
   45°, and 1.15 at 60°. Both are rounded down, though trainees are told to round up. On a level
   2,100 kg load, a 45° sling's share was 827 kg. The card gives 1,158 kg and the pull was 1,169 kg, so
   the lift was "Close, but low" and went on the review list.
2. **Should an estimate typed in tonnes be taken as kilograms?** 1.7 is refused, but with t chosen a
   trainee who rounds that up to 2 is scored for 2 kg. On the first load, 2 and 2 have a priority of
   8,193. In four runs, one such lift on a shallow load made that habit "Some sign" or "Strong".
3. **Should Try again cancel the second look at a worse miss?** README.md allows it. With lift 1 listed
   at 4,098 for a low guess, I tried lift 2 again, a high guess at 1,190, as the fifth lift. Lift 1
   then wasn't set until lift 10.
4. **Should a tap on the words under the picture move the hook?** On a phone, a tap on the total weight,
   just above the choice of unit, moved a placed hook from 0.72 to 1.60 m left.
5. **Is a high contrast mode wanted?** With forced colors, the chart is blank, Result and the habit
   cards lose their bars, and a light theme doesn't show which unit is chosen. The drill still works.

### What I tried

All of it was in Chromium, on the site that `stet release` builds. I found nothing else wrong.

- 14 simulated trainees for 45 lifts each, with one habit, two, none, or another mistake. Those who
  wholly ignore the balance point, a small part or the slant were each given the right habit.
- On those 630 lifts, Result's sentence about the hook and Working's steps 2 and 3, against a separate
  model and their own printed figures. Also 150 What if trials, out to the sliders' ends, and the
  chart's bars.
- A lift, a job and both dialogs by keyboard alone, and 15 ways of typing an estimate key by key.
- Double clicks on the fields and on the buttons that scroll the page, at many heights in the window.
  A drag let go outside the picture, a pinch, a pan while zoomed, and near misses of the unit's buttons.

## 2027-01-08, at c003e93

I found one small bug, on touch screens. I found no wrong weight, pull, verdict or priority.

### Bug: scrolling on a phone can replace a typed estimate, or move the hook

- **Input:** a first visit on a touch screen of 390 by 800 pixels. Put the hook 0.72 m left, and type
  1600 and 1200. Scroll down to Take the weight, with a straight upward swipe that happens to start on
  the slider under Right sling, about 95 pixels from the screen's left edge. Take the weight.
- **Right answer:** the estimates are still 1600 and 1200, and the lift is "Well judged", as it is
  without the swipe. The trainee only scrolled, and the same swipe on the picture changes nothing.
- **What it did:** the page scrolled, and the right estimate became 700, with no notice. The lift was
  logged as "Pull underestimated", 448 kg under, with a priority of 1,357. The left slider does the
  same, and such a swipe on the hook's slider moved the hook from 0.72 to 1.04 m left. All three span
  the form, between the picture and the button.
- Seen with Chromium's emulated touch, and not on a real phone. A bare slider does the same there.

### For the owner to decide

README.md allows each of these. I tried them, and they could hurt a trainee.

1. **Should a later try be able to sink a low guess?** On the first load, hook 0.72 m left, 800 and 600
   have a priority of 4,005. Try it again with the hook at the middle, and 1665 and 1108. It's "Load
   tilted" with a priority of 0, so it gets a second look only when nothing higher is listed.
2. **Should one damaged entry cost the whole logbook?** With one weight set to 0 among 50 saved
   entries, the page said so and started at lift 1. The old text is kept under "logbook.unread", but
   the page has no way to get the other 49 back.
3. **Should a second tab be able to clear a low guess at once?** Two new tabs both get the first load.
   Guess low in one, and copy its true pulls into the other: "Well judged", and an empty review list.

### What I tried

All of it was in Chromium, on the page as `stet run` serves it.

- 400 lifts and stops in a row, with reloads and changes of unit, against a separate model of the
  physics and rules. Labels, totals, pulls, angles, tilts, verdicts, working pairs, priorities and
  second looks all agreed. The estimates included each edge of 5% under, exact and 15% over.
- 130 of the page's loads at ten sizes from 320 to 1,920 pixels wide, half in kg and half in t, on deck
  and hanging, level or steeply tilted. No label was covered or cut off.
- The ticket's cases 3 and 5, a change of unit in midair and in What if, and 25 ways of writing an
  estimate in English, Norwegian and German.
- A logbook that's cut short, damaged, from before jobs, from a newer version, or 14,000 lifts long
  (about 0.4 s a lift). Storage that's full or blocked, and a damaged choice of unit.
- Two tabs lifting together, erasing in the other tab, Back, double clicks and taps, a held Enter, a
  pair above the headroom, and clearing the only row on the review list's last page.

### What's called proved

Each of these slips, planted in a scratch copy, left every claim proved. None is in the program, and
I didn't run the tests on them. README.md now says what's only tested.

- Choosing a unit, or keeping a plan, also wipes the logbook by `Storage.set_if_unchanged`. Their
  claims only see `Storage.set`.
- `Logbook.as_of` returns no lifts, so a second look that has to wait is dropped. The claim uses it too.
- `Plan.attempt` swaps the two estimates.
- `WeightUnit.figure` gives every weight in tonnes ten times too large.
- A yes to "Discard your answer?" erases the logbook.
