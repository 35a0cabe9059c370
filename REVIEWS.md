# Reviews

## 2027-01-08, at c003e93

I found one small bug, on touch screens. I found no wrong weight, pull, verdict or priority.

### Bug: scrolling on a phone can replace a typed estimate, or move the hook

- **Input:** a first visit on a touch screen of 390 by 800 pixels. Put the hook 0.72 m left, and type
  1600 and 1200. Scroll down to Take the weight, with a straight upward swipe that happens to start on
  the slider under Right sling, about 95 pixels from the screen's left edge. Take the weight.
- **Right answer:** the estimates are still 1600 and 1200, and the lift is "Well judged", as it is
  without the swipe. The trainee only scrolled, and the same swipe on the picture changes nothing.
- **What it did:** the page scrolled, and the right estimate became 700, with no notice. The lift was
  logged as "Pull underestimated", 448 kg under, with a priority of 1,357. The left slider does the
  same, and such a swipe on the hook's slider moved the hook from 0.72 to 1.04 m left. All three span
  the form, between the picture and the button.
- Seen with Chromium's emulated touch, and not on a real phone. A bare slider does the same there.

### For the owner to decide

README.md allows each of these. I tried them, and they could hurt a trainee.

1. **Should a later try be able to sink a low guess?** On the first load, hook 0.72 m left, 800 and 600
   have a priority of 4,005. Try it again with the hook at the middle, and 1665 and 1108. It's "Load
   tilted" with a priority of 0, so it gets a second look only when nothing higher is listed.
2. **Should one damaged entry cost the whole logbook?** With one weight set to 0 among 50 saved
   entries, the page said so and started at lift 1. The old text is kept under "logbook.unread", but
   the page has no way to get the other 49 back.
3. **Should a second tab be able to clear a low guess at once?** Two new tabs both get the first load.
   Guess low in one, and copy its true pulls into the other: "Well judged", and an empty review list.

### What I tried

All of it was in Chromium, on the page as `stet run` serves it.

- 400 lifts and stops in a row, with reloads and changes of unit, against a separate model of the
  physics and rules. Labels, totals, pulls, angles, tilts, verdicts, working pairs, priorities and
  second looks all agreed. The estimates included each edge of 5% under, exact and 15% over.
- 130 of the page's loads at ten sizes from 320 to 1,920 pixels wide, half in kg and half in t, on deck
  and hanging, level or steeply tilted. No label was covered or cut off.
- The ticket's cases 3 and 5, a change of unit in midair and in What if, and 25 ways of writing an
  estimate in English, Norwegian and German.
- A logbook that's cut short, damaged, from before jobs, from a newer version, or 14,000 lifts long
  (about 0.4 s a lift). Storage that's full or blocked, and a damaged choice of unit.
- Two tabs lifting together, erasing in the other tab, Back, double clicks and taps, a held Enter, a
  pair above the headroom, and clearing the only row on the review list's last page.

### What's called proved

Each of these slips, planted in a scratch copy, left every claim proved. None is in the program, and
I didn't run the tests on them. README.md now says what's only tested.

- Choosing a unit, or keeping a plan, also wipes the logbook by `Storage.set_if_unchanged`. Their
  claims only see `Storage.set`.
- `Logbook.as_of` returns no lifts, so a second look that has to wait is dropped. The claim uses it too.
- `Plan.attempt` swaps the two estimates.
- `WeightUnit.figure` gives every weight in tonnes ten times too large.
- A yes to "Discard your answer?" erases the logbook.
