# Notes

## Open questions about the spec
None.

## Rules that must always hold
1. No count is ever negative or fractional, and an event never fires without its inputs.
2. Time never runs backward. What happens next is whatever is due first, to the digits that README.md
   gives, however long the delays before it. A run stops rather than let rounding choose between two fast
   events.
3. Each event fires as often as its formula says for the counts as they are now, though a step only works
   out the rates that it may have changed.
4. Every interruption happens exactly once, and on time.
5. Every delayed effect lands exactly once, and on time. It takes what it consumes, or what's there if
   that's less, and then produces in full, so what it produces can't make up for what it lacks. No rate,
   measure, snapshot or summary sees that half done. Every short landing is counted exactly once, and
   nothing else is.
6. Snapshots, summaries, measures and pauses never change the history.
7. A system says that nothing is left to happen exactly when that's so.
8. Each happening that's summed up is counted in exactly one period, so cutting a period in two changes
   neither the totals nor the overall lowest and highest.
9. A mean is never below its period's lowest or above its highest, each taken as the nearest float.
10. A summary's memory doesn't grow with the number of happenings, nor a happening's cost with the
    counters and measures that it leaves alone. A period takes no time or memory for the names of
    interruptions that didn't happen in it.

## Other rules that a user would notice

### Declaring
- Events need different names, and so do measures, but delayed effects and interruptions can share one. A
  measure can have a counter's name, which in a formula still means the counter.
- A counter's name can use any alphabet's letters, but no combining marks, which most Hindi and Thai
  words have.
- A counter that's listed twice in one list of amounts gets their sum, but one interruption can't
  change a counter twice.
- A delayed effect's amounts are refused just as an event's own are, and its whole event with them.
- A delay or an interruption's time can be 0. It can't be negative or infinite.
- A formula can't chain comparisons, or nest 500 deep or more. A NaN anywhere in it makes its value
  invalid, except in the branch that an `if` doesn't choose. A value too small for a float, such as
  `1e-999`, is 0.

### Running
- A run doesn't see what's added to its model after it has started.
- A run doesn't start if a rate is invalid. A happening that makes one invalid is still reported.
- A run that has no random numbers left can carry on once it's given more.
- An interruption never cancels a delayed effect.
- A `step` that finds nothing due by a finite time moves `now` there, even if nothing is left to happen.

### Snapshots and summaries
- A snapshot at `fired_at + after` can miss that landing, and so can a period that ends there, since the
  landing can be one float either side of that sum. It may also come before an interruption that shows
  the same time.
- Snapshot times can be in any order and can repeat. Infinity means the state once nothing is left.
- The order that things were declared in doesn't affect whether two summaries are equal. It can for
  snapshots, whose `counts` are in that order.
- If several measures stop being finite at once, the failure names the one declared first. If the same
  happening makes a rate invalid too, the call still names the measure.
- An empty list of ends opens no period, so it succeeds even if a measure or a rate is invalid.
- A period isn't completed if one of its happenings makes a measure or a rate invalid, even its last.
  What it had gathered is lost, and a later call starts from the run's present time.
- A mean is weighted by the times that a history shows, so a value between two happenings that show the
  same time has no weight.
