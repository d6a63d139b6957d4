# Notes

## Open questions about the spec
None.

## Rules that must always hold
1. No count is ever negative or fractional, and an event never fires without its inputs.
2. Time never runs backward.
3. Every delayed effect lands exactly once, and on time. So does every interruption.
4. Snapshots, summaries, measures and pauses never change the history.
5. A system says that nothing is left to happen exactly when that's so.
6. What happens next is whatever is due first, to the digits that README.md gives, however long the
   delays before it. Each event fires as often as its formula says for the counts as they are now. A run
   stops rather than let rounding choose between two fast events.
7. A step only works out the rates that it may have changed.
8. Each happening that's summed up is counted in exactly one period, so cutting a period in two changes
   neither the totals nor the overall lowest and highest.
9. A mean is never below its period's lowest or above its highest, each taken as the nearest float.
10. A summary's memory doesn't grow with the number of happenings, nor a happening's cost with the
    counters and measures that it leaves alone. A period takes no time or memory for the names of
    interruptions that didn't happen in it.
11. What a landing consumes and produces is one happening. No rate, measure, snapshot or summary sees it
    half done.
12. Letting delayed effects consume changes neither the answers nor the speed of a model in which none does.
13. A short landing lands on time, takes what's there and produces in full. Every one is counted exactly
    once, and nothing else is.

## Other rules that a user would notice
- A run fails with `:too_fast` when two events are too fast to tell apart, even if their order wouldn't
  change any count.
- A delay is added to its firing's finer time, so a landing can be one float either side of
  `fired_at + after`. A snapshot or a period that ends at that sum may miss it, and it may come before
  an interruption that shows the same time.
- A delayed effect consumes at its landing, from any counter. Its event can fire without those amounts,
  and until the landing they're still counted, and free for anything else to take.
- A landing takes before it adds, so what it produces can't make up for what it lacks. One that consumes
  5 and produces 1 of a counter that has 2 leaves 1.
- A delayed effect's amounts are refused just as an event's own are, and its whole event with them.
- An interruption is a change to the counts at a time that's declared beforehand. It changes a rate only
  through a counter, and never cancels a delayed effect.
- An interruption that removes more than there is removes what's there.
- Events need different names. Delayed effects and interruptions can share one.
- A counter's name can use any alphabet's letters, but no combining marks, which most Hindi and Thai
  words have.
- A counter that's listed twice in one list of amounts gets their sum, but one interruption can't
  change a counter twice.
- A delay or an interruption's time can be 0. It can't be negative or infinite.
- A formula can't chain comparisons, or nest 500 deep or more. A NaN anywhere in it makes the rate
  invalid, except in the branch that an `if` doesn't choose.
- A formula is worked out in floats, so a rate too small for one, such as `1e-999`, is 0.
- Rates are checked at the start and after every happening, even between two at the same time. The
  happening that makes one invalid is still reported, and every step after it fails.
- A run doesn't see what's added to its model after it has started.
- A run that has no random numbers left can carry on once it's given more.
- Snapshot times can be in any order and can repeat. Infinity means the state once nothing is left.
- Two snapshots are equal if their `time`, `counts`, `is_finished` and each `count(name)` are.
- A run that's asked to reach a finite time moves `now` there, even if nothing is left to happen.
- Reaching the `limit` is an ending for `history`, but a failure for `snapshots` and `summaries`, which
  would otherwise come back short.
- A measure can have any name but another measure's, even a counter's. In a formula, that name still
  means the counter.
- If several measures stop being finite at once, the failure names the one declared first. If the same
  happening makes a rate invalid too, the call still names the measure.
- An empty list of ends opens no period, so it succeeds even if a measure or a rate is invalid.
- A period isn't completed if one of its happenings makes a measure or a rate invalid, even its last.
  What it had gathered is lost, and a later call starts from the run's present time.
- A mean is weighted by the times that a history shows, so a value between two happenings that show the
  same time has no weight.
- Two summaries are equal if all that can be read from them is, whatever order things were declared in.
