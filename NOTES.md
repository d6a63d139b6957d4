# Notes

## Open questions about the spec
- **Should a run stop when two events are too fast to tell apart?** Here it fails with `:too_fast`, even
  if their order wouldn't change any count. Carrying on would quietly favor the one declared first.
- **Should a delayed effect land at exactly `fired_at + after`, as a user would add them?** Here the
  delay is added to the firing's finer time, so the landing can be one float either side of that sum.
  A snapshot at the sum may miss it, and it may come before an interruption that shows the same time.
  Using the sum would change the last bits of existing results, and distort very short delays.
- **May a delayed effect consume something?** Here it only produces. One that consumed could find its
  inputs gone, and would then have to skip its landing or make a count negative.
- **What is a "fixed interruption"?** Here it's a change to the counts at a time that's declared
  beforehand. It changes a rate through a counter that the formula reads, such as `is_open`. It never
  cancels a delayed effect.
- **What if an interruption removes more than there is?** It removes what's there, and the change is
  called `remove_up_to` so that this is no surprise.

## Rules that must always hold
1. No count is ever negative or fractional, and an event never fires without its inputs.
2. Time never runs backward.
3. Every delayed effect lands exactly once, and on time. So does every interruption.
4. Taking snapshots, or pausing, never changes the history.
5. A system says that nothing is left to happen exactly when that's so.
6. What happens next is whatever is due first, and each event fires as often as its formula says for
   the counts as they are now. A run stops rather than let rounding choose between two fast events.
7. A step only works out the rates that it may have changed.

## Other rules that a user would notice
- Events need different names. Delayed effects and interruptions can share one.
- A counter's name can use any alphabet's letters, but no combining marks, which most Hindi and Thai
  words have.
- A counter that's listed twice in one list of amounts gets their sum, but one interruption can't
  change a counter twice.
- A delay or an interruption's time can be 0. It can't be negative or infinite.
- A formula can't chain comparisons, or nest 500 deep or more. A NaN anywhere in it makes the rate
  invalid, except in the branch that an `if` doesn't choose.
- A formula is worked out in floats, so a rate too small for one, such as `1e-999`, is 0.
- Rates are checked at the start and after every happening, even between two at the same time. The
  happening that makes one invalid is still reported, and every step after it fails.
- A run doesn't see what's added to its model after it has started.
- A run that has no random numbers left can carry on once it's given more.
- Snapshot times can be in any order and can repeat. Infinity means the state once nothing is left.
- Two snapshots are equal if their `time`, `counts`, `is_finished` and each `count(name)` are.
- A run that's asked to reach a finite time moves `now` there, even if nothing is left to happen.
- Reaching the `limit` is an ending for `history`, but a failure for `snapshots`, which would
  otherwise come back short.
