# nextevent

nextevent is a Stet package for simulating counts that are changed by competing random events, as in a
queue, a herd or a machine shop. You declare the counters, and what each event consumes and produces and
at what rate. You can also have effects that land after a delay, and interruptions at fixed times. A run
then gives you its history, snapshots at times that you choose, or a summary of each period.

The package keeps a clock for every event, and advances to the earliest by the next-reaction method. Each
step only updates the rates that it affects, so a model can have many thousands of events.

## An example

Add the package to your program with `stet add DIR sim/nextevent`, where DIR is this folder. It uses no
ports. This program follows a disease through a herd, and prints the lines below it.

```stet
import random
import sim/nextevent { Delayed, Event, Interruption, Model, Simulation }

fn main() {
  var herd = Model.new()
  herd.add_counter("healthy", 99)
  herd.add_counter("sick", 1)
  herd.add_counter("immune", 0)

  // An animal falls sick at random, and is found and isolated at random. A week later it's well.
  herd.add_event(Event {
    name: "infect",
    rate: "0.008 * healthy * sick",
    consumes: [("healthy", 1)],
    produces: [("sick", 1)],
  })

  herd.add_event(Event {
    name: "isolate",
    rate: "0.2 * sick",
    consumes: [("sick", 1)],
    delayed: [Delayed { name: "recover", after: 7.0, produces: [("immune", 1)] }],
  })

  sale = Interruption { name: "sale", at: 5.0, changes: [:remove_up_to("healthy", 20)] }
  herd.add_interruption(sale)

  var run = Simulation.new(herd, random.new(1))
  for snapshot in run.snapshots([5.0, 10.0, 20.0]) {
    Console.print("day {snapshot.time}: {snapshot.counts}")
  }

  rest = run.history()
  Console.print("{rest.happenings.size} more things happened, and then: {rest.ending}")

  // The same run again, summed up week by week.
  herd.add_measure("outbreak", "sick > 20")
  var again = Simulation.new(herd, random.new(1))
  for week in again.summaries([7.0, 14.0, 21.0]) {
    cases = week.fired("infect") else panic("infect is an event")
    sick = week.counter("sick") else panic("sick is a counter")
    outbreak = week.measure("outbreak") else panic("outbreak is a measure")
    days = (7.0 * outbreak.mean).to_fixed(1)
    Console.print("to day {week.end}: {cases} new cases, at most {sick.highest} sick, {days} bad days")
  }
}
```
```text
day 5: [72, 5, 0]
day 10: [36, 31, 3]
day 20: [2, 20, 29]
72 more things happened, and then: nothing_left
to day 7: 15 new cases, at most 11 sick, 0.0 bad days
to day 14: 44 new cases, at most 33 sick, 5.3 bad days
to day 21: 19 new cases, at most 31 sick, 5.5 bad days
```

demo/main.stet is a longer example, which charts a machine shop over two days.

## Declaring a model

Start with `Model.new()`, and add each counter before anything that names it. A declaration that makes no
sense fails with a `ModelError`, and leaves the model as it was.

- **`add_counter(name, initial)`** declares a whole number that's never negative. Its name can have
  letters, digits and `_`.
- **`add_event(Event { … })`** declares something that happens `rate` times per unit of time on average,
  while there's enough of all that it `consumes`. Each firing takes those amounts, adds what it `produces`,
  and books each of its `delayed` effects to land a fixed time later.
- **`add_interruption(Interruption { … })`** declares changes at a fixed time. Each is `:add`, `:set` or
  `:remove_up_to`, which takes what's there if that's less. To switch a rate on and off, multiply it by a
  counter such as `is_open`, and set that.
- **`add_measure(name, text)`** declares a formula for summaries to follow. It's written as a rate is, but
  may be negative, and no formula can read it. The mean of `min(broken, mechanics)` is how many mechanics
  were busy, and that of `waiting > 5` is the share of time with a long queue.

A rate is a formula of counters and numbers, with `+ - * / ^` and parentheses, and the functions
`min(a, b)`, `max(a, b)`, `abs`, `floor`, `sqrt`, `exp`, `ln` and `if(condition, a, b)`. The comparisons
`< <= > >= == !=` give 1 or 0, so `2 * (waiting < 10)` is a queue with room for ten. The formula is the
whole rate: nothing is multiplied in for the inputs. It's only worked out while the event has its inputs.

A delayed effect can list what it `consumes` and `produces`, of any counters, and does both at once when it
lands. So to count animals while they incubate, have the event produce one `incubating`, and give it
`Delayed { name: "onset", after: 3.0, consumes: [("incubating", 1)], produces: [("sick", 1)] }`.

## Running it

`Simulation.new(model, source)` starts a run at time 0. Four calls move it on, each from where the last
one stopped. A *happening* is an event's firing, a delayed effect's landing or an interruption.

- **`step(until)`** makes one thing happen and returns `:happened(…)`. If nothing is due by `until`, it
  returns `:reached_time` or `:nothing_left`.
- **`history(until, limit)`** returns all that happens up to a time, and why it ended there.
- **`snapshots(times, limit)`** returns the counts at each time, including what happens at that very time.
- **`summaries(ends, limit)`** returns a `Summary` of the period up to each end, including what happens at
  that very end.

`until` and `limit` are optional, but give one of them if the system may never end, and give a `limit` on
the number of happenings if it may explode. Reaching the limit ends a history, but it's a failure for
`snapshots` and `summaries`, which would otherwise come back short.

Between calls, `count(name)`, `now` and `is_finished()` read the present state, and `rate_updates()` says
how many rates have been worked out so far.

**Random numbers** come from the source that you supply: a `random.Rng`, a list in `Numbers.new([…])`,
or your own `RandomSource`. Each must be at least 0 and below 1. A run takes one for each event at the
start, in the order they were added, and one at each firing. With a number u and a steady rate r, the
wait is −ln(1 − u) / r. The run keeps its own copy of the source, so give each of several runs a
different one, such as `random.stream(seed, i)`.

**Ties** go to interruptions in the order they were added, then to delayed effects in the order they
were booked, and then to events in the order they were added.

**A run fails** with a `RunError` if a rate is negative or isn't finite, the random numbers are bad or
run out, a count or the time overflows, two events are too fast to tell apart, or it's asked for a time
that has passed or for ends that go down. `history`, `snapshots` and `summaries` wrap that in a `Stopped`,
with the happenings, snapshots or completed periods that they had gathered.

### Summaries

The first period starts at `now`, so a warm-up can go before it, and each later one starts where the last
ended. Ends may repeat, but can't go down. An end of infinity runs until nothing is left, and that period
ends at its last happening, or at its start if it had none.

- **`start` and `end`** give the period, and **`is_finished`** says whether nothing is left to happen
  after it.
- **`counter(name)` and `measure(name)`** give `Figures`. Those are the `last` value, the `mean` weighted
  by time, the `lowest`, the `highest`, and `highest_at`, which is when it first had that. A counter's
  values are exact whole numbers.
- **`fired(name)`, `landed(name)` and `interrupted(name)`** say how often an event fired, a delayed effect
  landed or an interruption happened. Those of one kind that share a name are added up.

A name that wasn't declared gives none. Lowest and highest cover the opening value and the value after
each whole happening, even one that lasts no time. A period of no length has its last value as its mean.
If a measure isn't finite, at the opening or after a happening, the call fails there with
`:invalid_measure(name, time)`. The other calls ignore measures, so they can carry the run on.

## Traps, and the way round them

**Nothing is set aside for a landing.** Its event can fire without the amounts that it will consume, and
anything else can take them meanwhile. If a counter has too little by then, the landing takes what's
there, and still produces in full. So an animal that something else removes from `incubating` still turns
up as `sick`. To find out whether that has happened, check the run's `short_landings()`. It says how many
landings so far have found less of some counter than they consume, before producing anything. Each counts
once, however much it lacked. Interruptions never count, nor does a landing that fails.

**A share stops `summaries` once its total is 0.** The measure `sick / (healthy + sick)` isn't finite when
the herd is gone, so the call fails and that period is lost. Divide by `max(1, total)`, as in
`sick / max(1, healthy + sick)`. The share then counts as 0 while there's no herd.

**Two interruptions at one time can stop a run between them,** because rates are checked after each. Say
that `cap` and `n` are both 5, and a rate is `cap - n`. If one interruption sets `cap` to 2, the run fails
on a rate of -3 before the next can set `n` to 2. Make both changes in one interruption, as in
`changes: [:set("cap", 2), :set("n", 2)]`.

**A rate that's 0 on paper may not be 0 in floats.** When `n` is 3, `0.3 - 0.1 * n` is just below 0, so
the run fails, and `0.9 - 0.3 * n` is just above 0, so its event can still fire. Subtract whole numbers
first, and then multiply, as in `0.1 * (3 - n)`.

**A negative parameter loses to `^`.** In a formula's text it's written with a minus sign, and `^` is
worked out before that. So for an offset of -3, `(-3)^2` is 9, but `-3^2` is -9. Put each of your own
parameters in parentheses, as in `"({birth_rate}) * cows"` or `"({offset})^2"`.

**Copies of a run aren't independent,** even if you set each one's `source`. A new source only supplies the
numbers that haven't been taken yet, and every event has already taken the one for its next firing. So all
the copies fire the same event next, at the same time, and a study that branches from one warm-up sees too
little spread. Independent runs each need their own start, by `Simulation.new`, and their own warm-up.

## What's proved

Everything that `step`, `history`, `snapshots` and `summaries` make happen is proved to be a step of the
next-reaction method, which src/method.stet states plainly. These rules hold for any model, any random
numbers and any mix of calls, as long as the calls return. They rest on the first three things in the next
section.

- **Counts.** An event only fires when it has its inputs and its rate is above 0. A firing changes the
  counts by just its amounts, and an interruption by just its `:add`, `:remove_up_to` and `:set`.
  `count(name)` gives the count of the counter with that name.
- **A landing** takes just what it consumes, or all of a counter that has less, and adds all that it
  produces. That's one step, so no rate, measure, snapshot or summary sees it half done.
- **`short_landings()`** counts each of the run's short landings once, and nothing else. So it goes up just
  when a landing leaves more of a counter than its amounts account for.
- **Declarations** store the names, counts, amounts, delays, times and changes that you give. They leave
  earlier ones alone, and change nothing if they fail.
- **Rates** are never out of date. An event's rate is its formula's value for the present counts, or 0
  while it lacks an input. Once a rate is negative or isn't finite, nothing more happens, and `step` fails.
- **Order.** What happens next is whatever is due first, by the times that the run has worked out, with
  ties as described above. Nothing that's due is passed over, and time never runs backward. If the next
  two events are too fast to tell apart, neither fires.
- **Delayed effects and interruptions happen once.** Each interruption is booked once, and so is each
  delayed effect of each firing. It stays booked until it happens, at its time, and never happens again.
- **The end.** `is_finished()` is true exactly when nothing is booked and every event's rate is 0. A step,
  a snapshot and a history say that nothing is left exactly then.
- **Histories** list all that happened in the call and nothing else, even if it fails. One that succeeds
  is in order of time, and stops only at its limit or when nothing more is due by `until`. In the second
  case `now` moves to `until`, if that's finite.
- **Snapshots** come back for just the times you gave. Each has the run's counts after all that's due by
  its time, and before anything later. The run reaches each finite time, and goes no further than the
  latest.
- **Summaries** come back for just the ends you gave, and a bad list of ends is refused and changes
  nothing. Each period starts where the last ended, and takes in all that's due by its end and nothing
  later. So if the call succeeds, each of its happenings is in exactly one period.
- **A summary's figures** are exact, apart from the means: its totals by name, its `is_finished`, and each
  `last`, `lowest`, `highest` and `highest_at`. That goes for the completed periods in a `Stopped` too.
  Cutting a period in two changes neither the totals nor the overall lowest and highest.
- **A mean** is never below its lowest or above its highest, each taken as the nearest float, because
  it's clamped to them to undo rounding.
- **The same random numbers give the same history,** down to the last bit. Two runs of a model that take
  the same numbers agree, whatever snapshots, summaries, measures and pauses each has.
- **A run only fails for a true reason,** which is one of these:
  - A time has passed or is NaN, or a list of ends is bad.
  - The named event's rate is invalid, or the named measure isn't finite at the time given.
  - The next happening would overflow the named count, or the time.
  - Two events are too fast to tell apart.
  - `snapshots` or `summaries` has reached its limit.
  - A firing or a run's start needs a random number, and didn't get a good one.
- **A `step` that fails** changes nothing but its source of random numbers.

## What's only tested

Generated systems are compared with two plain simulators, one of which has to agree down to the last
bit, and long runs are compared with results from probability theory. The proofs rest on three things
that only the tests cover:

- **Taking random numbers.** A run takes its source's numbers in order, skips none, and only says that
  they're bad or have run out when that's so. The promise that snapshots and summaries never alter the
  history depends on this. A `step` that only pauses is proved to take no number.
- **Formulas.** An event's or a measure's text is read correctly, and each operator and function gives the
  right value.
- **The arithmetic of time.** A random number, a rate or a delay is turned into the right time, two times
  that show as the same float are put in the right order, and "too fast" starts at the right speed. The
  proofs share this code with the package: `work_for`, `finish`, `Instant.after`, `Instant.since`,
  `Instant.is_before` and `Clock.is_blurred`. The 32 digits, and the order after chains of long delays and
  short waits, are tested against exact sums.

The following are also only tested:

- Each event fires as often as its rate says.
- A summary's means are the right means.
- A step works out no more rates than it affects, and `rate_updates()` counts them.
- An invalid rate makes `history`, `snapshots` and `summaries` fail, as it does `step`.
- A measure that isn't finite stops `summaries` at once.
- The right declarations are refused, and a `RunError` has the right names and values beyond those above.
- Two snapshots, or two summaries, are equal just when all that they show is.
- `landed` and `interrupted` give a total for just the names that were declared.
- A summary's memory doesn't grow with its happenings, and each takes no time for what it leaves alone.
- A period takes no time or memory for the names of interruptions that didn't happen in it.

It isn't proved that no call panics, or that each one ends. As it runs, the package checks that no count
is negative, that each time it moves to or books is exactly rounded, and that no mean is NaN. It checks
its own indexes, lookups and arithmetic too. A bug in any of those would panic.

## Limits of precision

**A run keeps its times to about 32 digits,** which is more than it shows. So two things that show the
same time may not have tied, and a landing's time can differ from `fired_at + after` in its last bit.

**For "at once", use a rate such as `1e12`.** A run may fail with `:too_fast` if two events race, and each
one's rate times the time is over 1e26, even if their order wouldn't change any count.

**Some things are too close to put in order.** Adding a delay or a wait, however long, rounds the new time
by at most 3e-32 of itself. So two things keep their order if the gap between them is over 3e-32 of the
time for each delay and wait that led up to either. With ten of those, at two days in seconds, that's
5e-26 s. Closer things, even two that tie on paper by different sums, may go either way round with no
error. Two more limits come from using floats:

- A delay or an interruption's time is just the float that you gave, so delays of 0.1 and 0.2 end after
  one of 0.3.
- An event's wait is worked out to about 16 digits of its own length, and rounded again at each change of
  its rate.

## Speed and memory

A step costs at most about log(events) for each event that reads or consumes a counter that it changed.
Runs share their model, so declare it once for a whole study. `history` and `snapshots` are quicker than a
loop of `step`, and most of all for a model with up to 8 events, 8 delayed effects and 15 counters. Your
own `RandomSource` can speed a run up by providing `preview_numbers`. A run whose landings all find too
little takes up to about 2.5 times as long as one whose landings never do.

`summaries` goes at about the speed of `step`. Each period takes time and memory for every counter,
measure, event and name of a delayed effect. Of the interruptions' names, it only pays for those that
happened in it, though `==` on two summaries looks at them all. Beyond that, a happening takes no memory,
and only takes time for the counters that it names and the measures that read what it changed.

| Load | Time | Memory |
|-|-|-|
| 10,000 herds with 30,000 events, for 100 daily snapshots (bench/studies.stet) | 0.25 s | 40 MB |
| 100,000 runs of a machine shop for 720 hours, with all results kept (the same file) | 4.2 s | 850 MB |
| A step in a ring of queues, with 10, 1,000 and 100,000 events (test/scale.stet) | 0.12, 0.17, 0.75 µs | |
| Summing up a happening in a queue, beside 0 and 100,000 idle counters and measures (test/long_summary.stet) | 0.14, 0.16 µs | |

Most of that memory holds the results.
