# Reviews

## 2027-01-08, of 6675d98

No bug was found. All of this was tried from a program that imports the package:

- 2,100 generated models of up to 260 events, with tied interruptions and short landings, against a
  simulator that keeps 150 digits. Histories, steps, snapshots and summaries all agreed.
- 100,000 generated formulas with few parentheses, against their known values, and odd names and text
  (a byte order mark, a NUL, other alphabets, counters named `if` and `inf`, 499 levels of nesting).
- Times that are unsorted, repeated, past, NaN, -0, 1e308 or infinite.
- 100,000 events that all tie, or all run at 1e12 from time 1e9; 100,000 amounts, delayed effects or terms
  in one event; and a million interruptions, snapshots or periods. No load took over 8 s.
- The demo and slow/importer.sh.

### For the owner to decide

README.md or NOTES.md names each of these, so they aren't counted as bugs. The worst is first.

1. **A landing that's short makes something from nothing, and nothing says so.** This is NOTES.md's open
   question, and an ordinary model meets it.
   - Start with 1,000 `healthy`. "infect", at the rate `healthy`, moves one to `incubating`, and after 3 its
     "onset" moves one from there to `sick`. "die", at `0.1 * incubating`, moves one from there to `dead`.
     With `random.new(1)` the run ends with 1,000 sick and 219 dead, so the herd has grown to 1,219,
     though the ticket's aim is counters that add up to the herd.
   - Likewise, 10 orders that each later move 1 `stock` to `shipped` ship 10 from a stock of 1.
   - A short landing looks like any other in a history and in a summary's `landed`. Should it be reported?
2. **A share can't be summed up once its total reaches 0.** Start with 0 `healthy` and 2 `sick`, who die at
   the rate `sick`, and measure `sick / (healthy + sick)`. `summaries([100.0])` fails at the last death, and
   the period's figures and totals are all lost. In a study, that drops just the runs that die out. Dividing
   by `max(1, healthy + sick)` avoids it, which README.md doesn't mention.
3. **Two interruptions at one time can stop a run between them.** With `cap` and `n` at 5 and the rate
   `cap - n`, set `cap` to 2 at time 1, and `n` to 2 in a second interruption at time 1. The run fails for
   good on a rate of -3 that would have lasted no time.
4. **A snapshot at `fired_at + after` can miss that landing.** An event at the rate 1 consumes one of 2
   `a`, and lands one `b` after 0.3. With `random.new(4)` it fires at 2.730850694285752, and adding 0.3 gives
   3.0308506942857516. The landing is at 3.030850694285752, so a snapshot at the sum has 1 `b`, and not 2.

## 2027-01-08, of 96787df

One bug was found. This review looked where the last one didn't, mostly from a program that imports the
package:

- Chains of delays from 1 to 86,400 that are joined by an "at once" event, at rates from 1e6 to 1e18.
  That found the bug.
- A source whose previews are wrong, and runs that are fed a few numbers at a time, some of them bad, in
  models of 2 to 2,502 events. Each gave the history of a plain run.
- A queue with a fixed service time, summed up over 14 million customers in each of 8 tasks. Its means
  agreed with queueing theory.
- Five million landings that wait at once, most of them booked out of order, which took 3 s.
- Parameters from 5e-324 to 1.8e308 put in a formula's text, rates that should reach exactly 0, copies
  of a run, and three years of hourly interruptions and periods.
- A release of the importing program, which printed what its plain build did. The package's own tests
  also passed as JavaScript and as Wasm, apart from one that can't run as Wasm here.

### Bugs

1. **After long delays, a landing can come before one that's due earlier, and the counts end up wrong.**
   It takes an "at once" event at the rate that README.md recommends, and nothing reports it.

   **Input.** Time is in seconds. An order takes a day to make and a day to pack, and a truck calls two
   days after the order, and takes what's on the dock.

   ```stet
   var shop = Model.new()
   shop.add_counter("orders", 1)
   shop.add_counter("made", 0)
   shop.add_counter("dock", 0)
   shop.add_event(Event {
     name: "order",
     rate: "0.0001",
     consumes: [("orders", 1)],
     delayed: [
       Delayed { name: "make", after: 86400.0, produces: [("made", 1)] },
       Delayed { name: "truck", after: 172800.0, consumes: [("dock", 1)] },
     ],
   })
   shop.add_event(Event {
     name: "start",
     rate: "1e12",
     consumes: [("made", 1)],
     delayed: [Delayed { name: "pack", after: 86400.0, produces: [("dock", 1)] }],
   })
   var run = Simulation.new(shop, Numbers.new([0.25, 0.5, 0.5, 0.5]))
   history = run.history()
   ```

   **The right answer** is "truck" and then "pack", which leaves 1 in `dock`, whatever the random numbers
   are. If the order is at t, "truck" is due at t + 172,800, and "pack" at that time plus the wait of
   "start", which is 6.9e-13 here. Even a tie would go to "truck", which was booked first. NOTES.md's rule
   6 and README.md's "Order" say that whatever is due first happens next. README.md also says that a run
   keeps its times to about 32 digits, and these two differ in the 18th. NOTES.md lets a landing's time be
   one float from `fired_at + after`, but doesn't let two landings change places.

   **What it did.** "pack" landed at 175676.8207245178, and "truck" after it, at the same shown time, so
   `dock` ended at 0.
   - With `random.new(0)`, even the shown times are the wrong way round: "pack" is at 181994.53225835564,
     and "truck" at 181994.53225835567.
   - Of the seeds 0 to 99,999, **35,458 end with the wrong count.** It's as many by `step`, `history`,
     `snapshots` and `summaries`, and with 20 idle events added.
   - Shorter delays make it rarer. With stages of d, the truck at 2d and orders at the rate 1/d, the wrong
     runs in 100,000 were 10,045 for d = 86,400, 916 for 3,600, 14 for 60, 6 for 24 and none for 1.
   - A faster "start" makes it commoner. At 1e18, 17,240 were wrong for d = 1, and none failed with
     `:too_fast`.

### For the owner to decide

The last review's four are still open. These also follow from what README.md or NOTES.md says, so they
aren't counted as bugs. The worst is first.

1. **Copies of a run that get new random numbers still share their next firing.** Two events at the rate 1
   compete for one item. Start a run with `random.new(1)`, copy it three times, and set each copy's
   `source` to `random.stream(7, i)`. In all three, the second event wins at 0.7348792139125746, since
   each clock keeps the number that it already took. So a study that branches from one warm-up sees too
   little spread. `source` can be set, and the comment on `Simulation` says that a copy "carries on
   independently".
2. **A rate that's 0 on paper may not be 0 in floats.** Start `n` at 1, and let an event produce one more.
   At the rate `0.3 - 0.1 * n`, the run fails when `n` is 3, on a rate of -5.6e-17. At `0.9 - 0.3 * n`, it
   doesn't finish at 3 either: it fires again at the time 7.7e15, and then fails. Writing `0.1 * (3 - n)`
   is exact at 3, which README.md doesn't mention.
3. **A negative parameter in a formula's text loses to `^`.** README.md says to put parameters in the
   text. With `p` at -3, `"{p}^2"` gives -9 and not 9, and a measure accepts that without a word.
4. **Giving each interruption its own name makes summaries take a lot of memory.** With hourly
   interruptions named "hour 0", "hour 1" and so on, hourly summaries take 590 MB for one year, and 5.2 GB
   and 5 s for three. Under one name, three years take 13 MB and 0.05 s.
