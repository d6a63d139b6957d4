# Reviews

## 2027-01-08, of 6675d98

No bug was found. All of this was tried from a program that imports the package:

- 2,100 generated models of up to 260 events, with tied interruptions and short landings, against a
  simulator that keeps 150 digits. Histories, steps, snapshots and summaries all agreed.
- 100,000 generated formulas with few parentheses, against their known values, and odd names and text
  (a byte order mark, a NUL, other alphabets, counters named `if` and `inf`, 499 levels of nesting).
- Times that are unsorted, repeated, past, NaN, -0, 1e308 or infinite.
- 100,000 events that all tie, or all run at 1e12 from time 1e9; 100,000 amounts, delayed effects or terms
  in one event; and a million interruptions, snapshots or periods. No load took over 8 s.
- The demo and slow/importer.sh.

### For the owner to decide

README.md or NOTES.md names each of these, so they aren't counted as bugs. The worst is first.

1. **A landing that's short makes something from nothing, and nothing says so.** This is NOTES.md's open
   question, and an ordinary model meets it.
   - Start with 1,000 `healthy`. "infect", at the rate `healthy`, moves one to `incubating`, and after 3 its
     "onset" moves one from there to `sick`. "die", at `0.1 * incubating`, moves one from there to `dead`.
     With `random.new(1)` the run ends with 1,000 sick and 219 dead, so the herd has grown to 1,219,
     though the ticket's aim is counters that add up to the herd.
   - Likewise, 10 orders that each later move 1 `stock` to `shipped` ship 10 from a stock of 1.
   - A short landing looks like any other in a history and in a summary's `landed`. Should it be reported?
2. **A share can't be summed up once its total reaches 0.** Start with 0 `healthy` and 2 `sick`, who die at
   the rate `sick`, and measure `sick / (healthy + sick)`. `summaries([100.0])` fails at the last death, and
   the period's figures and totals are all lost. In a study, that drops just the runs that die out. Dividing
   by `max(1, healthy + sick)` avoids it, which README.md doesn't mention.
3. **Two interruptions at one time can stop a run between them.** With `cap` and `n` at 5 and the rate
   `cap - n`, set `cap` to 2 at time 1, and `n` to 2 in a second interruption at time 1. The run fails for
   good on a rate of -3 that would have lasted no time.
4. **A snapshot at `fired_at + after` can miss that landing.** An event at the rate 1 consumes one of 2
   `a`, and lands one `b` after 0.3. With `random.new(4)` it fires at 2.730850694285752, and adding 0.3 gives
   3.0308506942857516. The landing is at 3.030850694285752, so a snapshot at the sum has 1 `b`, and not 2.
