# Reviews

## 2027-01-07, at 0ef829e
I found no wrong answer. I found two searches that cost far more than their size suggests.

**What I tried,** from a program that imports the package:
- A clock written from README.md and NOTES.md, on 6,000 random programs with ties, cancels, loops and lists. It agreed on 127,000 replays of up to six disturbances, on refused plans, on 16,600 findings with and without rounding, and on 21,500 places that a late timer can reach.
- Units from 1us to 20,000 years, sizes up to 17,000 years, the longest and most negative delays, and labels that are floats, records with sets, or text with line breaks. The importing program also proves.
- The gaps that README.md and NOTES.md name, which are listed below with what happened, and the cost of long runs, crowds of timers and two disturbances.

### Bugs
1. **A service with a few hundred tied timers takes gigabytes.**
   - Input: the start sets N timers for 1s, labeled 0 to N - 1. Each firing records its label and sets that label again for 1h. It has `runs_forever: true`, and expects each label once. The limits are `Limits { ..Limits.calm(10s), swaps_ties: true }`, and the check is that the labels fired in order. Call `explore`, and then `summary()`.
   - Right: the four-line summary, in memory that an ordinary test machine has. The run has only 2N timers, and README.md gives 500 pending timers as a size that takes 5 s, with no word on memory.
   - Seen: the right summary, with a peak of 138 MB for N = 100, 1.1 GB for 200, 4.2 GB for 300 and 8.4 GB for 400. I didn't run 500.
2. **A wait of 100 polls takes five minutes to search.**
   - Input: the start notes `clock.now() + 100ms` as its target, and each step sets a 1ms timer while `clock.now()` is before the target. The limits are `Limits { run_for: 1h }`, and the check always passes.
   - Right: in seconds, a report that a jump back makes it run away. Waiting on the calendar is just the kind of mistake that the package is for. It has 100 firings on time, and README.md says that 1,000 take under a second.
   - Seen: the right report (100 findings from 10,962 plans), after 297 s with no output. A target of 20ms took 53 s, and one of 5ms took 12 s.

### For the owner to decide
These follow the written rules, but could hurt a user.
- **A correct ticker is reported as a loop.** One that keeps to a 5ms schedule, with `runs_forever` and `Limits { run_for: 1s }`, gets 200 findings that "time doesn't advance". It's only catching up after a suspension of 50.005s, and would stop. With a 10ms schedule it passes.
- **README.md's costs only hold if disturbances add few firings.** With two disturbances and 30 firings on time, a ticker that sets each tick from the last takes 0.7 s. One that keeps to a schedule takes 22 s with a period of 100ms, and 78 s with 50ms.
- **One leak hides another, even with the same number of disturbances.** A timer leaks `small` if it's over 5ms late, and `big` if it's over 40ms late. The report never names `big`. With a leak on time as well, it names neither.
- **A service with no list passes while it leaks.** That same program, with `runs_forever`, gets "no problems".
- **A jump in a narrow range is missed.** A check that fails for any jump forward from 2s to 9s gets "no problems", though a replay of 5s fails it.
- **A panic loses the whole report, and doesn't name its plan.** Rounding can be what causes it. Take a check that fails beyond 22ms of lateness, and a step that panics at exactly 30ms. It gets its finding with rounding off, and only the panic with a unit of 10ms.
- **A finding that can't be rounded doesn't say so** (the open question in NOTES.md). With the default limits and a unit of 100ms, no lateness is ever rounded.
- **The end of `run_for` can make a finding.** Twenty 100ms polls with no timeout, in 2.1s, are "left running" under a lag of 5.264ms. A 1s schedule that's checked for three ticks in 3.5s fails, since a suspension of 500ms lengthens the run.
- **Suspensions can add up.** With three disturbances and a limit of 1m, a replay went from 1s to 121s with no step.
