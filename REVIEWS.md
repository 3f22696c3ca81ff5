# Reviews

## 2027-01-07, at 0ef829e
I found no wrong answer. I found two searches that cost far more than their size suggests.

**What I tried,** from a program that imports the package:
- A clock written from README.md and NOTES.md, on 6,000 random programs with ties, cancels, loops and lists. It agreed on 127,000 replays of up to six disturbances, on refused plans, on 16,600 findings with and without rounding, and on 21,500 places that a late timer can reach.
- Units from 1us to 20,000 years, sizes up to 17,000 years, the longest and most negative delays, and labels that are floats, records with sets, or text with line breaks. The importing program also proves.
- The gaps that README.md and NOTES.md name, which are listed below with what happened, and the cost of long runs, crowds of timers and two disturbances.

### Bugs
1. **A service with a few hundred tied timers takes gigabytes.**
   - Input: the start sets N timers for 1s, labeled 0 to N - 1. Each firing records its label and sets that label again for 1h. It has `runs_forever: true`, and expects each label once. The limits are `Limits { ..Limits.calm(10s), swaps_ties: true }`, and the check is that the labels fired in order. Call `explore`, and then `summary()`.
   - Right: the four-line summary, in memory that an ordinary test machine has. The run has only 2N timers, and README.md gives 500 pending timers as a size that takes 5 s, with no word on memory.
   - Seen: the right summary, with a peak of 138 MB for N = 100, 1.1 GB for 200, 4.2 GB for 300 and 8.4 GB for 400. I didn't run 500.
2. **A wait of 100 polls takes five minutes to search.**
   - Input: the start notes `clock.now() + 100ms` as its target, and each step sets a 1ms timer while `clock.now()` is before the target. The limits are `Limits { run_for: 1h }`, and the check always passes.
   - Right: in seconds, a report that a jump back makes it run away. Waiting on the calendar is just the kind of mistake that the package is for. It has 100 firings on time, and README.md says that 1,000 take under a second.
   - Seen: the right report (100 findings from 10,962 plans), after 297 s with no output. A target of 20ms took 53 s, and one of 5ms took 12 s.

### For the owner to decide
These follow the written rules, but could hurt a user.
- **A correct ticker is reported as a loop.** One that keeps to a 5ms schedule, with `runs_forever` and `Limits { run_for: 1s }`, gets 200 findings that "time doesn't advance". It's only catching up after a suspension of 50.005s, and would stop. With a 10ms schedule it passes.
- **README.md's costs only hold if disturbances add few firings.** With two disturbances and 30 firings on time, a ticker that sets each tick from the last takes 0.7 s. One that keeps to a schedule takes 22 s with a period of 100ms, and 78 s with 50ms.
- **One leak hides another, even with the same number of disturbances.** A timer leaks `small` if it's over 5ms late, and `big` if it's over 40ms late. The report never names `big`. With a leak on time as well, it names neither.
- **A service with no list passes while it leaks.** That same program, with `runs_forever`, gets "no problems".
- **A jump in a narrow range is missed.** A check that fails for any jump forward from 2s to 9s gets "no problems", though a replay of 5s fails it.
- **A panic loses the whole report, and doesn't name its plan.** Rounding can be what causes it. Take a check that fails beyond 22ms of lateness, and a step that panics at exactly 30ms. It gets its finding with rounding off, and only the panic with a unit of 10ms.
- **A finding that can't be rounded doesn't say so** (the open question in NOTES.md). With the default limits and a unit of 100ms, no lateness is ever rounded.
- **The end of `run_for` can make a finding.** Twenty 100ms polls with no timeout, in 2.1s, are "left running" under a lag of 5.264ms. A 1s schedule that's checked for three ticks in 3.5s fails, since a suspension of 500ms lengthens the run.
- **Suspensions can add up.** With three disturbances and a limit of 1m, a replay went from 1s to 121s with no step.

## 2027-01-07, at 48737c3
A second look, at what the review above left out. I found no wrong answer either, and two more searches that cost far more than they should. Neither has the input of a bug above.

**What I tried,** from projects that add the package with `stet add`:
- The words. On 3,000 random programs with two disturbances, lists, rounding and `max_firings` from 0 to 13, each summary matched one that I built from its findings. The timelines of all 4,583 findings accounted for every timer, and agreed with their sentences.
- Changing one argument. Those reports stayed the same with the calendar started at 1970, just before it, and near each end of its range. With one disturbance, they lost only their findings of two.
- Pasting 222 "To replay it" lines back into code, with sizes from 1us to 15,000 years. Each compiled to its exact size.
- A search inside a step, a step with a bound argument, and `stet prove` in importers with eleven types of label.
- README.md's examples and costs under `stet test`, fast tickers, loops that fan out, long plans, and the named gaps that the review above didn't list.

### Bugs
1. **A message storm takes gigabytes to report, even on time.**
   - Input: there are N nodes. The start, as node 0, and then each firing, as the node in its label, sets a 10ms timer for each of the other nodes. That's a broadcast that forgets to drop repeats. The limits are `Limits { run_for: 10s }`, and the check always passes. Call `explore`, and then `summary()`.
   - Right: the two-line report of a runaway, in memory that an ordinary test machine has. A runaway is one of the four problems that the package reports, and `max_firings` says that it's there so that a run's record fits in memory. The search has just one plan.
   - Seen: the right summary, with a peak of 294 MB for N = 3, 1.4 GB for 10, 2.9 GB for 20 and 7.6 GB for 50. I didn't run more.
2. **One fast ticker takes minutes to search, though only one timer is ever pending.**
   - Input: every step sets one timer, always with the same period. It has `runs_forever: true`, and the check always passes. Take a period of 100us with `Limits { run_for: 200ms }`, or one of 1ms with `Limits { run_for: 2s, max_lateness: 1s }`. Each has 2,000 firings.
   - Right: "no problems" in about 5 s, from about 80,000 plans. README.md says that there are about 40 plans for each firing, "or more when many timers are pending". With a period of 1s and the default limits, 2,000 firings take 4.9 s and 76,001 plans.
   - Seen: "no problems" after 107 s and 1,817,607 plans for the first, and after 175 s and 3,071,107 plans for the second. With 1,000 firings of 100us, where README.md says "under a second", it took 16 s when built and 72 s in a test.

### For the owner to decide
These follow the written rules, but could hurt a user.
- **A leak's finding can name the healthy timer.** A service lists `[:beat, :watchdog]`, and each beat cancels the watchdog and sets a new one, but forgets to cancel when it's over 20ms late. The leaked timer is #1. The finding says "left running: watchdog (#7, …)", which is the live one, since the first that was set is excused.
- **A service whose heartbeat dies passes.** It lists `[:beat]`, and sets no more beats once one is over 20ms late. That run ends as idle after 1.021s of its 3.5s. The search says "no problems", unless the check counts the beats.
- **Raising `max_lag` can lose a finding.** Three chained 100ms timers mustn't end between two others, at 330ms and 335ms. A limit of 16ms finds a lag of 15ms. Limits of 20ms and 50ms get "no problems", though a replay of 16ms fails under both.
- **A suspension that moves a reply is missed.** A request at 100ms gets its reply 900ms later, which mustn't land between timers at 1020ms and 1030ms. With only suspensions allowed it's "no problems", though a replay of 25ms fails.
- **Rounding can swap one leak for another.** A timer leaks `small` if it's 5ms to 8ms late, and `big` beyond that. The report names only `small` with rounding off, and only `big` with a unit of 10ms.
- **README.md's costs are for a built program, but the package is for tests.** Under a plain `stet test`, 1,000 firings took 4.6 s, and 500 pending timers took 22 s. With 5,000 firings the test hit its limit of 30 s. README.md doesn't mention `--optimized` or `set_time_limit`.
- **A program that calls the package outside its tests has to prove the package's insides again.** Its first `stet prove` took over 80 s on four cores and saved 12 proofs for three types of label, or 24 for eight. Both passed.
- **A long plan is slow to replay.** Giving each firing of a ticker its own lateness took 0.1 s for 10,000 firings, 8 s for 100,000 and 95 s for 300,000.
- **A search of nothing passes.** A service whose first timer is due after `run_for` gets "no problems" from one plan, and the summary doesn't say that no timer fired.
