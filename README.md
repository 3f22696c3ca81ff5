# awkward
Code with timeouts often passes on a perfect fake clock and fails on a real one. This Stet package runs your timer-driven code on a virtual clock, first on time and then with small *disturbances*: late timers, swapped ties, suspensions and jumps in the calendar. It reports which of them break your check, leave timers running or start an endless loop.

## Your first search
Add the package with `stet add PATH/TO/THIS/FOLDER testing/awkward`. It uses no ports, so it needs no grants.

Write your logic as a step function, which gets `:start` and then an event for each timer that fires. Things from outside, such as a reply, are timers too. Then give `explore` your program, how long it may run, and a check of its final state. Save this as call.stet:

```stet
import testing/awkward { Event, Limits, Program, Report, TimerId, VirtualClock }

type Alarm = reply | timeout
data Call { timeout: TimerId = 0, has_reply: Bool = false }

fn step(edit call: Call, event: Event<Alarm>, edit clock: VirtualClock<Alarm>) {
  match event {
    :start => {
      clock.set(:reply, after: 970ms)
      call.timeout = clock.set(:timeout, after: 1s)
    }
    :fired(:reply, _) => call.has_reply = clock.cancel(call.timeout)
    :fired(:timeout, _) => {}
  }
}

fn search() -> Report<Alarm> {
  program = Program { start: Call {}, step }
  awkward.explore(program, Limits { run_for: 10s }, call => call.has_reply)
}

fn main() { Console.print(search().summary()) }

test "the reply beats the timeout" { expect search().summary() == "no problems" }
```
`stet run call.stet` prints what it takes to break the check:
```output
1 finding from 44 plans:
- If reply (#0, deadline 970ms) is 30.001ms late, the check fails.
  To replay it: [Disturbance { timer: 0, kind: :late(30.001ms) }]
```
`stet test call.stet` fails, and its report has the same summary on one line, with escapes:
```failure
   left: "1 finding from 44 plans:\n- If reply (#0, deadline 970ms) is 30.001ms late, the check fails.\n  To replay it: [Disturbance \{ timer: 0, kind: :late(30.001ms) \}]"
  right: "no problems"
```
A *plan* is the list of disturbances in one run. A *finding* is a plan and the *problem* that it causes, which is a failed check, timers left running, a stall or a runaway. A run is *stalled* if timers keep firing while time stands still, and it's a *runaway* if it fires or sets too many in all. To see what happened, print `awkward.replay(program, limits, plan).timeline()`, as demo/main.stet does.

## Before you trust the answer
- **"No problems" isn't a proof.** The search disturbs every firing, but it only samples the sizes. By default a run has just one disturbance, and no [lag](#lag), so lateness that adds up is missed.
- **One problem can hide another.** A problem hides others of its kind that need more disturbances, and if two timers can leak, the report may name only one. So search again after each fix.
- **A timer that's pending at the end is a problem,** unless you say that the program is a [service](#services). If a service doesn't list the timers that it expects, its leaks go unseen.
- **A service whose timers die out passes, unless its check notices.** If a late heartbeat sets no more beats, the run just ends early as idle. So have your check count the beats, or look at the time of the last one.
- **A ticker that catches up can be called stalled.** After a suspension it fires all of its missed ticks at one instant, and that looks like a loop if there are more than `max_immediate_firings`. Raise that limit above `max_suspension` divided by the period, or lower `max_suspension`.
- **A panic in your step, check or list ends the search.** You get no report, and aren't told which plan caused it. To check a rule at every step, have the step record any breach in its state.
- **A long run is [slow to search](#what-a-search-costs),** and a test is stopped after 30 s. Start with a `run_for` that covers a few hundred firings at most.

## The calls
| Call | What it does |
|-|-|
| `explore(program, limits, check)` | Searches, and returns a report with `passed()`, `summary()`, `has(problem)` and `findings`. |
| `replay(program, limits, plan)` | Runs one plan. It fails if the limits don't allow the plan, or some of it never happens. |
| `run(program, limits)` | Runs once, on time. Like `replay`, it returns a run with its `state`, `ending`, `pending()`, `timeline()` and `ledger.timers`. |
| `program.expecting(labels_for)` | Returns the program with a list of the timers that it expects. |
| `program.left_running(run)` | Lists the timers that one of its runs left running. |
| `program.excused(run)` | Lists the pending timers of one of its runs that its list excused. |
| `clock.set(label, after)` | Sets a timer that fires once, and returns its id. |
| `clock.cancel(id)` | Cancels a timer, or returns false if it's no longer pending. |
| `clock.elapsed()`, `clock.now()` | Read elapsed time, which timers follow, and the calendar, which can jump. |
| `clock.finish()` | Says that the program is done, and ends the run. |

A finding has its `problem`, its `plan`, its run's `ending`, the timers `left_running()`, a `pending_count` and up to three `first_pending` timers. To get the rest of its pending timers, or those that were excused, replay its plan.

## Limits
| Field | Default | What it limits |
|-|-|-|
| `run_for` | required | A run's elapsed time, to which each lateness, suspension and lag adds its size once |
| `max_lateness` | 50ms | How long one timer is held back, while the others go on |
| `swaps_ties` | true | Whether a timer may go before another that's due at the same time |
| `max_suspension` | 1m | How long nothing fires, while both clocks go on |
| `max_jump_forward`, `max_jump_back` | 1h | How far the calendar moves in one jump. A sleep that stops elapsed time is a jump forward |
| `max_lag` | 0s (off) | How late every timer with a delay is, from some firing on |
| `max_disturbances` | 1 | How many of those one run may have |
| `max_immediate_firings` | 10,000 | How many timers may be set and fired at one instant, before the run is `:stalled` |
| `max_firings` | 1,000,000 | How many timers may fire in a run, before it's a `:runaway` |
| `max_timers` | 3,000,000 | How many timers may be set in a run, counting canceled ones, before it's a `:runaway` |

`starts_at` sets the calendar, which otherwise starts at 2000-01-01. To turn on just some kinds of disturbance, write `Limits { ..Limits.calm(10s), max_lateness: 5ms }`.

Limits apply to each disturbance, and not to their total, so two suspensions in a row can last twice `max_suspension`. Timers that became overdue in a suspension are tied, so a suspension and then a swap can fire a timeout before a reply that was due long before it.

Findings give their sizes to the microsecond, unless you set `round_to`. With `round_to: 1ms`, the first example's reply is 31ms late. A finding keeps all of its exact sizes if the round ones would pass a limit or wouldn't replay its problem.

## Services
A service is meant to have timers pending when its time runs out, and it's checked then. Say `runs_forever: true`, and give `expecting` a function that lists those timers' labels from the run's final state.

```stet
import testing/awkward { Event, Limits, Program, VirtualClock }

type Alarm = beat | probe
data Heart { last_beat: Duration = 0s }

fn step(edit heart: Heart, event: Event<Alarm>, edit clock: VirtualClock<Alarm>) {
  if event is :fired(:probe, _) { return }
  clock.set(:beat, after: 1s)
  if clock.elapsed() - heart.last_beat > 1020ms { clock.set(:probe, after: 1h) }
  heart.last_beat = clock.elapsed()
}

fn expected_timers(_heart: Heart) -> List<Alarm> { [:beat] }

fn main() {
  service = Program { start: Heart {}, step, runs_forever: true }.expecting(expected_timers)
  limits = Limits { ..Limits.calm(3500ms), max_lateness: 50ms }
  Console.print(awkward.explore(service, limits, _ => true).summary())
}
```
That finds the leak:
```output
3 findings from 19 plans:
- If beat (#0, deadline 1s) is 20.001ms late, timers are left running: probe (#2, deadline 3601.020001s).
  To replay it: [Disturbance { timer: 0, kind: :late(20.001ms) }]
  And 2 more like it, at other timers.
```
Each entry excuses one pending timer with an equal label, starting with the first that was set, so list a label twice to excuse two. Any other pending timer is left running, and a spare entry isn't a problem. The list only counts when a service runs out of time, so it excuses nothing after `finish`. Labels only need `==` if you give a list.

## Lag
On a busy machine every timer is a little late, and code that sets each timer from the one before falls further and further behind. Lateness holds back one timer at a time, so it misses that. Set `max_lag` when a chain of waits has to keep up with something else, as polls do under a timeout.

```stet
import testing/awkward { Event, Limits, Program, TimerId, VirtualClock }

type Alarm = poll | give_up
data Job { give_up: TimerId = 0, polls: Int = 0, has_given_up: Bool = false }

fn step(edit job: Job, event: Event<Alarm>, edit clock: VirtualClock<Alarm>) {
  match event {
    :start => {
      job.give_up = clock.set(:give_up, after: 2200ms)
      clock.set(:poll, after: 100ms)
    }
    :fired(:poll, _) => {
      job.polls += 1
      if job.polls < 20 { clock.set(:poll, after: 100ms) } else { clock.cancel(job.give_up) }
    }
    :fired(:give_up, _) => job.has_given_up = true
  }
}

fn main() {
  program = Program { start: Job {}, step }
  limits = Limits { ..Limits.calm(10s), max_lag: 20ms }
  Console.print(awkward.explore(program, limits, job => not job.has_given_up).summary())
}
```
That finds the drift:
```output
10 findings from 121 plans:
- If timers start to lag by 10.527ms just before poll (#1, deadline 100ms), the check fails.
  To replay it: [Disturbance { timer: 1, kind: :lag(10.527ms) }]
  And 9 more like it, at other timers.
```
A lag begins just before the timer that it names would fire, and lasts for the rest of the run. From then on, every timer that was set with a delay is due that much later. A run has one lag at most, which counts as one disturbance.

Leave room in `run_for`, since a lag lengthens the run by its size just once, however many timers it delays. If the work no longer fits, your check sees it unfinished, and its timers may be reported as left running.

## What the search covers
At each firing it tries each limit, the powers of ten below it, the delays that reach or just pass another timer's deadline, and the jump back to the step before. So a late timer is tried in every place among the others that it can reach, even among those that are only set because it's late, unless its longest lateness gets the run cut off.

A failure that needs some other narrow range of sizes can be missed, such as a suspension before a request that makes its reply land between two other timers. A lag isn't aimed at any deadline, and it never varies from timer to timer or ends.

The search shrinks what fails by bisection. Runaways are slow to shrink, so only the first of each *sort* is shrunk, where a sort is a problem with a sequence of kinds of disturbance. A summary shows the smallest finding of each sort by the sizes that are reported, so it may show a runaway that wasn't shrunk.

## What a search costs
Each plan is a whole run, and there are about 40 plans for each firing, or more when many timers are pending. So twice the firings take four times as long, and each extra disturbance multiplies the cost. These times are for a trivial step, with the default limits unless a row says otherwise. A built program takes about as long as an optimized test.

| Search | `stet test` | `stet test --optimized` |
|-|-:|-:|
| A ticker with 1,000 firings, whatever its period | 5 s | 1.5 s |
| The same with 2,000 | 20 s | 5 s |
| The same with 5,000 | 120 s | 30 s |
| The same with 30, and two disturbances | 3 s | 1.5 s |
| 500 timers that all tie | 13 s | 4 s |
| A ticker of 100ms that catches up, with 30 firings on time and two disturbances | 65 s | 16 s |
| The same with `max_suspension: 1s` | 3.5 s | 1 s |
| A wait of 100ms on the calendar, which polls every 1ms, with `run_for: 1h` | 105 s | 40 s |
| The same with `max_firings: 10_000` | 2 s | 1 s |

To give a test longer than 30 s, begin it with a line such as `set_time_limit(5m)`. To make it faster, run `stet test --optimized`, or search less, with a shorter `run_for` or fewer disturbances. A disturbance that adds firings costs more than the run on time suggests:
- A ticker that keeps to a schedule catches up on every tick that it missed. Lower `max_suspension` and `max_lateness`, and `max_jump_forward` if its schedule follows the calendar.
- A wait on the calendar is lengthened by a jump back. Lower `max_jump_back`, or `run_for`.
- A loop goes on until `max_firings`, `max_timers` or `max_immediate_firings`. Lower those to a little more than any healthy run needs, even a disturbed one.

Give a service's long list in the order in which its timers were set, or its cost can grow with the square of its length.

With small labels, a runaway takes 200 to 400 MB at the default limits, or more if a single step sets millions of timers. A finding takes under 1 KB, plus about 80 bytes for each timer that it leaves running, or little more than their labels if they were set together with one delay. So the 79,800 findings of 400 tied timers take 50 MB, or 350 MB if each leaves all 400 running.

## What's proved
The rules below are proved for a step function that makes any calls to the clock in any order, and a check and a list that can give any answer after any number of steps, with texts as labels (proved.stet). They're about calls that return, so they say nothing once your code panics.

**Timers**
- No timer fires before its deadline, and in an undisturbed run each one that fires does so exactly at its deadline.
- Only a pending timer fires, so none fires twice or after it's canceled.
- Your step is told of the start, and then of each firing: once, with the right id and label, and before the next timer fires. It's told of nothing else.
- Elapsed time never goes backward, and nothing that a step calls moves either clock.
- Every timer that was set stays in the ledger as fired, canceled or pending, and `pending()` lists just the pending ones. The history has each setting, firing and canceling once, and each disturbance in order.

**Disturbances**
- Every reported plan is within your limits, with one lag at most and no disturbance twice on one timer. `replay` says that a plan is beyond the limits just when it is. When it says that a disturbance never happened is only tested.
- A timer that fires is late by the lateness that it was given plus its lag, and beyond that by no more than the run's suspensions. So it's never later than `max_lateness`, plus `max_lag` if the run has a lag, plus `max_suspension` for each suspension in the run, and no timer is left waiting longer.
- A lag is never skipped or doubled. A timer with a delay that fires after the lag began has all of it, once. One that fired before, or that has no delay, has none.
- For a suspension, the proofs only limit how much delay it adds. It's only tested that it really holds timers up, and that no extra lag hides in that delay. What a swap does is only tested too.
- The calendar reads its start, plus elapsed time, plus the jumps so far. So it's never off by more than one limit for each jump in that direction.

**Endings**
- A run ends, as long as each of your steps does.
- It's only idle when no timer is pending, and only out of time when none is due within `run_for`, plus its lateness, its suspensions and its lag, counted once. It's only stalled when it has reached `max_immediate_firings`, and only a runaway when it has reached `max_firings` or passed `max_timers`.
- It never passes either limit on firings, and no timer fires once it has passed `max_timers`. It only ends as `:out_of_timers` if it hasn't reached `max_firings`. That a timer was about to fire when it was cut off is only tested.
- It's only tested that a run never ends as finished unless your step called `finish`.

**Timers left running**
- When a service with a list runs out of time, each pending timer is either excused by an entry of its own or left running, and never both. Of the timers with a label, as many are excused as the list has entries for it, starting with the first that was set.
- If a service with no list runs out of time, none is left running. After `finish`, or when any other program runs out of time, every pending timer is, whatever the list says. A run that's stalled or a runaway has none.

**The search**

Here a problem is *reported* if the report has some finding of its kind, which doesn't mean a finding for each bug.
- Replaying a finding succeeds, whether or not it's rounded, and gives the problem and the ending that were reported. It has as many timers pending, and the same first three. If that problem is timers left running, they're all the same ones.
- A problem that shows on time is reported.
- Unless the run on time was stalled or a runaway, each timer that fires in it is tried with the largest lateness, suspension, jumps and lag that your limits allow. If `replay` accepts one of those and shows a problem, that problem is reported.
- If any other plan that the search picks causes a problem, that problem is reported. Which smaller sizes, swaps and combinations it picks is only tested.
- Rounding takes each size up to the nearest multiple of the unit. It's done just when the round plan is within your limits, all happens and still causes the problem. That the search puts every finding through this step is only tested.
- `passed()` is true just when the report has no problem of any kind.

## What's checked at run time
- A step can't get hold of a second clock, but the prover can't tell that of a step that it hasn't seen. So a run checks that its clock's count of firings, plan and limits are the ones that it had, and the proofs about a whole run rely on that.
- The search checks each plan against the limits before it runs it, and again as it reports it. That check is proved to match the limits.

## What's only tested
- **The clock** is compared with a plain model on generated programs. That covers the order of ties and overdue timers, swaps, suspensions, `finish`, where a runaway is cut off, and that a disturbance happens when it gets its chance.
- **The plans that are tried** are compared with a search that replays every plan of up to three disturbances, on programs so small that no size is skipped. That covers swaps, lags, combinations, services with lists, that each distinct finding is reported once, and that a run that was cut off isn't disturbed further. The sizes below each limit are compared with a plain list of those promised above, and the places that a late timer reaches with a replay of every lateness.
- **Shrinking** has examples which check that each disturbance in a plan is shrunk, and generated programs check which runaways are shrunk, and that a shrunk, unrounded finding goes away when its last one is a microsecond smaller. Bisection may not find the smallest size of all, if a problem comes and goes as the size grows.
- **Rounding** is compared with a plain version on generated programs. That checks that it changes no finding's problem or place in the report, nor the count of plans.
- **Costs** are tested by counting the plans and the allocated bytes of small searches, and test/full_size.sh and slow/calendar_wait.sh check the answers and peak memory of large ones. The times above were measured by hand.
- **A step can't copy its clock,** make another or reach inside it, even in a test. The compiler refuses those, and test/one_clock.sh tries each way.
- **Labels with no `==`** are tried in an example with no list.
- **The words** of summaries and timelines, which finding a summary picks, and the default limits are tested by examples. Generated programs check that a summary says "no problems" just when there are none.
- **The examples above** are run by test/readme.sh, which compares their output with what's shown.

NOTES.md has the finer rules, and AGENTS.md says where the code and the tests are.
