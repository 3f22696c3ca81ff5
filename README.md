# awkward
Code with timeouts often passes on a perfect fake clock and fails on a real one. This Stet package runs your timer-driven code on a virtual clock: on time first, and then with late timers, swapped ties, suspensions, jumps in the calendar and, if you ask, a lag on every timer. It reports which small disturbances break your check, leave timers running, or start a loop that never lets time advance.

Add it with `stet add PATH/TO/THIS/FOLDER testing/awkward`. It uses no ports, so it needs no grants.

## An example
Write your logic as a step function. It gets `:start`, and then an event for each timer that fires. Things from outside, such as a reply, are timers too.

```stet
import testing/awkward { Event, Limits, Program, TimerId, VirtualClock }

type Alarm = reply | timeout
data Call { timeout: TimerId = 0, has_reply: Bool = false }

fn step(edit call: Call, event: Event<Alarm>, edit clock: VirtualClock<Alarm>) {
  match event {
    :start => {
      clock.set(:reply, after: 970ms)
      call.timeout = clock.set(:timeout, after: 1s)
    }
    :fired(:reply, _) => call.has_reply = clock.cancel(call.timeout)
    :fired(:timeout, _) => {}
  }
}

test "the reply beats the timeout" {
  program = Program { start: Call {}, step }
  report = awkward.explore(program, Limits { run_for: 10s }, call => call.has_reply)
  expect report.summary() == "no problems"
}
```
That test fails, and shows why:
```
1 finding from 44 plans:
- If reply (#0, deadline 970ms) is 30.001ms late, the check fails.
  To replay it: [Disturbance { timer: 0, kind: :late(30.001ms) }]
```
A *plan* is the list of disturbances in one run. demo/main.stet is a whole program, which also prints a run's timeline.

## The calls
| Call | What it does |
|-|-|
| `explore(program, limits, check)` | Searches, and calls `check` on each run's final state. Its report has `passed()`, `summary()`, `has(problem)` and `findings`, each with a `problem`, a `plan`, its run's `ending`, the timers `left_running()`, a `pending_count` and up to three `first_pending` timers. |
| `replay(program, limits, plan)` | Runs one plan. It fails if the limits don't allow the plan, or some of it never happens. |
| `run(program, limits)` | Runs once, on time. Like `replay`, it returns a run with its `state`, `ending`, `pending()`, `timeline()` and `ledger.timers`. |
| `program.expecting(labels_for)` | Returns the program with a list of the timers that it expects. See Services. |
| `program.left_running(run)` | Lists the timers that one of its runs left running. |
| `program.excused(run)` | Lists the pending timers of one of its runs that its list excused. |
| `clock.set(label, after)` | Sets a timer that fires once, and returns its id. |
| `clock.cancel(id)` | Cancels a timer, or returns false if it's no longer pending. |
| `clock.elapsed()`, `clock.now()` | Read elapsed time, which timers follow, and the calendar, which can jump. |
| `clock.finish()` | Says that the program is done, and ends the run. |

A timer that's pending when a run ends is reported as left running, unless the program is a service. To check a rule at every step, have the step record any breach in its state. A panic in your step, check or list isn't a finding: it ends the search, without saying which disturbance caused it.

A finding doesn't keep all of its run's pending timers, since a search may have very many findings. Replay it to get them:
```stet
replayed = awkward.replay(program, limits, finding.plan)
pending = replayed.pending()
excused = program.excused(replayed)
```

## Services
A service is meant to have timers pending when its time runs out. Say `runs_forever: true`, and give `expecting` a function that lists their labels from the run's final state. **If a service gives no list, its leaks go unseen:** it gets "no problems", however many timers are pending when its time runs out.

```stet
import testing/awkward { Event, Limits, Program, VirtualClock }

type Alarm = beat | probe
data Heart { last_beat: Duration = 0s }

fn step(edit heart: Heart, event: Event<Alarm>, edit clock: VirtualClock<Alarm>) {
  if event is :fired(:probe, _) { return }
  clock.set(:beat, after: 1s)
  if clock.elapsed() - heart.last_beat > 1020ms { clock.set(:probe, after: 1h) }
  heart.last_beat = clock.elapsed()
}

fn expected_timers(_heart: Heart) -> List<Alarm> { [:beat] }

test "only the heartbeat keeps running" {
  service = Program { start: Heart {}, step, runs_forever: true }.expecting(expected_timers)
  limits = Limits { ..Limits.calm(3500ms), max_lateness: 50ms }
  expect awkward.explore(service, limits, _ => true).summary() == "no problems"
}
```
That test fails too:
```
3 findings from 19 plans:
- If beat (#0, deadline 1s) is 20.001ms late, timers are left running: probe (#2, deadline 3601.020001s).
  To replay it: [Disturbance { timer: 0, kind: :late(20.001ms) }]
  And 2 more like it, at other timers.
```
- Each entry excuses one pending timer with an equal label, so list a label twice to excuse two. If more timers have it, those that were set first are excused. Any other pending timer is left running.
- An entry with no timer to excuse isn't a problem. An empty list excuses nothing.
- The list only counts when a program that runs for ever runs out of time. After `finish`, or without `runs_forever`, every pending timer is left running. A run that's stalled or a runaway is only reported as that.
- A finding's `left_running()` has the timers that its sentence names and counts. It's empty in a finding of any other problem.
- Labels only need `==` if you give a list.

## Lag
On a busy machine every timer is a little late, and code that sets each timer from the one before falls further and further behind. Lateness holds back one timer at a time, so it misses that. **Turn lag on, with `max_lag`, when a chain of waits has to keep up with something else:** polls or retries under a timeout, a lease that's renewed in steps, or ticks that are counted as time. It's off by default.

```stet
import testing/awkward { Event, Limits, Program, TimerId, VirtualClock }

type Alarm = poll | give_up
data Job { give_up: TimerId = 0, polls: Int = 0, has_given_up: Bool = false }

fn step(edit job: Job, event: Event<Alarm>, edit clock: VirtualClock<Alarm>) {
  match event {
    :start => {
      job.give_up = clock.set(:give_up, after: 2200ms)
      clock.set(:poll, after: 100ms)
    }
    :fired(:poll, _) => {
      job.polls += 1
      if job.polls < 20 { clock.set(:poll, after: 100ms) } else { clock.cancel(job.give_up) }
    }
    :fired(:give_up, _) => job.has_given_up = true
  }
}

test "twenty polls fit in the timeout" {
  program = Program { start: Job {}, step }
  limits = Limits { ..Limits.calm(10s), max_lag: 20ms }
  expect awkward.explore(program, limits, job => not job.has_given_up).summary() == "no problems"
}
```
That test finds the drift:
```
10 findings from 121 plans:
- If timers start to lag by 10.527ms just before poll (#1, deadline 100ms), the check fails.
  To replay it: [Disturbance { timer: 1, kind: :lag(10.527ms) }]
  And 9 more like it, at other timers.
```
- A lag begins just before the timer that it names would fire, and lasts for the rest of the run. Each pending timer becomes due that much later, and each that's set afterward is due that long after its deadline. Deadlines don't change.
- A timer that's set with no delay, or a negative one, never lags.
- A run has one lag at most, which counts as one disturbance. Lateness adds to it. A timer that's overdue after a suspension, even counting its lag, doesn't wait any longer.
- **Leave room in `run_for`.** A lag lengthens the run by its size just once, however many timers it delays. Work that no longer fits runs out of time, and is judged like any run that does: your check sees it unfinished, and its timers are left running unless a service's rules excuse them.

## Limits
| Field | Default | What it limits |
|-|-|-|
| `run_for` | required | A run's elapsed time, to which each lateness, suspension and lag adds its size once |
| `max_lateness` | 50ms | How long one timer is held back, while the others go on |
| `swaps_ties` | true | Whether a timer may go before another that's due at the same time |
| `max_suspension` | 1m | How long nothing fires, while both clocks go on |
| `max_jump_forward`, `max_jump_back` | 1h | How far the calendar moves in one jump. A sleep that stops elapsed time is a jump forward |
| `max_lag` | 0s (off) | How late every timer with a delay is, from some firing on |
| `max_disturbances` | 1 | How many of those one run may have |
| `max_immediate_firings` | 10,000 | How many timers may be set and fired at one instant, before the run is `:stalled` |
| `max_firings` | 1,000,000 | How many timers may fire in a run, before it's a `:runaway` |
| `max_timers` | 3,000,000 | How many timers may be set in a run, counting canceled ones, before it's a `:runaway` |

`starts_at` sets the calendar, which otherwise starts at 2000-01-01, and `round_to` gives findings in round numbers. To turn on just some kinds, write `Limits { ..Limits.calm(10s), max_lateness: 5ms }`.

- **`max_timers` is only looked at when a timer is about to fire.** So a step is never cut short, and a run with nothing more to fire ends as usual. A run that it cuts off ends as `:out_of_timers`, unless it has reached `max_firings` too, and then it's `:out_of_firings`.
- **Limits apply to each disturbance, not to their total.** So several suspensions with no step between them can together last longer than `max_suspension`, and two jumps can move the calendar twice as far as one.
- **Timers that became overdue in a suspension are tied,** whatever their deadlines. So a suspension and then a swap can fire a timeout before a reply that was due long before it.

## Round numbers
Sizes are given to the microsecond, unless you set `round_to` to the unit that you prefer. It's 0s (off) by default and in calm limits. It can't be negative, and needn't be a power of ten. With `Limits { run_for: 10s, round_to: 1ms }`, the first example gives:
```
1 finding from 44 plans:
- If reply (#0, deadline 970ms) is 31ms late, the check fails.
  To replay it: [Disturbance { timer: 0, kind: :late(31ms) }]
```
- After any shrinking, each lateness, suspension, jump and lag in a finding's plan is rounded up to a whole multiple of the unit. A size that's already a multiple stays.
- **A finding keeps all of its exact sizes if the round ones wouldn't replay it:** if one would pass its limit, if a disturbance would no longer happen, or if the problem would go away. So with `max_lateness: 35ms` and a unit of 10ms, that reply is still 30.001ms late. A limit that's a multiple of the unit is never passed.
- A rounded finding describes the run with its round sizes, so its timers and their deadlines are the ones that a replay gives. Deadlines, the times in a timeline and a plan that you give to `replay` aren't rounded.
- You get the same findings in the same order, from the same count of plans. Rounding costs at most one more run for each finding.
- A summary picks the smallest finding of each sort by the sizes that are reported, and a tie goes to the first. So it may show another finding than it does with rounding off.

## What the search covers
It disturbs every firing, but **it samples the sizes, so "no problems" isn't a proof.** It tries each limit, the powers of ten below it, the delays that reach or just pass another timer's deadline, and the jump back to the step before. Those deadlines include the ones that are only set because a timer is late, such as a retry's, so a late timer is tried in every place among the others that it can reach, unless its longest lateness gets the run cut off, which is reported. It isn't aimed at the timers that its own step sets, or that theirs go on to set, since those can't pass it. The search then shrinks what fails by bisection, to the microsecond. A failure that needs some other narrow range of sizes can be missed, such as a suspension before a request that makes its reply land between two other timers.

**Of the runaways, only the first finding of each sort is shrunk,** since each try is such a long run. A *sort* is a problem with a sequence of kinds of disturbance, such as a runaway after a jump back. A later one keeps the first sizes that the search found to cause it, so smaller ones may cause it too. It's still rounded, and it still replays. A summary goes by the sizes that are reported, so it may show a finding that wasn't shrunk, or pass over one that would have shrunk further.

**A lag is only tried at `max_lag` and the powers of ten below it,** and isn't aimed at any deadline. **All lagging timers lag alike,** so it doesn't find what needs a lag that varies from timer to timer, or one that ends.

**A problem hides others of its kind that need more disturbances,** until it's mended. So a timer that's left running on time hides a different one that lateness leaves. An excused timer is no problem, so it hides nothing.

## What a search costs
Each plan is a whole run, and there are about 40 plans for each firing, or more when many timers are pending. So twice the firings take four times as long, and each extra disturbance multiplies the cost. These times are for a trivial step, with the default limits unless a row says otherwise. A built program takes about as long as an optimized test.

| Search | `stet test` | `stet test --optimized` |
|-|-:|-:|
| A ticker with 1,000 firings, whatever its period | 5 s | 1.5 s |
| The same with 2,000 | 20 s | 5 s |
| The same with 5,000 | 120 s | 30 s |
| The same with 30, and two disturbances | 3 s | 1.5 s |
| 500 timers that all tie | 13 s | 4 s |
| A ticker of 100ms that catches up, with 30 firings on time and two disturbances | 65 s | 16 s |
| The same with `max_suspension: 1s` | 3.5 s | 1 s |
| A wait of 100ms on the calendar, which polls every 1ms, with `run_for: 1h` | 105 s | 40 s |
| The same with `max_firings: 10_000` | 2 s | 1 s |

**A test is stopped after 30 s.** To give it longer, begin it with a line such as `set_time_limit(5m)`. To make it faster, run `stet test --optimized`, which takes a few seconds more to build. Or give it less to search, with a shorter `run_for`, fewer disturbances, or just the kinds that you need on top of `Limits.calm`.

**A disturbance that adds firings costs more** than the run on time suggests, since each run with it is longer. With two disturbances, each added firing is disturbed too.
- A ticker that keeps to a schedule catches up on every tick that it missed. Lower `max_suspension` and `max_lateness`, and `max_jump_forward` if its schedule follows the calendar.
- A wait on the calendar is lengthened by a jump back. Lower `max_jump_back`, or `run_for`.
- A runaway goes on until `max_firings` or `max_timers`, and a stall until `max_immediate_firings`. Lower those to a little more than any healthy run needs, even a disturbed one, and the loop is reported much sooner.

A long list is cheapest in the order in which its timers were set. In another order, its cost can grow with the square of its length. With 2,000 different labels pending, a plain test of 100 firings took 1 s with the list in order, and 25 s with it backward.

**Memory.** With small labels, a runaway takes 200 to 400 MB at the default limits. It takes more if a single step sets millions of timers. A finding takes under 1 KB, plus the timers that it leaves running. Those take little more than their labels if they were set together with one delay, and otherwise about 80 bytes each. So the 79,800 findings of 400 tied timers take 50 MB, or 350 MB if each leaves all 400 running.

## What's proved
These are proved for a step function that makes any calls to the clock in any order, and a check and a list that can give any answer after any number of steps, with texts as labels (proved.stet). They're about calls that return, so they say nothing once your code panics.

**Timers**
- No timer fires before its deadline, and in an undisturbed run each one that fires does so exactly at its deadline.
- Only a pending timer fires, so none fires twice or after it's canceled.
- Your step is told of the start, and then of each firing: once, with the right id and label, and before the next timer fires. It's told of nothing else.
- Elapsed time never goes backward, and nothing that a step calls moves either clock.
- Every timer that was set stays in the ledger as fired, canceled or pending, and `pending()` lists just the pending ones. The history has each setting, firing and canceling once, and each disturbance in order.

**Disturbances**
- Every reported plan is within your limits, with one lag at most and no disturbance twice on one timer. `replay` says that a plan is beyond the limits just when it is. When it says that a disturbance never happened is only tested.
- A timer that fires is late by the lateness that it was given plus its lag, and beyond that by no more than the run's suspensions. So it's never later than `max_lateness`, plus `max_lag` if the run has a lag, plus `max_suspension` for each suspension in the run, and no timer is left waiting longer.
- A lag is never skipped or doubled. A timer with a delay that fires after the lag began has all of it, once. One that fired before, or that has no delay, has none.
- For a suspension, the proofs only limit how much delay it adds. It's only tested that it really holds timers up, and that no extra lag hides in that delay. What a swap does is only tested too.
- The calendar reads its start, plus elapsed time, plus the jumps so far. So it's never off by more than one limit for each jump in that direction.

**Endings**
- A run ends, as long as each of your steps does.
- It's only idle when no timer is pending, and only out of time when none is due within `run_for`, plus its lateness, its suspensions and its lag, counted once. It's only stalled when it has reached `max_immediate_firings`, and only a runaway when it has reached `max_firings` or passed `max_timers`.
- It never passes either limit on firings, and no timer fires once it has passed `max_timers`. It only ends as `:out_of_timers` if it hasn't reached `max_firings`. That a timer was about to fire when it was cut off is only tested.
- It's only tested that a run never ends as finished unless your step called `finish`.

**Timers left running**
- When a service with a list runs out of time, each pending timer is either excused by an entry of its own or left running, and never both. Of the timers with a label, as many are excused as the list has entries for it, starting with the first that was set.
- If a service with no list runs out of time, none is left running. After `finish`, or when any other program runs out of time, every pending timer is, whatever the list says. A run that's stalled or a runaway has none.

**The search**

A *problem* here is one of four kinds: a failed check, timers left running, a stall or a runaway. It's *reported* if the report has some finding of that kind. **That isn't a finding for each bug:** if two timers can leak, the report may name only one.
- Replaying a finding succeeds, whether or not it's rounded, and gives the problem and the ending that were reported. It has as many timers pending, and the same first three. If that problem is timers left running, they're all the same ones.
- A problem that shows on time is reported.
- Unless the run on time was stalled or a runaway, each timer that fires in it is tried with the largest lateness, suspension, jumps and lag that your limits allow. If `replay` accepts one of those and shows a problem, that problem is reported.
- If any other plan that the search picks causes a problem, that problem is reported. Which smaller sizes, swaps and combinations it picks is only tested.
- Rounding takes each size up to the nearest multiple of the unit. It's done just when the round plan is within your limits, all happens and still causes the problem. That the search puts every finding through this step is only tested.
- `passed()` is true just when the report has no problem of any kind.

## What's checked at run time
- A step can't get hold of a second clock, but the prover can't tell that of a step that it hasn't seen. So a run checks that its clock's count of firings, plan and limits are the ones that it had, and the proofs about a whole run rely on that.
- The search checks each plan against the limits before it runs it, and again as it reports it. That check is proved to match the limits.

## What's only tested
- **The clock,** against a plain model on generated programs: the order of ties and overdue timers, swaps, suspensions, `finish`, where a runaway is cut off, and that a disturbance happens when it gets its chance.
- **Which plans are tried,** against a search that replays every plan of up to three disturbances, on programs so small that no size is skipped. That covers swaps, lags, combinations, services with lists, that each distinct finding is reported once, and that a run that was cut off isn't disturbed further. The sizes below each limit are compared with a plain list of those promised above, and the places that a late timer reaches with a replay of every lateness.
- **Shrinking.** Examples check that each disturbance in a plan is shrunk, and generated programs check which runaways are shrunk, and that a shrunk, unrounded finding goes away when its last one is a microsecond smaller. Bisection may not find the smallest size of all, if a problem comes and goes as the size grows.
- **That rounding changes no finding's problem or place in the report, nor the count of plans.** Generated programs compare each rounded report with the exact one, rounded in a plain way.
- **Costs.** Tests count the plans and the allocated bytes of small searches, and test/full_size.sh checks the answers and peak memory of large ones. The times above were measured by hand.
- **That a step can't copy its clock, make another or reach inside it,** even in a test. The compiler refuses those, and test/one_clock.sh tries each way.
- **That a program with no list can use labels that have no `==`,** by an example.
- **The words** of summaries and timelines, which finding a summary picks, and the default limits, by examples. Generated programs check that a summary says "no problems" just when there are none.
