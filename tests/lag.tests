// A lag makes every timer a little late, for the rest of the run.
import awkward { Disturbance, Event, Limits, Problem, Program, TimerId, VirtualClock }
import ./helpers { at, found }
import ./programs { Diary, Sleeper, alarms, tick_if_late, ticker }

const one_lag = Limits { ..Limits.calm(10s), max_lag: 20ms }
const roomy = Limits { run_for: 10s, max_lag: 20ms, max_disturbances: 3 }

data Chain { polls: Int = 0, has_given_up: Bool = false }

// Timer 0 gives up after 2.2 s. Timers 1 to 20 are polls, and each is set by the one before.
fn chain() -> Program<Chain, Text> { Program { start: Chain {}, step: poll } }

fn poll(edit state: Chain, event: Event<Text>, edit clock: VirtualClock<Text>) {
  match event {
    :start => {
      clock.set("give_up", 2200ms)
      clock.set("poll", 100ms)
    }
    :fired("poll", _) => {
      state.polls += 1
      if state.polls < 20 { clock.set("poll", 100ms) } else { clock.cancel(0) }
    }
    :fired(_, _) => state.has_given_up = true
  }
}

fn is_in_time(state: Chain) -> Bool { not state.has_given_up }

test "a lag lengthens the run once, however many timers it delays" {
  run = awkward.replay(chain(), Limits { ..one_lag, run_for: 2100ms }, [at(1, :lag(10ms))])
  expect run.state.polls == 19 and run.ledger.timers[19].status == :fired(2090ms)
  expect run.ending == :out_of_time and run.ledger.elapsed == 2110ms
  expect chain().left_running(run).map(timer => (timer.label, timer.id, timer.deadline, timer.due))
    == [("give_up", 0, 2200ms, 2210ms), ("poll", 20, 2190ms, 2200ms)]
}

test "lateness can use up the margin that a lag leaves" {
  (lateness, passes) = each((10ms, false), (9999us, true))
  run = awkward.replay(chain(), roomy, [at(1, :lag(10ms)), at(20, :late(lateness))])
  expect is_in_time(run.state) == passes
}

fn b_cancels_c(edit diary: Diary, event: Event<Text>, edit clock: VirtualClock<Text>) {
  match event {
    :start => for (label, delay) in [("a", 100ms), ("b", 100ms), ("c", 105ms)] {
      clock.set(label, delay)
    }
    :fired(label, _) => {
      diary.push((label, clock.elapsed()))
      if label == "b" and clock.cancel(2) { diary.push(("canceled c", clock.elapsed())) }
    }
  }
}

test "lagging timers can be swapped, and canceled after their deadlines" {
  program = Program<Diary, Text> { start: [], step: b_cancels_c }
  run = awkward.replay(program, roomy, [at(0, :lag(10ms)), at(0, :overtaken_by(1))])
  expect run.state == [("b", 110ms), ("canceled c", 110ms), ("a", 110ms)]
}

fn firing_times(plan: [Disturbance]) -> List<Duration> {
  program = alarms([("a", 100ms), ("b", 200ms), ("c", 300ms)])
  awkward.replay(program, roomy, plan).state.sorted().map(line => line.1)
}

test "lateness adds to a lag, whichever comes first" {
  (lag, late) = (at(0, :lag(10ms)), at(0, :late(30ms)))
  (first, second) = each((lag, late), (late, lag))
  expect firing_times([first, second, at(1, :suspension(150ms))]) == [140ms, 360ms, 360ms]
}

test "after a suspension, a timer only waits for what's left of its lag" {
  expect firing_times([at(0, :suspension(105ms)), at(0, :lag(10ms))]) == [205ms, 210ms, 310ms]
}

test "a timer that's being held back lags too, unless it was set with no delay" {
  program = alarms([("now", 0s), ("a", 10ms), ("b", 20ms)])
  run = awkward.replay(program, roomy, [at(0, :late(30ms)), at(1, :late(30ms)), at(2, :lag(5ms))])
  expect run.state == [("b", 25ms), ("now", 30ms), ("a", 45ms)]
}

test "a lag can begin at a timer with no delay, which doesn't lag itself" {
  delay = each(0s, -1s)
  plan = [at(0, :lag(10ms))]
  expect awkward.replay(alarms([("now", delay), ("soon", 1us)]), one_lag, plan).state
    == [("now", 0s), ("soon", 10_001us)]

  spinning = awkward.replay(ticker(delay), one_lag, plan)
  expect spinning.ending == :stalled and spinning.ledger.elapsed == 0s
}

test "a timer at the very end of the run still fires, and later ones stay pending" {
  never_due = Duration.from_seconds(Int.max_value())
  program = alarms([("last", 10s), ("after", 10s + 1us), ("never", never_due)])
  run = awkward.replay(program, one_lag, [at(0, :lag(20ms))])
  expect run.state == [("last", 10_020ms)]
  expect run.pending().map(timer => timer.due) == [10_020_001us, never_due]
}

test "a run has one lag at most, which is above zero and within its limit" {
  twice = Limits { ..one_lag, max_disturbances: 2 }
  lag = at(1, :lag(1ms))
  expect awkward.replay(chain(), twice, [lag, at(each(1, 2), :lag(1ms))]) fails :beyond_limits
  expect awkward.replay(chain(), twice, [
    at(1, :lag(each(20_001us, 0s, -1ms))),
  ]) fails :beyond_limits

  expect awkward.replay(chain(), Limits { run_for: 10s }, [lag]) fails :beyond_limits
  expect not roomy.allows([lag, at(2, :late(1ms)), at(3, :lag(1ms))])
}

test "a lag never happens at a timer that's canceled first" {
  expect awkward.replay(chain(), Limits { ..one_lag, max_disturbances: 2 }, [
    at(0, :lag(1ms)),
  ]) fails :never_happened(Disturbance { timer: 0, .. })
}

test "the search finds lateness that adds up" {
  report = awkward.explore(chain(), one_lag, is_in_time)
  expect report.findings.map(finding => (finding.problem, finding.plan[0].timer))
    == List.filled_by(10, n => (Problem.check_failed, TimerId(n + 1)))

  expect report.findings[9].plan == [at(10, :lag(20ms))]
  expect report.summary().lines() == [
    "10 findings from 121 plans:",
    "- If timers start to lag by 10.527ms just before poll (#1, deadline 100ms), the check fails.",
    `  To replay it: [Disturbance { timer: 1, kind: :lag(10.527ms) }]`,
    "  And 9 more like it, at other timers.",
  ]

  expect awkward.explore(chain(), Limits { ..one_lag, max_lag: 10ms }, is_in_time).passed()
}

test "each lag that's found can be rounded" {
  report = awkward.explore(chain(), Limits { ..one_lag, round_to: 1ms }, is_in_time)
  sizes = [11ms, 12ms, 12ms, 13ms, 14ms, 15ms, 16ms, 17ms, 19ms, 20ms]
  expect report.plans_tried == 121
  expect found(report)
    == List.filled_by(10, n => (Problem.check_failed, [at(n + 1, :lag(sizes[n]))].list()))
}

fn tick_on_the_second(edit ticks: Int, event: Event<Text>, edit clock: VirtualClock<Text>) {
  if event is :fired(_, _) { ticks += 1 }
  clock.set("tick", 1s - clock.elapsed() % 1s)
}

test "a ticker that drifts loses a tick, and one that keeps to a schedule doesn't" {
  limits = Limits { ..one_lag, run_for: 5050ms }
  drifting = Program { ..ticker(1s), runs_forever: true }
  expect found(awkward.explore(drifting, limits, ticks => ticks == 5))
    == [(:check_failed, [at(0, :lag(12_501us))]), (:check_failed, [at(1, :lag(16_667us))])]

  scheduled = Program { ..drifting, step: tick_on_the_second }
  expect awkward.explore(scheduled, limits, ticks => ticks == 5).passed()
}

test "a problem that takes both a lag and lateness is found, in either order" {
  set_time_limit(120s)
  one = Limits { ..one_lag, max_lag: 10ms, max_lateness: 15ms }
  expect awkward.explore(chain(), one, is_in_time).passed()

  report = awkward.explore(chain(), Limits { ..one, max_disturbances: 2 }, is_in_time)
  expect report.findings.all(finding => finding.problem == :check_failed)
  pairs = report.findings.map(finding => (finding.plan[0].kind, finding.plan[1].kind))
  lag_first = pairs.count(pair => pair is (:lag(_), :late(_)))
  lag_last = pairs.count(pair => pair is (:late(_), :lag(_)))
  expect lag_first > 0 and lag_last > 0 and lag_first + lag_last == pairs.size
}

test "a loop that a lag starts is stalled" {
  program = tick_if_late(Sleeper { wakes: [("wake", 15ms)], period: 0s })
  report = awkward.explore(program, one_lag, _ => true)
  expect found(report) == [(:stalled, [at(0, :lag(15_001us))])]

  run = awkward.replay(program, one_lag, report.findings[0].plan)
  expect run.ending == :stalled and run.ledger.elapsed == 1s + 15_001us
}

fn one_poll(_state: Chain) -> List<Text> { ["poll"] }

test "work that a lag pushes past the end is left running, unless a service excuses it" {
  limits = Limits { ..one_lag, run_for: 2100ms }
  service = Program { ..chain(), runs_forever: true }
  expect awkward.explore(service, limits, _ => true).passed()

  (program, left): (Program<Chain, Text>, List<Text>) =
    each((chain(), ["give_up", "poll"]), (service.expecting(one_poll), ["give_up"]))
  finding = awkward.explore(program, limits, _ => true).findings[0]
  expect finding.plan == [at(1, :lag(5264us))]
  expect finding.left_running().map(timer => timer.label) == left
}
