// A lag makes every timer a little late, for the rest of the run.
import awkward { Disturbance, Event, Limits, Program, VirtualClock }
import ./programs { Diary, alarms, at, ticker }

const one_lag = Limits { ..Limits.calm(10s), max_lag: 20ms }
const roomy = Limits { run_for: 10s, max_lag: 20ms, max_disturbances: 3 }

data Chain { polls: Int = 0, has_given_up: Bool = false }

// Timer 0 gives up after 2.2 s. Timers 1 to 20 are polls, and each is set by the one before.
fn chain() -> Program<Chain, Text> { Program { start: Chain {}, step: poll } }

fn poll(edit state: Chain, event: Event<Text>, edit clock: VirtualClock<Text>) {
  match event {
    :start => {
      clock.set("give_up", 2200ms)
      clock.set("poll", 100ms)
    }
    :fired("poll", _) => {
      state.polls += 1
      if state.polls < 20 { clock.set("poll", 100ms) } else { clock.cancel(0) }
    }
    :fired(_, _) => state.has_given_up = true
  }
}

fn is_in_time(state: Chain) -> Bool { not state.has_given_up }

test "a lag lengthens the run once, however many timers it delays" {
  run = awkward.replay(chain(), Limits { ..one_lag, run_for: 2100ms }, [at(1, :lag(10ms))])
  expect run.state.polls == 19 and run.ledger.timers[19].status == :fired(2090ms)
  expect run.ending == :out_of_time and run.ledger.elapsed == 2110ms
  expect chain().left_running(run).map(timer => (timer.label, timer.id, timer.deadline, timer.due))
    == [("give_up", 0, 2200ms, 2210ms), ("poll", 20, 2190ms, 2200ms)]
}

test "lateness can use up the margin that a lag leaves" {
  (lateness, passes) = each((10ms, false), (9999us, true))
  run = awkward.replay(chain(), roomy, [at(1, :lag(10ms)), at(20, :late(lateness))])
  expect is_in_time(run.state) == passes
}

fn b_cancels_c(edit diary: Diary, event: Event<Text>, edit clock: VirtualClock<Text>) {
  match event {
    :start => for (label, delay) in [("a", 100ms), ("b", 100ms), ("c", 105ms)] {
      clock.set(label, delay)
    }
    :fired(label, _) => {
      diary.push((label, clock.elapsed()))
      if label == "b" and clock.cancel(2) { diary.push(("canceled c", clock.elapsed())) }
    }
  }
}

test "lagging timers can be swapped, and canceled after their deadlines" {
  program = Program<Diary, Text> { start: [], step: b_cancels_c }
  run = awkward.replay(program, roomy, [at(0, :lag(10ms)), at(0, :overtaken_by(1))])
  expect run.state == [("b", 110ms), ("canceled c", 110ms), ("a", 110ms)]
}

fn firing_times(plan: [Disturbance]) -> List<Duration> {
  program = alarms([("a", 100ms), ("b", 200ms), ("c", 300ms)])
  awkward.replay(program, roomy, plan).state.sorted().map(line => line.1)
}

test "lateness adds to a lag, whichever comes first" {
  (lag, late) = (at(0, :lag(10ms)), at(0, :late(30ms)))
  (first, second) = each((lag, late), (late, lag))
  expect firing_times([first, second, at(1, :suspension(150ms))]) == [140ms, 360ms, 360ms]
}

test "after a suspension, a timer only waits for what's left of its lag" {
  expect firing_times([at(0, :suspension(105ms)), at(0, :lag(10ms))]) == [205ms, 210ms, 310ms]
}

test "a timer that's being held back lags too, unless it was set with no delay" {
  program = alarms([("now", 0s), ("a", 10ms), ("b", 20ms)])
  run = awkward.replay(program, roomy, [at(0, :late(30ms)), at(1, :late(30ms)), at(2, :lag(5ms))])
  expect run.state == [("b", 25ms), ("now", 30ms), ("a", 45ms)]
}

test "a lag can begin at a timer with no delay, which doesn't lag itself" {
  delay = each(0s, -1s)
  plan = [at(0, :lag(10ms))]
  expect awkward.replay(alarms([("now", delay), ("soon", 1us)]), one_lag, plan).state
    == [("now", 0s), ("soon", 10_001us)]

  spinning = awkward.replay(ticker(delay), one_lag, plan)
  expect spinning.ending == :stalled and spinning.ledger.elapsed == 0s
}

test "a timer at the very end of the run still fires, and later ones stay pending" {
  never_due = Duration.from_seconds(Int.max_value())
  program = alarms([("last", 10s), ("after", 10s + 1us), ("never", never_due)])
  run = awkward.replay(program, one_lag, [at(0, :lag(20ms))])
  expect run.state == [("last", 10_020ms)]
  expect run.pending().map(timer => timer.due) == [10_020_001us, never_due]
}

test "a run has one lag at most, which is above zero and within its limit" {
  twice = Limits { ..one_lag, max_disturbances: 2 }
  lag = at(1, :lag(1ms))
  expect awkward.replay(chain(), twice, [lag, at(each(1, 2), :lag(1ms))]) fails :beyond_limits
  expect awkward.replay(chain(), twice, [
    at(1, :lag(each(20_001us, 0s, -1ms))),
  ]) fails :beyond_limits

  expect awkward.replay(chain(), Limits { run_for: 10s }, [lag]) fails :beyond_limits
  expect not roomy.allows([lag, at(2, :late(1ms)), at(3, :lag(1ms))])
}

test "a lag never happens at a timer that's canceled first" {
  expect awkward.replay(chain(), Limits { ..one_lag, max_disturbances: 2 }, [
    at(0, :lag(1ms)),
  ]) fails :never_happened(Disturbance { timer: 0, .. })
}

test "a timeline shows a lag once, where it begins" {
  run = awkward.replay(ticker(4s), one_lag, [at(0, :lag(10ms))])
  expect run.timeline().lines() == [
    "        0s  set tick (#0, deadline 4s)",
    "        4s  ! timers start to lag by 10ms just before tick (#0, deadline 4s)",
    "     4.01s  fire tick (#0, deadline 4s)",
    "     4.01s  set tick (#1, deadline 8.01s)",
    "     8.02s  fire tick (#1, deadline 8.01s)",
    "     8.02s  set tick (#2, deadline 12.02s)",
    "    10.01s  end: out_of_time",
    "    10.01s  pending tick (#2, deadline 12.02s)",
  ]
}
