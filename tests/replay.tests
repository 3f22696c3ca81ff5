// What each disturbance does to a run, and when a plan never happens. Lag is in lag.tests.
import awkward { Disturbance, Event, Limits, Program, VirtualClock }
import ./helpers { at }
import ./programs { replay_alarms, ticker }

const limits = Limits { run_for: 10s, max_lateness: 2s, max_disturbances: 3 }

test "other timers pass one that's late" {
  expect replay_alarms([at(0, :late(1500ms))]) == [("b", 2s), ("c", 2s), ("a", 2500ms), ("d", 5s)]
}

test "a late timer that lands on another's deadline keeps the order in which they were set" {
  expect replay_alarms([at(0, :late(1s))]) == [("a", 2s), ("b", 2s), ("c", 2s), ("d", 5s)]
}

test "a tie can be swapped" {
  expect replay_alarms([at(1, :overtaken_by(2))]) == [("a", 1s), ("c", 2s), ("b", 2s), ("d", 5s)]
}

test "timers that fall due in a suspension fire together when it ends" {
  expect replay_alarms([at(0, :suspension(3s))]) == [("a", 4s), ("b", 4s), ("c", 4s), ("d", 5s)]
}

test "overdue timers are tied" {
  plan = [at(0, :suspension(3s)), at(0, :overtaken_by(2))]
  expect replay_alarms(plan) == [("c", 4s), ("a", 4s), ("b", 4s), ("d", 5s)]
}

test "a swap can't fire a timer that isn't due, has fired or doesn't exist" {
  swap = at(1, :overtaken_by(each(0, 1, 3, 99)))
  expect replay_alarms([swap]) fails :never_happened(_)
}

test "a swap can't fire a timer that's being held back" {
  expect replay_alarms([at(1, :late(1s)), at(2, :overtaken_by(1))]) fails :never_happened(_)
}

test "a plan that's out of order is refused" {
  missed = at(0, :late(1ms))
  expect replay_alarms([at(3, :late(1ms)), missed]) fails :never_happened(Disturbance {
    timer: 0,
    ..,
  })
}

test "a refusal names the first disturbance that never happened" {
  plan = [at(0, :late(1ms)), at(99, :late(1ms)), at(3, :late(1ms))]
  expect replay_alarms(plan) fails :never_happened(Disturbance { timer: 99, .. })
}

fn read_clocks(
  edit readings: List<(Duration, Moment)>,
  event: Event<Text>,
  edit clock: VirtualClock<Text>,
) {
  if event is :fired(_, _) { readings.push((clock.elapsed(), clock.now())) }
  if readings.size < 3 { clock.set("read", 1s) }
}

test "a jump moves the calendar for good, and leaves elapsed time and timers alone" {
  program = Program<List<(Duration, Moment)>, Text> { start: [], step: read_clocks }
  run = awkward.replay(program, limits, [at(0, :jump_back(1h)), at(2, :jump_forward(1m))])
  start = limits.starts_at
  expect run.state == [(1s, start + 1s - 1h), (2s, start + 2s - 1h), (3s, start + 3s - 59m)]
}

test "lateness and suspensions don't use up the run's time" {
  run = awkward.replay(ticker(1s), limits, [at(2, :suspension(1m)), at(9, :late(2s))])
  expect run.state == 10 and run.ledger.elapsed == 72s
}
