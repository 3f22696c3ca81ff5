// Runs that are cut off, as stalls or as runaways, and what a search does with them.
import awkward { Event, Limits, Problem, Program, VirtualClock }
import ./costly { storm }
import ./helpers { at, found, refuse_to_list }
import ./programs { Sleeper, alarms, tick_if_late, ticker }

const a_minute = Limits { run_for: 1m }
const ten_timers = Limits { run_for: 10s, max_timers: 10 }

test "a loop that never lets time advance is stalled" {
  run = awkward.run(ticker(each(0s, -1s)), a_minute)
  expect run.ending == :stalled and run.state == 10_000 and run.ledger.elapsed == 0s
}

fn multiply(edit _state: Int, _event: Event<Text>, edit clock: VirtualClock<Text>) {
  clock.set("left", 0s)
  clock.set("right", 0s)
}

test "a loop that doubles its timers is stalled too" {
  expect awkward.run(Program { start: 0, step: multiply }, a_minute).ending == :stalled
}

test "a crowd of timers with one deadline isn't a loop" {
  limits = Limits { run_for: 1m, max_immediate_firings: 2 }
  run = awkward.run(alarms([("a", 1s), ("b", 1s), ("c", 1s)]), limits)
  expect run.ending == :idle and run.state.size == 3
}

fn tick_and_echo(edit _state: Int, event: Event<Text>, edit clock: VirtualClock<Text>) {
  if event is :fired("tick", _) { clock.set("echo", 0s) } else { clock.set("tick", 1s) }
}

test "immediate firings are counted afresh at each instant" {
  limits = Limits { run_for: 5s, max_immediate_firings: 1 }
  expect awkward.run(Program { start: 0, step: tick_and_echo }, limits).ending == :out_of_time
}

fn echo_four_times(edit count: Int, _event: Event<Text>, edit clock: VirtualClock<Text>) {
  if count < 4 { clock.set("echo", 0s) }
  count += 1
}

test "a suspension starts the count of immediate firings afresh" {
  program = Program { start: 0, step: echo_four_times }
  tight = Limits { run_for: 10s, max_immediate_firings: 2 }
  expect awkward.run(program, tight).ending == :stalled

  // Timers 0 and 1 use up the first instant, and timer 3 is set and fired at the second.
  expect awkward.replay(program, tight, [at(2, :suspension(1us))]).ending == :idle
  expect awkward.replay(program, tight, [at(2, :late(1us))]).ending == :idle

  // A jump lets no time elapse.
  expect awkward.replay(program, tight, [at(2, :jump_forward(1h))]).ending == :stalled
}

test "a loop that barely lets time advance is cut off" {
  run = awkward.run(ticker(1us), Limits { run_for: 1m, max_firings: 500 })
  expect run.ending == :out_of_firings and run.state == 500
}

test "a run reaches the default limit of a million firings" {
  set_time_limit(120s)
  run = awkward.run(ticker(1us), a_minute)
  expect run.ending == :out_of_firings and run.state == 1_000_000
}

test "a storm is a runaway, which isn't checked, asked for its list or disturbed" {
  (max_firings, words): (Size, Text) =
    each((6, "timers keep being set past max_timers"), (5, "timers keep firing past max_firings"))

  service = Program { ..storm(3), runs_forever: true }.expecting(refuse_to_list)
  run = awkward.run(service, Limits { ..ten_timers, max_firings })
  expect run.ending == if max_firings == 5 { :out_of_firings } else { :out_of_timers }
  expect run.state == 5 and run.ledger.timers.size == 12 and service.left_running(run) == []

  report = awkward.explore(service, Limits { ..ten_timers, max_firings }, _ => false)
  expect report.has(:runaway) and report.findings[0].left_running() == []
  expect report.summary().lines() == [
    "1 finding from 1 plan:",
    "- Even on time, {words}: 1 (#5, deadline 20ms), 1 (#6, deadline 30ms), "
      + "2 (#7, deadline 30ms) and 4 more.",
  ]
}

// The start sets this many timers, and cancels all but the first few. It counts its firings.
fn burst(edit firings: Int, event: Event<Int>, edit clock: VirtualClock<Int>, set: Int, kept: Int) {
  if event is :fired(_, _) {
    firings += 1
    return
  }

  for label in 0..set {
    id = clock.set(label, 1s)
    if label >= kept { clock.cancel(id) }
  }
}

test "canceled timers count, but only when a timer is about to fire" {
  (set, kept, ending, firings): (Int, Int, awkward.Ending, Int) = each(
    (20, 0, :idle, 0),
    (20, 1, :out_of_timers, 0),
    (10, 10, :idle, 10),
    (11, 11, :out_of_timers, 0),
  )

  program = Program { start: 0, step: burst(_, _, _, set, kept) }
  run = awkward.run(program, ten_timers)
  expect run.ending == ending and run.state == firings and run.ledger.timers.size == set
  expect awkward.explore(program, ten_timers, _ => true).findings.map(finding => finding.problem)
    == if ending == :idle { [] } else { [:runaway] }
}

test "a run that passes max_timers in its last step runs out of time as usual" {
  run = awkward.run(ticker(1s), ten_timers)
  expect run.ending == :out_of_time and run.ledger.timers.size == 11
}

test "a run that would also stall is a runaway" {
  run = awkward.run(ticker(0s), Limits { ..ten_timers, max_immediate_firings: 10 })
  expect run.ending == :out_of_timers and run.state == 10
  expect run.timeline().contains("end: out_of_timers")
}

test "a loop that shows on time is reported, and ends the search" {
  limits = Limits { run_for: 10s, max_firings: 20_000 }
  (period, problem): (Duration, Problem) = each((0s, :stalled), (1us, :runaway))
  report = awkward.explore(ticker(period), limits, _ => false)
  expect found(report) == [(problem, [])] and report.plans_tried == 1
  expect Problem.all.filter(each_problem => report.has(each_problem)) == [problem]
}

// It sleeps a second, and then polls until the calendar agrees that the second has passed.
fn poll(edit wake_at: Moment, event: Event<Text>, edit clock: VirtualClock<Text>) {
  if event is :start {
    wake_at = clock.now() + 1s
    clock.set("sleep", 1s)
  } else if clock.now() < wake_at {
    clock.set("poll", 0s)
  }
}

test "a loop that only a jump starts is found" {
  program = Program { start: Moment.epoch(), step: poll }
  report = awkward.explore(program, Limits { run_for: 10s }, _ => true)
  expect found(report) == [(:stalled, [at(0, :jump_back(1us))])]
}

fn keep_to_schedule(edit steps: Int, _event: Event<Text>, edit clock: VirtualClock<Text>) {
  steps += 1
  clock.set("tick", 100ms * steps - clock.elapsed())
}

test "a ticker that catches up is called stalled, unless the limit leaves it room" {
  service = Program { start: 0, step: keep_to_schedule, runs_forever: true }
  limits = Limits { ..Limits.calm(300ms), max_suspension: 2s, max_immediate_firings: 10 }
  report = awkward.explore(service, limits, _ => true)
  expect report.plans_tried == 25
  expect found(report)
    == List.filled_by(3, timer => (Problem.stalled, [at(timer, :suspension(1100ms))].list()))

  expect report.findings[0].describe().ends_with(": tick (#11, deadline 1.2s).")
  expect awkward
    .explore(service, Limits { ..limits, max_immediate_firings: 20 }, _ => true)
    .passed()
}

test "a disturbed run that was cut off isn't disturbed further" {
  (period, problem): (Duration, Problem) = each((0s, :stalled), (1ms, :runaway))
  program = tick_if_late(Sleeper { wakes: [("wake", 0s)], period })
  limits = Limits {
    ..Limits.calm(10s),
    max_lateness: 1us,
    max_disturbances: 2,
    max_immediate_firings: 5,
    max_firings: 9,
  }

  report = awkward.explore(program, limits, _ => false)
  expect found(report) == [(:check_failed, []), (problem, [at(0, :late(1us))])]
  expect report.plans_tried == 2
}

// If its first timer is passed by the second, it ticks every microsecond for ever.
fn race_if_passed(edit is_done: Bool, event: Event<Text>, edit clock: VirtualClock<Text>) {
  match event {
    :start => for (label, delay) in [("first", 1s), ("second", 1s + 1us)] {
      clock.set(label, delay)
    }
    :fired("first", _) => is_done = true
    :fired("second", _) if is_done => {}
    :fired(_, _) => clock.set("tick", 1us)
  }
}

test "lateness isn't aimed at each deadline of a loop that it starts" {
  limits = Limits { ..Limits.calm(10s), max_lateness: 1ms, max_firings: 500 }
  report = awkward.explore(Program { start: false, step: race_if_passed }, limits, _ => true)
  expect found(report) == [(:runaway, [at(0, :late(2us))])]

  // Each timer gets the four powers of ten, and the first gets one size more, to pass the second.
  expect report.plans_tried == 1 + 5 + 4
}
