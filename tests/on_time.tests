// Runs with no disturbance.
import awkward { Event, Limits, Program, TimerId, VirtualClock }
import sim
import tasks
import ./programs { alarms }

const a_minute = Limits { run_for: 1m }

test "timers fire at their deadlines, and ties in the order in which they were set" {
  run = awkward.run(alarms([("c", 2s), ("b", 1s), ("a", 2s), ("z", -5s)]), a_minute)
  expect run.state == [("z", 0s), ("b", 1s), ("c", 2s), ("a", 2s)]
  expect run.ending == :idle and run.pending().is_empty()
}

test "a program that sets no timers is idle at once" {
  run = awkward.run(alarms([]), a_minute)
  expect run.ending == :idle and run.ledger.elapsed == 0s
}

test "a timer at the very end of the run fires, and a later one stays pending" {
  never_due = Duration.from_seconds(Int.max_value())
  run = awkward.run(alarms([("last", 1m), ("after", 1m + 1us), ("never", never_due)]), a_minute)
  expect run.state == [("last", 1m)] and run.ending == :out_of_time
  expect run.pending().map(timer => timer.label) == ["after", "never"]
}

fn cancel_a_tie(edit second: TimerId, event: Event<Text>, edit clock: VirtualClock<Text>) {
  match event {
    :start => {
      clock.set("first", 1s)
      second = clock.set("second", 1s)
    }
    :fired(_, _) => clock.cancel(second)
  }
}

test "a timer that's canceled at the instant of its deadline doesn't fire" {
  run = awkward.run(Program<TimerId, Text> { start: 0, step: cancel_a_tie }, a_minute)
  expect run.ledger.timers.map(timer => timer.status) == [:fired(1s), :canceled(1s)]
}

fn finish_early(edit seen: Moment, event: Event<Text>, edit clock: VirtualClock<Text>) {
  seen = clock.now()
  match event {
    :start => for label in ["first", "second"] { clock.set(label, 5s) }
    :fired(_, _) => clock.finish()
  }
}

test "nothing fires after the program has finished" {
  run = awkward.run(Program { start: Moment.epoch(), step: finish_early }, a_minute)
  expect run.ending == :finished and run.pending().map(timer => timer.label) == ["second"]
}

fn finish_then_set(edit _state: Int, _event: Event<Text>, edit clock: VirtualClock<Text>) {
  clock.finish()
  clock.set("a", 0s)
}

test "a timer that's set after finish never fires, and is left running" {
  program = Program { start: 0, step: finish_then_set }
  run = awkward.run(program, Limits.calm(10s))
  expect run.ending == :finished and run.ledger.timers.map(timer => timer.status) == [:pending]

  report = awkward.explore(program, Limits.calm(10s), _ => true)
  expect report.findings.map(finding => finding.describe())
    == ["Even on time, timers are left running: a (#0, deadline 0s)."]
}

test "the calendar clock follows elapsed time from the start that's given" {
  limits = Limits { run_for: 1m, starts_at: Moment.from_seconds(100) }
  run = awkward.run(Program { start: Moment.epoch(), step: finish_early }, limits)
  expect run.state == Moment.from_seconds(105)
}

fn cancel_a_stranger(edit _state: Int, _event: Event<Text>, edit clock: VirtualClock<Text>) {
  clock.cancel(7)
}

test "canceling a timer that was never set is the program's bug" {
  sim.allow_panics(1)
  program = Program { start: 0, step: cancel_a_stranger }
  expect tasks.isolated(() => awkward.run(program, a_minute).state) fails tasks.StopReport { .. }
}
