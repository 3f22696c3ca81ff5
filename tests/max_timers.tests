// Runs that are cut off for setting too many timers.
import awkward { Event, Limits, Program, VirtualClock }
import ./costly { storm }
import ./helpers { at, plans, refuse_to_list }
import ./programs { Sleeper, tick_if_late, ticker }

const limits = Limits { run_for: 10s, max_timers: 10 }

test "a storm is a runaway, which isn't checked, asked for its list or disturbed" {
  (max_firings, words): (Size, Text) =
    each((6, "timers keep being set past max_timers"), (5, "timers keep firing past max_firings"))

  service = Program { ..storm(3), runs_forever: true }.expecting(refuse_to_list)
  run = awkward.run(service, Limits { ..limits, max_firings })
  expect run.ending == if max_firings == 5 { :out_of_firings } else { :out_of_timers }
  expect run.state == 5 and run.ledger.timers.size == 12 and service.left_running(run) == []

  report = awkward.explore(service, Limits { ..limits, max_firings }, _ => false)
  expect report.has(:runaway) and report.findings[0].left_running() == []
  expect report.summary().lines() == [
    "1 finding from 1 plan:",
    "- Even on time, {words}: 1 (#5, deadline 20ms), 1 (#6, deadline 30ms), "
      + "2 (#7, deadline 30ms) and 4 more.",
  ]
}

// The start sets this many timers, and cancels all but the first few. It counts its firings.
fn burst(edit firings: Int, event: Event<Int>, edit clock: VirtualClock<Int>, set: Int, kept: Int) {
  if event is :fired(_, _) {
    firings += 1
    return
  }

  for label in 0..set {
    id = clock.set(label, 1s)
    if label >= kept { clock.cancel(id) }
  }
}

test "canceled timers count, but only when a timer is about to fire" {
  (set, kept, ending, firings): (Int, Int, awkward.Ending, Int) = each(
    (20, 0, :idle, 0),
    (20, 1, :out_of_timers, 0),
    (10, 10, :idle, 10),
    (11, 11, :out_of_timers, 0),
  )

  program = Program { start: 0, step: burst(_, _, _, set, kept) }
  run = awkward.run(program, limits)
  expect run.ending == ending and run.state == firings and run.ledger.timers.size == set
  expect awkward.explore(program, limits, _ => true).findings.map(finding => finding.problem)
    == if ending == :idle { [] } else { [:runaway] }
}

test "a run that passes max_timers in its last step runs out of time as usual" {
  run = awkward.run(ticker(1s), limits)
  expect run.ending == :out_of_time and run.ledger.timers.size == 11
}

test "a run that would also stall is a runaway" {
  run = awkward.run(ticker(0s), Limits { ..limits, max_immediate_firings: 10 })
  expect run.ending == :out_of_timers and run.state == 10
  expect run.timeline().contains("end: out_of_timers")
}

test "a runaway's sentence names the limit of the run with its reported size" {
  (round_to, size, words): (Duration, Duration, Text) =
    each((0s, 20_001us, "max_firings: tick (#8,"), (40ms, 40ms, "max_timers: tick (#5,"))

  only_late = Limits { ..Limits.calm(10s), max_lateness: 50ms, round_to }
  tight = Limits { ..only_late, max_firings: 8, max_timers: 10 }
  report = awkward.explore(tick_if_late(Sleeper { doubles_from: 40ms }), tight, _ => true)
  expect plans(report) == [[at(0, :late(size))]]
  expect report.findings[0].describe().contains(words)
}
