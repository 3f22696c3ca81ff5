// Which findings are shrunk, and how far.
import awkward { Disturbance, Event, Kind, Limits, Problem, Program, Run, VirtualClock }
import ./helpers { Plan, at, found, plans_that_fail_check }
import ./programs { Sleeper, alarms, tick_if_late }
import ./scripts { Request, Seen, Small, script_of, scripted }

data Stopwatch { started: Moment = Moment.epoch(), measured: Duration = 0s }

// It measures a second of work by the calendar.
fn measure(edit watch: Stopwatch, event: Event<Text>, edit clock: VirtualClock<Text>) {
  if event is :start {
    watch.started = clock.now()
    clock.set("work", 1s)
  }

  watch.measured = clock.now() - watch.started
}

test "each kind of disturbance is shrunk to the microsecond" {
  program = Program { start: Stopwatch {}, step: measure }
  limits = Limits { run_for: 10s }
  report = awkward.explore(program, limits, watch => 700ms < watch.measured < 1_012_345us)
  expect found(report) == [
    (:check_failed, [at(0, :late(12_345us))]),
    (:check_failed, [at(0, :suspension(12_345us))]),
    (:check_failed, [at(0, :jump_forward(12_345us))]),
    (:check_failed, [at(0, :jump_back(300ms))]),
  ]
}

const lateness_twice = Limits { ..Limits.calm(10s), max_lateness: 50ms, max_disturbances: 2 }

test "each disturbance in a plan is shrunk" {
  program = alarms([("a", 1s), ("b", 2s)])
  report = awkward.explore(program, lateness_twice, diary => {
    diary[0].1 < 1s + 12_345us or diary[1].1 < 2s + 23_456us
  })

  expect plans_that_fail_check(report) == [[at(0, :late(12_345us)), at(1, :late(23_456us))]]
}

test "a disturbance that follows a swap is shrunk" {
  program = alarms([("a", 1s), ("b", 1s), ("c", 2s)])
  limits = Limits { ..lateness_twice, swaps_ties: true }
  report = awkward.explore(program, limits, diary => {
    diary[0] != ("b", 1s) or diary[1] != ("a", 1s) or diary[2].1 < 2s + 12_345us
  })

  expect plans_that_fail_check(report) == [[at(0, :overtaken_by(1)), at(2, :late(12_345us))]]
}

// It looks at the order of firings and at both clocks, so any kind of disturbance can break it.
fn looks_normal(seen: Seen, usual: Seen, slack: Duration) -> Bool {
  seen.readings.size == usual.readings.size and every i in 0..seen.readings.size {
    (id, elapsed, now) = seen.readings[i]
    (usual_id, usual_elapsed, usual_now) = usual.readings[i]
    id == usual_id and elapsed - usual_elapsed <= slack and (now - usual_now).abs() <= slack
  }
}

fn shows(run: Run<Seen, Int>, problem: Problem, usual: Seen, slack: Duration) -> Bool {
  match problem {
    :stalled => run.ending == :stalled
    :runaway => run.ending is :out_of_firings | :out_of_timers
    :left_running => run.ledger.timers.any(timer => timer.status == :pending)
    :check_failed => not looks_normal(run.state, usual, slack)
  }
}

fn smaller(kind: Kind) -> Kind? {
  match kind {
    :late(size) if size > 1us => :late(size - 1us)
    :suspension(size) if size > 1us => :suspension(size - 1us)
    :jump_forward(size) if size > 1us => :jump_forward(size - 1us)
    :jump_back(size) if size > 1us => :jump_back(size - 1us)
    :lag(size) if size > 1us => :lag(size - 1us)
    else => none
  }
}

test "each finding replays, and doesn't if its last disturbance is a microsecond smaller" (
  first: [Small; 2],
  rest: [[Request; 1]; 3],
  room: Small,
  is_paired: Bool,
  may_lag: Bool,
) {
  set_time_limit(120s)
  program = scripted(script_of(first, rest), unit: 1s)
  allowed = Limits {
    run_for: 6s,
    max_lateness: 1500ms,
    max_suspension: 2s,
    max_jump_forward: 2s,
    max_jump_back: 3s,
    max_lag: if may_lag { 1200ms } else { 0s },
    max_disturbances: if is_paired { 2 } else { 1 },
    max_immediate_firings: 2,
  }

  usual = awkward.run(program, allowed).state
  slack = 900ms * room
  for finding in awkward.explore(
    program,
    allowed,
    seen => looks_normal(seen, usual, slack),
  ).findings {
    run = awkward.replay(program, allowed, finding.plan)
    expect shows(run, finding.problem, usual, slack) and finding.pending_count == run.pending().size
    expect finding.first_pending == run.pending().first_items(3)

    var plan = copy finding.plan
    last = plan.pop() else continue
    plan.push(Disturbance { timer: last.timer, kind: smaller(last.kind) else continue })
    milder = awkward.replay(program, allowed, plan)
    expect milder.ending == :stalled and finding.problem != :stalled
      or not shows(milder, finding.problem, usual, slack)
  }
}

data Waiter { steps: Size = 0, last_step: Moment = Moment.epoch(), upsets: Size = 0 }

// It waits a second for each tolerance, and is upset if the calendar is out by more than that.
// When it has been upset too often, it ticks for ever with this period.
fn wait_or_loop(
  edit waiter: Waiter,
  event: Event<Text>,
  edit clock: VirtualClock<Text>,
  tolerances: [Duration],
  patience: Size,
  period: Duration,
) {
  if event is :fired("wait", _) {
    if (clock.now() - waiter.last_step - 1s).abs() > tolerances[waiter.steps] { waiter.upsets += 1 }
    waiter.steps += 1
  }

  waiter.last_step = clock.now()
  if waiter.upsets >= patience {
    clock.set("tick", period)
  } else if waiter.steps < tolerances.size {
    clock.set("wait", 1s)
  }
}

// Any size but a power of ten or the limit takes a bisection to find, which is many runs.
test "of the runaways, only the first of each sort is shrunk, and every stall is" (
  drawn: [Small; 3],
) {
  set_time_limit(120s)
  (period, problem): (Duration, Problem) = each((1us, :runaway), (0s, :stalled))
  patience = each(1, 2)
  tolerances = drawn.map(n => 15us + 40us * n)
  program = Program { start: Waiter {}, step: wait_or_loop(_, _, _, tolerances, patience, period) }

  limits = Limits {
    run_for: 10s,
    max_lateness: 500us,
    max_suspension: 500us,
    max_jump_forward: 500us,
    max_jump_back: 500us,
    max_lag: if patience == 1 { 500us } else { 0s },  // One lag would hide every pair.
    max_disturbances: patience,
    max_immediate_firings: 5,
    max_firings: 20,
  }

  report = awkward.explore(program, limits, _ => true)
  expect report.has(problem)

  var sorts = Set<List<Text>>()
  for finding in report.findings {
    expect finding.problem == problem
    is_first = sorts.add(finding.plan.map(one => "{one.kind}".cut('(').0))
    for one in finding.plan {
      size = one.size() else panic("nothing here is tied")

      // A lag goes on, so it can upset any later wait too.
      end = if one.kind is :lag(_) { tolerances.size } else { one.timer + 1 }
      tolerance = tolerances[one.timer..end].min() else panic("it has its own wait")
      tried = if tolerance < 100us { 100us } else { 500us }
      expect size == if is_first or problem == :stalled { tolerance + 1us } else { tried }
    }
  }
}

fn runaway_plans(tolerances: List<Duration>, round_to: Duration) -> List<Plan> {
  program = Program { start: Waiter {}, step: wait_or_loop(_, _, _, tolerances, 1, 1ms) }
  limits = Limits { ..Limits.calm(10s), max_lateness: 50ms, max_firings: 100, round_to }
  awkward.explore(program, limits, _ => true).findings.map(finding => {
    expect finding.problem == :runaway
    finding.plan
  })
}

test "a lone runaway is shrunk to the microsecond" {
  expect runaway_plans([20ms], round_to: 0s) == [[at(0, :late(20_001us))]]
}

test "a runaway that isn't shrunk is still rounded" {
  expect runaway_plans([20ms, 2ms], round_to: 7ms) == [[at(0, :late(21ms))], [at(1, :late(14ms))]]
}

test "a summary may show a runaway that wasn't shrunk" {
  program = tick_if_late(Sleeper { wakes: [("a", 20ms), ("b", 2ms)] })
  limits = Limits { ..Limits.calm(10s), max_lateness: 50ms, max_firings: 100 }
  report = awkward.explore(program, limits, _ => true)
  expect found(report) == [(:runaway, [at(0, :late(20_001us))]), (:runaway, [at(1, :late(10ms))])]
  expect report.summary().lines()[..2] == [
    "2 findings from 13 plans:",
    "- If b (#1, deadline 2s) is 10ms late, timers keep firing past max_firings: "
      + "tick (#100, deadline 2.109s).",
  ]
}
