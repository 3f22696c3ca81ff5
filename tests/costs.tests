// What a search costs. Time varies with the machine, so these count plans and allocated bytes.
import awkward { Disturbance, Event, Finding, Limits, Problem, Program, VirtualClock }
import sim
import ./costly { Slip, calendar_wait, check_crowd, tied_crowd }
import ./helpers { at }
import ./programs { ticker }
import ./scripts { Small }

test "a wait that runs away at each of its polls costs a few long runs for each" {
  program = calendar_wait()
  limits = Limits { ..Limits.calm(1h), max_jump_back: 1s, max_firings: 1000 }
  long_run = sim.bytes_allocated(() => _ = awkward.replay(program, limits, [at(0, :jump_back(1s))]))
  search = sim.bytes_allocated(() => {
    report = awkward.explore(program, limits, _ => true)
    expect report.findings.size == 100
    for poll, finding in report.findings {
      expect finding.plan[0].timer == poll and finding.problem == :runaway
    }

    expect report.summary().lines()[1]
      == "- If the calendar jumps back 900.001ms just before poll (#0, deadline 1ms), "
        + "timers keep firing past max_firings: poll (#1000, deadline 1.001s)."
  })

  expect search / long_run < 5 * 100
}

data Chain { steps: Size = 0, last_step: Moment = Moment.epoch(), upsets: Size = 0 }

// It waits a second for each tolerance, and is upset if the calendar is out by more than that.
// When it has been upset too often, it ticks for ever with this period.
fn wait_or_loop(
  edit chain: Chain,
  event: Event<Text>,
  edit clock: VirtualClock<Text>,
  tolerances: [Duration],
  patience: Size,
  period: Duration,
) {
  if event is :fired("wait", _) {
    if (clock.now() - chain.last_step - 1s).abs() > tolerances[chain.steps] { chain.upsets += 1 }
    chain.steps += 1
  }

  chain.last_step = clock.now()
  if chain.upsets >= patience {
    clock.set("tick", period)
  } else if chain.steps < tolerances.size {
    clock.set("wait", 1s)
  }
}

// Any size but a power of ten or the limit takes a bisection to find, which is many runs.
test "of the runaways, only the first of each sort is shrunk, and every stall is" (
  drawn: [Small; 3],
) {
  set_time_limit(120s)
  (period, problem): (Duration, Problem) = each((1us, :runaway), (0s, :stalled))
  patience = each(1, 2)
  tolerances = drawn.map(n => 15us + 40us * n)
  program = Program { start: Chain {}, step: wait_or_loop(_, _, _, tolerances, patience, period) }

  limits = Limits {
    run_for: 10s,
    max_lateness: 500us,
    max_suspension: 500us,
    max_jump_forward: 500us,
    max_jump_back: 500us,
    max_lag: if patience == 1 { 500us } else { 0s },  // One lag would hide every pair.
    max_disturbances: patience,
    max_immediate_firings: 5,
    max_firings: 20,
  }

  report = awkward.explore(program, limits, _ => true)
  expect report.has(problem)

  var sorts = Set<List<Text>>()
  for finding in report.findings {
    expect finding.problem == problem
    is_first = sorts.add(finding.plan.map(one => "{one.kind}".cut('(').0))
    for one in finding.plan {
      size = one.size() else panic("nothing here is tied")

      // A lag goes on, so it can upset any later wait too.
      end = if one.kind is :lag(_) { tolerances.size } else { one.timer + 1 }
      tolerance = tolerances[one.timer..end].min() else panic("it has its own wait")
      tried = if tolerance < 100us { 100us } else { 500us }
      expect size == if is_first or problem == :stalled { tolerance + 1us } else { tried }
    }
  }
}

fn runaway_plans(tolerances: List<Duration>, round_to: Duration) -> List<List<Disturbance>> {
  program = Program { start: Chain {}, step: wait_or_loop(_, _, _, tolerances, 1, 1ms) }
  limits = Limits { ..Limits.calm(10s), max_lateness: 50ms, max_firings: 100, round_to }
  awkward.explore(program, limits, _ => true).findings.map(finding => {
    expect finding.problem == :runaway
    finding.plan
  })
}

test "a lone runaway is shrunk to the microsecond" {
  expect runaway_plans([20ms], round_to: 0s) == [[at(0, :late(20_001us))]]
}

test "a runaway that isn't shrunk is still rounded" {
  expect runaway_plans([20ms, 2ms], round_to: 7ms) == [[at(0, :late(21ms))], [at(1, :late(14ms))]]
}

// The bytes that it takes to hold a crowd's findings and to sum them up, for each finding.
fn bytes_per_finding(size: Size, slip: Slip) -> Int {
  limits = Limits {
    ..Limits.calm(10s),
    swaps_ties: true,
    max_immediate_firings: 2,
    max_firings: 70,
    max_timers: 200,
  }

  report = awkward.explore(tied_crowd(size, slip), limits, check_crowd)
  expect report.findings.size == size * (size - 1) / 2
  var copies = List<List<Finding<Int>>>()
  bytes = sim.bytes_allocated(() => {
    copies.push(copy report.findings)
    expect report.summary() != "no problems"
  })

  expect copies[0] == report.findings
  bytes / report.findings.size
}

test "whatever its problem, a finding only grows by the labels that a crowd leaves running" {
  slip = each(Slip.all)
  label_bytes = if slip is :finishes | :lists_none { 8 } else { 0 }
  bytes_per_timer = (bytes_per_finding(60, slip) - bytes_per_finding(20, slip)) / 40
  expect bytes_per_timer <= label_bytes
}

test "a fast ticker takes about as many plans as a slow one" {
  (period, max_lateness): (Duration, Duration) = each((1s, 50ms), (100us, 50ms), (1ms, 1s))
  program = Program { ..ticker(period), runs_forever: true }
  report = awkward.explore(program, Limits { run_for: period * 100, max_lateness }, _ => true)
  expect report.passed() and report.plans_tried <= 40 * 100 + 1
}

// Each timer sets the next. If `may_stall`, one that's a millisecond late starts a loop instead.
fn relay(
  edit deadline: Duration,
  event: Event<Size>,
  edit clock: VirtualClock<Size>,
  delays: [Duration],
  may_stall: Bool,
) {
  next = if event is :fired(position, _) { position + 1 } else { 0 }
  if may_stall and clock.elapsed() - deadline >= 1ms {
    clock.set(next, 0s)
  } else if delays.get(next) is some(delay) {
    deadline = clock.elapsed() + delay
    clock.set(next, delay)
  }
}

test "a timer with no other to pass is only made late by the powers of ten" (
  drawn: [u8; 12],
  may_stall: Bool,
) {
  delays = drawn.map(micros => 1us * micros)
  program = Program { start: 0s, step: relay(_, _, _, delays, may_stall) }
  limits = Limits { ..Limits.calm(1s), max_lateness: 1ms, max_immediate_firings: 20 }
  report = awkward.explore(program, limits, _ => true)
  expect report.has(:stalled) == may_stall and report.plans_tried == 1 + 4 * delays.size
}
