// What a search costs. Time varies with the machine, so most of these count plans and
// allocated bytes.
import awkward { Event, Finding, Limits, Program, VirtualClock }
import sim
import ./costly { Slip, calendar_wait, check_crowd, tied_crowd }
import ./helpers { at }
import ./programs { alarms, ticker }

test "a wait that runs away at each of its polls costs a few long runs for each" {
  program = calendar_wait()
  limits = Limits { ..Limits.calm(1h), max_jump_back: 1s, max_firings: 1000 }
  long_run = sim.bytes_allocated(() => _ = awkward.replay(program, limits, [at(0, :jump_back(1s))]))
  search = sim.bytes_allocated(() => {
    report = awkward.explore(program, limits, _ => true)
    expect report.findings.size == 100
    for poll, finding in report.findings {
      expect finding.plan[0].timer == poll and finding.problem == :runaway
    }

    expect report.summary().lines()[1]
      == "- If the calendar jumps back 900.001ms just before poll (#0, deadline 1ms), "
        + "timers keep firing past max_firings: poll (#1000, deadline 1.001s)."
  })

  expect search / long_run < 5 * 100
}

// The bytes that it takes to hold a crowd's findings and to sum them up, for each finding.
fn bytes_per_finding(size: Size, slip: Slip) -> Int {
  limits = Limits {
    ..Limits.calm(10s),
    swaps_ties: true,
    max_immediate_firings: 2,
    max_firings: 70,
    max_timers: 200,
  }

  report = awkward.explore(tied_crowd(size, slip), limits, check_crowd)
  expect report.findings.size == size * (size - 1) / 2
  var copies = List<List<Finding<Int>>>()
  bytes = sim.bytes_allocated(() => {
    copies.push(copy report.findings)
    expect report.summary() != "no problems"
  })

  expect copies[0] == report.findings
  bytes / report.findings.size
}

test "whatever its problem, a finding only grows by the labels that a crowd leaves running" {
  slip = each(Slip.all)
  label_bytes = if slip is :finishes | :lists_none { 8 } else { 0 }
  bytes_per_timer = (bytes_per_finding(60, slip) - bytes_per_finding(20, slip)) / 40
  expect bytes_per_timer <= label_bytes
}

test "a fast ticker takes about as many plans as a slow one" {
  (period, max_lateness): (Duration, Duration) = each((1s, 50ms), (100us, 50ms), (1ms, 1s))
  program = Program { ..ticker(period), runs_forever: true }
  report = awkward.explore(program, Limits { run_for: period * 100, max_lateness }, _ => true)
  expect report.passed() and report.plans_tried <= 40 * 100 + 1
}

// Each timer sets the next. If `may_stall`, one that's a millisecond late starts a loop instead.
fn relay(
  edit deadline: Duration,
  event: Event<Size>,
  edit clock: VirtualClock<Size>,
  delays: [Duration],
  may_stall: Bool,
) {
  next = if event is :fired(position, _) { position + 1 } else { 0 }
  if may_stall and clock.elapsed() - deadline >= 1ms {
    clock.set(next, 0s)
  } else if delays.get(next) is some(delay) {
    deadline = clock.elapsed() + delay
    clock.set(next, delay)
  }
}

test "a timer with no other to pass is only made late by the powers of ten" (
  drawn: [u8; 12],
  may_stall: Bool,
) {
  delays = drawn.map(micros => 1us * micros)
  program = Program { start: 0s, step: relay(_, _, _, delays, may_stall) }
  limits = Limits { ..Limits.calm(1s), max_lateness: 1ms, max_immediate_firings: 20 }
  report = awkward.explore(program, limits, _ => true)
  expect report.has(:stalled) == may_stall and report.plans_tried == 1 + 4 * delays.size
}

// Each of these would take minutes if a firing cost as much as the timers that it has no use for.
test "a search of few plans doesn't take long over many timers" {
  (first, gap, swaps_ties, plans): (Duration, Duration, Bool, Int) = each(
    (2s, 1us, true, 1),           // Nothing is tied.
    (2s, 0s, false, 1),           // Everything is, but can't be swapped.
    (1s, 1us, true, 2),           // There's one tie, with the extra timer.
    (10s - 100ms, 1us, true, 1),  // Half of them outlast the run.
  )

  program = alarms(List.filled_by(200_000, n => ("alarm", first + gap * n)) + [("extra", 1s)])
  expect awkward.explore(program, Limits { ..Limits.calm(10s), swaps_ties }, _ => true).plans_tried
    == plans
}
