// What a search finds, mostly with one disturbance.
import awkward { Disturbance, Event, Limits, Problem, Program, TimerId, VirtualClock }
import sim
import tasks
import ./helpers { at, found, plans }
import ./programs { Diary, alarms, got_reply, request, ticker }

const calm = Limits.calm(10s)

test "a program with room to spare passes" {
  report = awkward.explore(request(900ms), Limits { run_for: 10s }, got_reply)
  expect report.passed() and report.plans_tried > 30
}

test "calm limits only run it on time" {
  report = awkward.explore(request(1s), calm, got_reply)
  expect report.passed() and report.plans_tried == 1
}

test "no disturbance is tried if none is allowed in a run" {
  limits = Limits { run_for: 10s, max_disturbances: 0 }
  expect awkward.explore(request(1s), limits, got_reply).plans_tried == 1
}

test "a late reply loses to its timeout, and is then left running" {
  limits = Limits { ..calm, max_lateness: 50ms }
  report = awkward.explore(request(970ms), limits, got_reply)
  plan: List<Disturbance> = [at(0, :late(30ms + 1us))]
  expect found(report) == [(:check_failed, plan), (:left_running, plan)]
  expect report.findings[1].left_running().map(timer => timer.label) == ["reply"]
}

test "lateness beyond the limit isn't reported" {
  limits = Limits { ..calm, max_lateness: 30ms }
  expect awkward.explore(request(970ms), limits, got_reply).passed()
}

test "a program that relies on the order of a tie is caught" {
  limits = Limits { ..calm, swaps_ties: true }
  program = alarms([("open", 1s), ("log", 1s), ("use", 1s)])
  report = awkward.explore(program, limits, diary => diary[0].0 != "use")
  expect found(report) == [(:check_failed, [at(0, :overtaken_by(2))])]
}

test "a problem that shows on time has no disturbance, and doesn't hide other problems" {
  limits = Limits { ..calm, swaps_ties: true }
  report = awkward.explore(request(1s), limits, _ => false)
  expect found(report) == [(:check_failed, []), (:left_running, [at(0, :overtaken_by(1))])]
}

test "a timer that outlasts the run is left running, unless the program runs for ever" {
  expect found(awkward.explore(ticker(1s), calm, _ => true)) == [(:left_running, [])]
  service = Program { ..ticker(1s), runs_forever: true }
  expect awkward.explore(service, Limits { run_for: 10s }, ticks => ticks == 10).passed()
}

test "a service is checked when its time runs out" {
  service = Program { ..ticker(1s), runs_forever: true }
  expect found(awkward.explore(service, calm, ticks => ticks == 9)) == [(:check_failed, [])]
}

test "a service in which nothing fires takes one plan, and is still checked" {
  service = Program { ..alarms([("later", 1h)]), runs_forever: true }
  limits = Limits { run_for: 10s }
  report = awkward.explore(service, limits, _ => true)
  expect report.passed() and report.plans_tried == 1
  expect awkward.explore(service, limits, _ => false).findings.map(finding => finding.describe())
    == ["Even on time, the check fails."]
}

test "a disturbed service is checked too" {
  service = Program { ..alarms([("a", 1s), ("later", 1h)]), runs_forever: true }
  limits = Limits { ..calm, max_lateness: 5ms }
  report = awkward.explore(service, limits, diary => diary[0].1 < 1002ms)
  expect found(report) == [(:check_failed, [at(0, :late(2ms))])]
}

test "even a service leaves timers running if it finishes" {
  service = Program { ..request(2s), runs_forever: true }
  expect found(awkward.explore(service, calm, _ => true)) == [(:left_running, [])]
}

test "every firing of a long run is disturbed, and each finding is kept" {
  set_time_limit(120s)
  program = alarms(List.filled_by(300, n => ("tick", 10ms * n)))
  limits = Limits { ..calm, max_lateness: 1us }
  report = awkward.explore(program, limits, diary => diary.all(line => line.1 % 10ms == 0s))
  expect found(report)
    == List.filled_by(300, timer => (Problem.check_failed, [at(timer, :late(1us))].list()))
}

test "each timer in a large tie gets to go first" {
  program = alarms(List.filled_by(30, n => ("{n}", 1s)))
  report = awkward.explore(program, Limits { ..calm, swaps_ties: true }, diary => diary[0].0 == "0")
  expect plans(report).sorted_by(plan => "{plan}")
    == List.filled_by(29, n => [at(0, :overtaken_by(n + 1))].list()).sorted_by(plan => "{plan}")
}

test "a window of a microsecond is found if it's at another timer's deadline" {
  limits = Limits { ..calm, max_lateness: 50ms }
  program = alarms([("a", 1s), ("b", 1_023_456us)])
  report = awkward.explore(program, limits, diary => diary[0].1 != diary[1].1)
  expect found(report) == [(:check_failed, [at(0, :late(23_456us))])]
}

data Payment { timeout: TimerId = 0, is_retrying: Bool = false, has_paid_twice: Bool = false }

// After a timeout it pauses and tries again. It pays twice if the first reply comes in that retry.
fn pay(edit payment: Payment, event: Event<Text>, edit clock: VirtualClock<Text>) {
  match event {
    :start => {
      clock.set("reply", 970ms)
      payment.timeout = clock.set("timeout", 1s)
    }
    :fired("reply", _) => {
      clock.cancel(payment.timeout)
      payment.has_paid_twice = payment.is_retrying
    }
    :fired("timeout", _) => clock.set("retry", 5ms)
    :fired("retry", _) => {
      payment.is_retrying = true
      clock.set("second reply", 10ms)
    }
    :fired(_, _) => payment.is_retrying = false
  }
}

test "a late timer is tried between timers that are only set because it's late" {
  program = Program { start: Payment {}, step: pay }
  report = awkward.explore(program, Limits { run_for: 10s }, payment => not payment.has_paid_twice)
  expect found(report) == [(:check_failed, [at(0, :late(35ms + 1us))])]
}

test "a timer is tried between those even if it takes a suspension to set them off" {
  program = Program { start: Payment {}, step: pay }
  limits = Limits { ..calm, max_lateness: 25ms, max_suspension: 22ms, max_disturbances: 2 }
  report = awkward.explore(program, limits, payment => not payment.has_paid_twice)
  expect found(report) == [(:check_failed, [at(0, :suspension(22ms)), at(0, :late(13ms + 1us))])]
}

fn panic_if_late(diary: Diary) -> Bool {
  if diary.any(line => line.1 > 2s) { panic("the last step was late") }
  true
}

test "a panic in the check ends the search, and gives no report" {
  program = alarms([("a", 1s), ("b", 2s)])
  expect awkward.explore(program, calm, panic_if_late).passed()

  sim.allow_panics(1)
  limits = Limits { ..calm, max_lateness: 50ms }
  expect tasks.isolated(
    () => awkward.explore(program, limits, panic_if_late).passed()
  ) fails tasks.StopReport { .. }
}
