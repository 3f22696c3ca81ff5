// Looks for the disturbances that give a program a problem that it doesn't have on time.

import ./choices { choices }
import ./disturbances { Disturbance }
import ./limits { Limits, is_within }
import ./reports { Finding, Problem, Report }
import ./runs { Program, Run, play }

pub fn explore<State: Owned + Copy, Label: Owned + Copy>(
  program: Program<State, Label>,
  limits: Limits,
  check: pure fn(State) -> Bool,
) -> Report<Label> {
  claim result.limits == limits

  var report = Report<Label>.new(limits), seen = Set<(Problem, List<Disturbance>)>()
  on_time = play(program, limits, [])
  report.count_plan()
  known = problems(program, on_time, check)
  for problem in known {
    report.add(Finding { problem, plan: [], pending: on_time.pending() })
  }

  if on_time.was_cut_off() { return report }

  for choice in choices(on_time.ledger, limits) {
    plan: List<Disturbance> = [choice]
    if not limits.allows(plan) { continue }
    run = play(program, limits, plan)
    report.count_plan()
    for problem in problems(program, run, check) {
      if not known.has(problem) and seen.add((problem, plan.map(one => one.shape()))) {
        report.add(Finding { problem, plan, pending: run.pending() })
      }
    }
  }

  report
}

fn problems<State: Owned + Copy, Label: Owned + Copy>(
  program: Program<State, Label>,
  run: Run<State, Label>,
  check: pure fn(State) -> Bool,
) -> List<Problem> {
  // A run that was cut off has no final state to judge.
  should_be_done = match run.ending {
    :stalled => return [:stalled]
    :out_of_firings => return [:runaway]
    :idle | :finished => true
    :out_of_time => not program.runs_forever
  }

  var found = List<Problem>()
  if not check(run.state) { found.push(:check_failed) }
  if should_be_done and not run.pending().is_empty() { found.push(:left_running) }
  found
}
