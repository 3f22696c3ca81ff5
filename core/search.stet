// Looks for the disturbances that give a program a problem that it doesn't have on time.

import ./choices { choices }
import ./disturbances { Disturbance }
import ./limits { Limits, is_within }
import ./reports { Finding, Problem, Report }
import ./runs { Program, Run, play }

pub fn explore<State: Owned + Copy, Label: Owned + Copy>(
  program: Program<State, Label>,
  limits: Limits,
  check: pure fn(State) -> Bool,
) -> Report<Label> {
  claim result.limits == limits

  var report = Report<Label>.new(limits), seen = Set<(Problem, List<Disturbance>)>()
  on_time = play(program, limits, [])
  report.count_plan()
  known = problems(program, on_time, check)
  for problem in known {
    report.add(Finding { problem, plan: [], pending: on_time.pending() })
  }

  if on_time.was_cut_off() { return report }

  for choice in choices(on_time.ledger, limits) {
    plan: List<Disturbance> = [choice]
    if not limits.allows(plan) { continue }
    run = play(program, limits, plan)
    report.count_plan()
    for problem in problems(program, run, check) {
      if not known.has(problem) and seen.add((problem, plan.map(one => one.shape()))) {
        smallest = shrink(program, limits, check, problem, plan)
        pending = play(program, limits, smallest).pending()
        report.add(Finding { problem, plan: smallest, pending })
      }
    }
  }

  report
}

// Makes each disturbance smaller by bisection, for as long as the plan still causes the problem.
fn shrink<State: Owned + Copy, Label: Owned + Copy>(
  program: Program<State, Label>,
  limits: Limits,
  check: pure fn(State) -> Bool,
  problem: Problem,
  plan: [Disturbance],
) -> List<Disturbance> {
  proved require is_within(limits, plan)
  claim is_within(limits, result)

  var best = copy plan
  for position, disturbance in plan {
    invariant is_within(limits, best) and best.size == plan.size

    var enough = disturbance.size() else continue
    var too_small = 0s
    while enough - too_small > 1us {
      invariant is_within(limits, best) and best.size == plan.size

      middle = too_small + (enough - too_small) / 2
      var smaller = copy best
      smaller[position] = disturbance.resized(middle)
      if causes(program, limits, check, problem, smaller) {
        best = smaller
        enough = middle
      } else {
        too_small = middle
      }
    }
  }

  best
}

fn causes<State: Owned + Copy, Label: Owned + Copy>(
  program: Program<State, Label>,
  limits: Limits,
  check: pure fn(State) -> Bool,
  problem: Problem,
  plan: [Disturbance],
) -> Bool {
  claim if result { is_within(limits, plan) }

  if not limits.allows(plan) { return false }
  run = play(program, limits, plan)
  run.plan.size == plan.size and problems(program, run, check).has(problem)
}

fn problems<State: Owned + Copy, Label: Owned + Copy>(
  program: Program<State, Label>,
  run: Run<State, Label>,
  check: pure fn(State) -> Bool,
) -> List<Problem> {
  // A run that was cut off has no final state to judge.
  should_be_done = match run.ending {
    :stalled => return [:stalled]
    :out_of_firings => return [:runaway]
    :idle | :finished => true
    :out_of_time => not program.runs_forever
  }

  var found = List<Problem>()
  if not check(run.state) { found.push(:check_failed) }
  if should_be_done and not run.pending().is_empty() { found.push(:left_running) }
  found
}
