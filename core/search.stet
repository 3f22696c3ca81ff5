// Looks for the disturbances that give a program a problem that it doesn't have on time.

import ./choices { choices }
import ./disturbances { Disturbance }
import ./limits { Limits, is_within }
import ./reports { Finding, Problem, Report }
import ./runs { Program, Run, play }

pub fn explore<State: Owned + Copy, Label: Owned + Copy>(
  program: Program<State, Label>,
  limits: Limits,
  check: pure fn(State) -> Bool,
) -> Report<Label> {
  claim result.limits == limits

  var report = Report<Label>.new(limits)
  on_time = play(program, limits, [])
  report.count_plan()
  for problem in problems(program, on_time, check) { report.add(Finding.of(problem, on_time)) }

  var plans: List<List<Disturbance>> = [[]]
  for _ in 0..limits.max_disturbances {
    if plans.is_empty() { break }
    plans = try_one_more(program, check, plans, edit report)
  }

  report
}

// Tries each of these plans with one more disturbance at its end, and reports the problems that
// fewer disturbances didn't cause. Returns the new plans that have room for another.
fn try_one_more<State: Owned + Copy, Label: Owned + Copy>(
  program: Program<State, Label>,
  check: pure fn(State) -> Bool,
  plans: [List<Disturbance>],
  edit report: Report<Label>,
) -> List<List<Disturbance>> {
  claim report.limits == old report.limits

  limits = report.limits
  known = Set.of(report.findings.map(finding => finding.problem))
  var reported = Set<(Problem, List<Disturbance>)>(), with_room = List<List<Disturbance>>()
  for earlier in plans {
    base = attempt(program, limits, earlier) else panic("a plan that has run can run again")

    // Nothing comes after a loop, and every one of its firings would be tried.
    if base.was_cut_off() { continue }
    for choice in choices(base.ledger, limits) {
      plan = earlier + [choice]
      run = attempt(program, limits, plan) else continue
      report.count_plan()
      for problem in problems(program, run, check) {
        if known.has(problem) or not reported.add((problem, plan.map(one => one.shape()))) {
          continue
        }

        smallest = shrink(program, limits, check, problem, plan)
        report.add(Finding.of(problem, play(program, limits, smallest)))
      }

      if plan.size < limits.max_disturbances { with_room.push(plan) }
    }
  }

  with_room
}

// Makes each disturbance smaller by bisection, for as long as the plan still causes the problem.
fn shrink<State: Owned + Copy, Label: Owned + Copy>(
  program: Program<State, Label>,
  limits: Limits,
  check: pure fn(State) -> Bool,
  problem: Problem,
  plan: [Disturbance],
) -> List<Disturbance> {
  proved require is_within(limits, plan)
  claim is_within(limits, result)

  var best = copy plan
  for position, disturbance in plan {
    var enough = disturbance.size() else continue
    var too_small = 0s
    while enough - too_small > 1us {
      middle = too_small + (enough - too_small) / 2
      var smaller = copy best
      smaller[position] = disturbance.resized(middle)
      if attempt(program, limits, smaller) is some(run)
          and problems(program, run, check).has(problem) {
        best = smaller
        enough = middle
      } else {
        too_small = middle
      }
    }
  }

  best
}

// Returns none if the limits don't allow the plan, or if some of it never happens.
fn attempt<State: Owned + Copy, Label: Owned + Copy>(
  program: Program<State, Label>,
  limits: Limits,
  plan: [Disturbance],
) -> Run<State, Label>? {
  claim if result is not none { is_within(limits, plan) }

  if not limits.allows(plan) { return none }
  run = play(program, limits, plan)
  if run.plan.size == plan.size { run } else { none }
}

fn problems<State: Owned + Copy, Label: Owned + Copy>(
  program: Program<State, Label>,
  run: Run<State, Label>,
  check: pure fn(State) -> Bool,
) -> List<Problem> {
  // A run that was cut off has no final state to judge.
  should_be_done = match run.ending {
    :stalled => return [:stalled]
    :out_of_firings => return [:runaway]
    :idle | :finished => true
    :out_of_time => not program.runs_forever
  }

  var found = List<Problem>()
  if not check(run.state) { found.push(:check_failed) }
  if should_be_done and not run.pending().is_empty() { found.push(:left_running) }
  found
}
