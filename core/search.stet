// Looks for the disturbances that give a program a problem that it doesn't have on time.

import ./choices { choices }
import ./disturbances { Disturbance }
import ./limits { Limits, is_within }
import ./reports { Finding, Problem, Report }
import ./runs { Program, Run, play }

pub fn explore<State: Owned + Copy, Label: Owned + Copy>(
  program: Program<State, Label>,
  limits: Limits,
  check: pure fn(State) -> Bool,
) -> Report<Label> {
  claim result.limits == limits
  claim every finding in result.findings { is_repeatable(program, limits, check, finding) }

  var report = Report<Label>.new(limits)
  on_time = play(program, limits, [])
  report.count_plan()
  for problem in problems(program, on_time, check) { report.add(Finding.of(problem, on_time)) }

  var plans: List<List<Disturbance>> = [[]]
  for _ in 0..limits.max_disturbances {
    if plans.is_empty() { break }
    plans = try_one_more(program, check, plans, edit report)
  }

  report
}

// Tries each of these plans with one more disturbance at its end, and reports the problems that
// fewer disturbances didn't cause. Returns the new plans that have room for another.
fn try_one_more<State: Owned + Copy, Label: Owned + Copy>(
  program: Program<State, Label>,
  check: pure fn(State) -> Bool,
  plans: [List<Disturbance>],
  edit report: Report<Label>,
) -> List<List<Disturbance>> {
  proved require every finding in report.findings {
    is_repeatable(program, report.limits, check, finding)
  }

  claim report.limits == old report.limits
  claim every finding in report.findings { is_repeatable(program, report.limits, check, finding) }

  limits = report.limits
  known = Set.of(report.findings.map(finding => finding.problem))
  var reported = Set<(Problem, List<Disturbance>)>(), with_room = List<List<Disturbance>>()
  for earlier in plans {
    base = attempt(program, limits, earlier) else panic("a plan that has run can run again")

    // Nothing comes after a loop, and every one of its firings would be tried.
    if base.was_cut_off() { continue }
    for choice in choices(base.ledger, limits) {
      plan = earlier + [choice]
      run = attempt(program, limits, plan) else continue
      report.count_plan()
      for problem in problems(program, run, check) {
        if known.has(problem) or not reported.add((problem, plan.map(one => one.shape()))) {
          continue
        }

        report.add(smallest_finding(program, limits, check, problem, plan))
      }

      if plan.size < limits.max_disturbances { with_room.push(plan) }
    }
  }

  with_room
}

fn smallest_finding<State: Owned + Copy, Label: Owned + Copy>(
  program: Program<State, Label>,
  limits: Limits,
  check: pure fn(State) -> Bool,
  problem: Problem,
  plan: [Disturbance],
) -> Finding<Label> {
  proved require is_within(limits, plan) and causes(program, limits, check, plan, problem)
  claim result.problem == problem and is_within(limits, result.plan)
  claim is_repeatable(program, limits, check, result)

  smallest = shrink(program, limits, check, problem, plan)
  Finding.of(problem, play(program, limits, smallest))
}

// Makes each disturbance smaller by bisection, for as long as the plan still causes the problem.
fn shrink<State: Owned + Copy, Label: Owned + Copy>(
  program: Program<State, Label>,
  limits: Limits,
  check: pure fn(State) -> Bool,
  problem: Problem,
  plan: [Disturbance],
) -> List<Disturbance> {
  proved require is_within(limits, plan)
  proved require causes(program, limits, check, plan, problem)
  claim is_within(limits, result)
  claim causes(program, limits, check, result, problem)

  var best = copy plan
  for position, disturbance in plan {
    var enough = disturbance.size() else continue
    var too_small = 0s
    while enough - too_small > 1us {
      middle = too_small + (enough - too_small) / 2
      var smaller = copy best
      smaller[position] = disturbance.resized(middle)
      if attempt(program, limits, smaller) is some(run)
          and problems(program, run, check).has(problem) {
        best = smaller
        enough = middle
      } else {
        too_small = middle
      }
    }
  }

  best
}

// Returns none if the limits don't allow the plan, or if some of it never happens.
fn attempt<State: Owned + Copy, Label: Owned + Copy>(
  program: Program<State, Label>,
  limits: Limits,
  plan: [Disturbance],
) -> Run<State, Label>? {
  claim if result is some(run) { is_within(limits, plan) and run.plan == plan }

  if not limits.allows(plan) { return none }
  run = play(program, limits, plan)
  if run.plan.size == plan.size { run } else { none }
}

fn problems<State: Owned + Copy, Label: Owned + Copy>(
  program: Program<State, Label>,
  run: Run<State, Label>,
  check: pure fn(State) -> Bool,
) -> List<Problem> {
  claim every problem: Problem {
    result.has(problem) == has_problem(program, run, check, problem)
  }

  // A run that was cut off has no final state to judge.
  should_be_done = match run.ending {
    :stalled => return [:stalled]
    :out_of_firings => return [:runaway]
    :idle | :finished => true
    :out_of_time => not program.runs_forever
  }

  var found = List<Problem>()
  if not check(run.state) { found.push(:check_failed) }
  if should_be_done and not run.pending().is_empty() { found.push(:left_running) }
  found
}

// What each problem means. This shares no code with `problems`.
pub spec fn has_problem<State: Owned + Copy, Label: Owned + Copy>(
  program: Program<State, Label>,
  run: Run<State, Label>,
  check: pure fn(State) -> Bool,
  problem: Problem,
) -> Bool {
  match problem {
    :stalled => run.ending == :stalled
    :runaway => run.ending == :out_of_firings
    :check_failed => run.ending is :idle | :finished | :out_of_time and not check(run.state)
    :left_running => (run.ending == :finished
        or (run.ending == :out_of_time and not program.runs_forever))
      and any timer in run.ledger.timers { timer.status == :pending }
  }
}

// Whether the limits allow the plan, all of it happens, and the run then has this problem.
spec fn causes<State: Owned + Copy, Label: Owned + Copy>(
  program: Program<State, Label>,
  limits: Limits,
  check: pure fn(State) -> Bool,
  plan: [Disturbance],
  problem: Problem,
) -> Bool {
  attempt(program, limits, plan) is some(run) and has_problem(program, run, check, problem)
}

// Whether running the finding's plan again gives its problem, and leaves the same timers pending.
spec fn is_repeatable<State: Owned + Copy, Label: Owned + Copy>(
  program: Program<State, Label>,
  limits: Limits,
  check: pure fn(State) -> Bool,
  finding: Finding<Label>,
) -> Bool {
  attempt(program, limits, finding.plan) is some(run)
    and has_problem(program, run, check, finding.problem)
    and identical(finding.pending, run.ledger.timers.filter(timer => timer.status is :pending))
}
