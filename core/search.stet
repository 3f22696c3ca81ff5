// Looks for the disturbances that give a program a problem that it doesn't have on time.
//
// An importer has to prove a function again, with all of its invariants, if it calls one that has a
// `proved require`. So only `attempt` does that here, and the others have conditions in their
// claims.

part search_terms

import ./choices { choices, disturbs_every_firing, is_at_limit }
import ./disturbances { Disturbance }
import ./excuses { is_among }
import ./ledger { TimerId }
import ./limits { Limits, is_within }
import ./reports { Finding, Problem, Report, Sort, has_timers_of, sort_of }
import ./runs { Program, Run, play }

pub fn explore<State: Owned + Copy, Label: Owned + Copy>(
  program: Program<State, Label>,
  limits: Limits,
  check: pure fn(State) -> Bool,
) -> Report<Label> {
  claim result.limits == limits
  claim are_repeatable(program, limits, check, result.findings)

  // Whatever problem a plan on the search's list causes, the report has that problem.
  claim every plan: List<Disturbance> {
    if is_listed(program, limits, plan) {
      is_covered(program, limits, check, plan, result.findings)
    }
  }

  // That list has the largest disturbances of every firing.
  claim every one: Disturbance {
    if is_extreme(program, limits, one) {
      is_covered(program, limits, check, [one], result.findings)
    }
  }

  var report = Report<Label>.new(limits)
  on_time = attempt(program, limits, []) else panic("any limits allow a run on time")
  report.count_plan()
  found = problems(program, on_time, check)
  for done, problem in found {
    invariant every i in 0..done { is_reported(report.findings, found[i]) }

    // allow(slow-guard): it loops over one plan, once for each finding.
    report.add(Finding.of(problem, program, on_time))
  }

  // Each round covers the plans with one more disturbance, starting from the empty one.
  prove is_covered(program, limits, check, [], report.findings)
  var plans: List<List<Disturbance>> = [[]]
  for length in 0..limits.max_disturbances {
    invariant every plan: List<Disturbance> {
      if is_listed(program, limits, plan) and plan.size <= length {
        is_covered(program, limits, check, plan, report.findings)
          and (plan.size < length or length == limits.max_disturbances or plans.has(plan))
      }
    }

    invariant if length == 0 {
      plans == [[]]
    } else {
      next_choices(program, limits, []) is not none
    }

    if plans.is_empty() {
      prove every plan: List<Disturbance> {
        if is_listed(program, limits, plan) { plan.size < length }
      } by {
        if plan.size >= length { starts_are_listed(program, limits, plan, length) }
      }

      break
    }

    spec shorter = plans
    plans = try_one_more(program, check, plans, edit report)
    prove every plan: List<Disturbance> {
      if is_listed(program, limits, plan) and plan.size == length + 1 {
        is_tried(program, limits, check, plan, report.findings, plans)
      }
    } by {
      prove shorter.has(plan[..length])
      prove plan == plan[..length] + [plan[length]]
    }
  }

  prove every one: Disturbance {
    if is_extreme(program, limits, one) and can_run(program, limits, [one]) {
      is_listed(program, limits, [one])
    }
  } by {
    extremes_are_listed(program, limits, one)
  }

  report
}

// Tries each of these plans with one more disturbance at its end, and reports the problems that
// fewer disturbances didn't cause. Returns the new plans that have room for another.
fn try_one_more<State: Owned + Copy, Label: Owned + Copy>(
  program: Program<State, Label>,
  check: pure fn(State) -> Bool,
  plans: [List<Disturbance>],
  edit report: Report<Label>,
) -> List<List<Disturbance>> {
  claim report.limits == old report.limits
  claim if are_repeatable(program, report.limits, check, old report.findings) {
    are_repeatable(program, report.limits, check, report.findings)
  }

  // No problem is dropped from the report, and no plan is skipped.
  claim every problem: Problem {
    if is_reported(old report.findings, problem) { is_reported(report.findings, problem) }
  }

  claim every earlier in plans {
    next_choices(program, report.limits, earlier) is some(next) and every choice in next {
      is_tried(program, report.limits, check, earlier + [choice], report.findings, result)
    }
  }

  limits = report.limits
  known = Set.of(report.findings.map(finding => finding.problem))
  var reported = Set<(Problem, List<Disturbance>)>(), with_room = List<List<Disturbance>>()
  var runaway_sorts = Set<Sort>()
  for done, earlier in plans {
    invariant every problem: Problem {
      if is_reported(old report.findings, problem) { is_reported(report.findings, problem) }
    }

    invariant if are_repeatable(program, limits, check, old report.findings) {
      are_repeatable(program, limits, check, report.findings)
    }

    invariant every entry in reported { is_reported(report.findings, entry.0) }
    invariant every i in 0..done {
      next_choices(program, limits, plans[i]) is some(listed) and every choice in listed {
        is_tried(program, limits, check, plans[i] + [choice], report.findings, with_room)
      }
    }

    next = next_choices(program, limits, earlier) else panic("a plan that has run can run again")
    spec before = report.findings
    spec room_before = with_room
    for tried, choice in next {
      invariant every problem: Problem {
        if is_reported(before, problem) { is_reported(report.findings, problem) }
      }

      invariant if are_repeatable(program, limits, check, old report.findings) {
        are_repeatable(program, limits, check, report.findings)
      }

      invariant every kept in room_before { with_room.has(kept) }
      invariant every entry in reported { is_reported(report.findings, entry.0) }
      invariant every i in 0..tried {
        is_tried(program, limits, check, earlier + [next[i]], report.findings, with_room)
      }

      plan = earlier + [choice]
      run = attempt(program, limits, plan) else continue
      report.count_plan()
      found = problems(program, run, check)
      spec before_plan = report.findings
      for seen, problem in found {
        invariant every p: Problem {
          if is_reported(before_plan, p) { is_reported(report.findings, p) }
        }

        invariant if are_repeatable(program, limits, check, old report.findings) {
          are_repeatable(program, limits, check, report.findings)
        }

        invariant every entry in reported { is_reported(report.findings, entry.0) }
        invariant every i in 0..seen { is_reported(report.findings, found[i]) }

        if known.has(problem) or not reported.add((problem, plan.map(one => one.shape()))) {
          continue
        }

        // Shrinking takes dozens of runs, and a runaway's are the longest that there are.
        may_shrink = problem != :runaway or runaway_sorts.add(sort_of(problem, plan))
        exact = if may_shrink { shrink(program, limits, check, problem, plan) } else { copy plan }
        spec before_finding = report.findings

        // allow(slow-guard): it loops over one plan, once for each finding.
        report.add(rounded_finding(program, limits, check, problem, exact))

        // Each entry in `reported` still has a finding, and so does the new one.
        prove every p: Problem {
          if p == problem or is_reported(before_finding, p) { is_reported(report.findings, p) }
        }
      }

      prove is_covered(program, limits, check, plan, report.findings)
      if plan.size < limits.max_disturbances { with_room.push(plan) }
    }
  }

  with_room
}

// Lists the disturbances to try after these. Returns none if this plan can't be run.
fn next_choices<State: Owned + Copy, Label: Owned + Copy>(
  program: Program<State, Label>,
  limits: Limits,
  plan: [Disturbance],
) -> List<Disturbance>? {
  claim if result is some(next)
      and attempt(program, limits, plan) is some(base)
      and base.ending is :idle | :finished | :out_of_time {
    disturbs_every_firing(next, base.ledger, limits)
  }

  base = try attempt(program, limits, plan)

  // Nothing comes after a loop, and every one of its firings would be tried.
  if base.was_cut_off() { return [] }
  choices(base.ledger, limits, timer => due_times_if_late(program, limits, plan, timer))
}

// When each timer is due, if the plan goes on to hold this one back for as long as it may. A run
// with less lateness is the same until that timer fires, so these include all that could pass it.
fn due_times_if_late<State: Owned + Copy, Label: Owned + Copy>(
  program: Program<State, Label>,
  limits: Limits,
  plan: [Disturbance],
  timer: TimerId,
) -> List<Duration> {
  longest = Disturbance { timer, kind: :late(limits.max_lateness) }
  run = attempt(program, limits, plan + [longest]) else return []

  // A loop is reported anyway, and each of its deadlines would cost another run as long.
  if run.was_cut_off() { [] } else { run.ledger.timers.map(other => other.due) }
}

fn rounded_finding<State: Owned + Copy, Label: Owned + Copy>(
  program: Program<State, Label>,
  limits: Limits,
  check: pure fn(State) -> Bool,
  problem: Problem,
  plan: [Disturbance],
) -> Finding<Label> {
  claim result.problem == problem and is_within(limits, result.plan)
  claim if causes(program, limits, check, plan, problem) {
    is_repeatable(program, limits, check, result)
  }

  claim result.plan == plan_to_report(program, limits, check, plan, problem)

  // Larger sizes may pass a limit or miss the problem, so the rounded plan has to be run too.
  rounded = plan.map(one => one.rounded_up(limits.round_to))
  if rounded != plan and reproduce(program, limits, check, rounded, problem) is some(run) {
    return Finding.of(problem, program, run)
  }

  Finding.of(
    problem,
    program,
    attempt(program, limits, plan) else panic("a plan that has run can run again"),
  )
}

// Makes each disturbance smaller by bisection, for as long as the plan still causes the problem.
fn shrink<State: Owned + Copy, Label: Owned + Copy>(
  program: Program<State, Label>,
  limits: Limits,
  check: pure fn(State) -> Bool,
  problem: Problem,
  plan: [Disturbance],
) -> List<Disturbance> {
  claim if is_within(limits, plan) { is_within(limits, result) }
  claim if causes(program, limits, check, plan, problem) {
    causes(program, limits, check, result, problem)
  }

  var best = copy plan
  for position, disturbance in plan {
    var enough = disturbance.size() else continue
    var too_small = 0s
    while enough - too_small > 1us {
      middle = too_small + (enough - too_small) / 2
      var smaller = copy best
      smaller[position] = disturbance.resized(middle)
      if reproduce(program, limits, check, smaller, problem) is not none {
        best = smaller
        enough = middle
      } else {
        too_small = middle
      }
    }
  }

  best
}

// Runs the plan, and returns that run if it has this problem.
fn reproduce<State: Owned + Copy, Label: Owned + Copy>(
  program: Program<State, Label>,
  limits: Limits,
  check: pure fn(State) -> Bool,
  plan: [Disturbance],
  problem: Problem,
) -> Run<State, Label>? {
  run = try attempt(program, limits, plan)
  if problems(program, run, check).has(problem) { run } else { none }
}

// Returns none if the limits don't allow the plan, or if some of it never happens.
fn attempt<State: Owned + Copy, Label: Owned + Copy>(
  program: Program<State, Label>,
  limits: Limits,
  plan: [Disturbance],
) -> Run<State, Label>? {
  claim if result is some(run) { is_within(limits, plan) and run.plan == plan }
  claim if is_within(limits, plan)
      and play(program, limits, plan) returns run
      and run.plan == plan {
    result is not none
  }

  if not limits.allows(plan) { return none }
  run = play(program, limits, plan)
  if run.plan.size == plan.size { run } else { none }
}

fn problems<State: Owned + Copy, Label: Owned + Copy>(
  program: Program<State, Label>,
  run: Run<State, Label>,
  check: pure fn(State) -> Bool,
) -> List<Problem> {
  claim every problem: Problem {
    result.has(problem) == has_problem(program, run, check, problem)
  }

  // A run that was cut off has no final state to judge.
  match run.ending {
    :stalled => return [:stalled]
    :out_of_firings | :out_of_timers => return [:runaway]
    :idle | :finished | :out_of_time => {}
  }

  var found = List<Problem>()
  if not check(run.state) { found.push(:check_failed) }
  if not program.left_running(run).is_empty() { found.push(:left_running) }
  found
}
