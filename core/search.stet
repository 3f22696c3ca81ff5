// Looks for the disturbances that give a program a problem that it doesn't have on time.
//
// An importer has to prove a function again, with all of its invariants, if it calls one that has a
// `proved require`. So only `attempt` does that here, and the others have conditions in their
// claims. An importer also proves a type's claims again, so Round has `only_adds` instead.

part search_terms

import ./choices { choices, disturbs_every_firing, is_at_limit }
import ./disturbances { Disturbance }
import ./excuses { is_among }
import ./ledger { TimerId }
import ./limits { Limits, is_within }
import ./reports { Finding, Problem, Report, has_timers_of }
import ./runs { Program, Run, play }
import ./sieve { Sieve }

pub fn explore<State: Owned + Copy, Label: Owned + Copy>(
  program: Program<State, Label>,
  limits: Limits,
  check: pure fn(State) -> Bool,
) -> Report<Label> {
  claim result.limits == limits
  claim are_repeatable(program, limits, check, result.findings)

  // Whatever problem a plan on the search's list causes, the report has that problem.
  claim every plan: List<Disturbance> {
    if is_listed(program, limits, plan) {
      is_covered(program, limits, check, plan, result.findings)
    }
  }

  // That list has the largest disturbances of every firing.
  claim every one: Disturbance {
    if is_extreme(program, limits, one) {
      is_covered(program, limits, check, [one], result.findings)
    }
  }

  var report = Report<Label>.new(limits)
  on_time = attempt(program, limits, []) else panic("any limits allow a run on time")
  report.count_plan()
  found = problems(program, on_time, check)
  for done, problem in found {
    invariant every i in 0..done { is_reported(report.findings, found[i]) }

    // allow(slow-guard): it loops over one plan, once for each finding.
    report.add(Finding.of(problem, program, on_time))
  }

  // Each round covers the plans with one more disturbance, starting from the empty one.
  prove is_covered(program, limits, check, [], report.findings)
  var plans: List<List<Disturbance>> = [[]]
  for length in 0..limits.max_disturbances {
    invariant report.limits == limits and are_repeatable(program, limits, check, report.findings)
    invariant covers_up_to(program, limits, check, length, report.findings, plans)
    invariant if length == 0 {
      plans == [[]]
    } else {
      next_choices(program, limits, []) is not none
    }

    if plans.is_empty() {
      prove every plan: List<Disturbance> {
        if is_listed(program, limits, plan) { plan.size < length }
      } by {
        if plan.size >= length { starts_are_listed(program, limits, plan, length) }
      }

      break
    }

    var round = Round.after(report)
    spec before = round
    round.try_one_more(program, check, plans)
    proof a_round_covers_one_more(program, limits, check, length, plans, before, round)
    report = take round.report
    plans = take round.with_room
  }

  prove every one: Disturbance {
    if is_extreme(program, limits, one) and can_run(program, limits, [one]) {
      is_listed(program, limits, [one])
    }
  } by {
    extremes_are_listed(program, limits, one)
  }

  report
}

// The part of a search whose plans have one number of disturbances.
type Round<Label: Owned + Copy> {
  report: Report<Label>,
  sieve: Sieve,
  // The plans that were tried, and have room for another disturbance.
  with_room: List<List<Disturbance>> = [],
}

fn Round.after(take report: Report<Label>) -> Round<Label> {
  claim identical(result.report, old report)
  claim has_reported_all_met(result)

  sieve = Sieve.new(report.findings.map(finding => finding.problem))
  Round { report, sieve }
}

// Tries each of these plans with one more disturbance at its end.
fn Round.try_one_more<Label: Owned + Copy, State: Owned + Copy>(
  edit self,
  program: Program<State, Label>,
  check: pure fn(State) -> Bool,
  plans: [List<Disturbance>],
) {
  claim only_adds(program, check, old self, self)
  claim every earlier in plans { has_tried_after(program, check, earlier, self) }

  for done, earlier in plans {
    invariant only_adds(program, check, old self, self)
    invariant every i in 0..done { has_tried_after(program, check, plans[i], self) }

    @try_each_choice(program, check, earlier)
  }
}

fn Round.try_each_choice<Label: Owned + Copy, State: Owned + Copy>(
  edit self,
  program: Program<State, Label>,
  check: pure fn(State) -> Bool,
  earlier: [Disturbance],
) {
  claim only_adds(program, check, old self, self)
  claim has_tried_after(program, check, earlier, self)

  limits = @report.limits
  next = next_choices(program, limits, earlier) else panic("a plan that has run can run again")
  for done, choice in next {
    invariant only_adds(program, check, old self, self)
    invariant every i in 0..done { has_tried(program, check, earlier + [next[i]], self) }

    @try_plan(program, check, earlier + [choice])
  }
}

// Runs the plan, if it can be run, and reports its problems.
fn Round.try_plan<Label: Owned + Copy, State: Owned + Copy>(
  edit self,
  program: Program<State, Label>,
  check: pure fn(State) -> Bool,
  take plan: List<Disturbance>,
) {
  claim only_adds(program, check, old self, self)
  claim has_tried(program, check, old plan, self)

  run = attempt(program, @report.limits, plan) else return
  @report.count_plan()
  found = problems(program, run, check)
  for done, problem in found {
    invariant only_adds(program, check, old self, self)
    invariant every i in 0..done { @sieve.has_met(found[i]) }

    @report_if_new(program, check, problem, plan)
  }

  if plan.size < @report.limits.max_disturbances { @with_room.push(plan) }
}

fn Round.report_if_new<Label: Owned + Copy, State: Owned + Copy>(
  edit self,
  program: Program<State, Label>,
  check: pure fn(State) -> Bool,
  problem: Problem,
  plan: [Disturbance],
) {
  claim @sieve.has_met(problem)
  claim if causes(program, @report.limits, check, plan, problem) {
    only_adds(program, check, old self, self)
  }

  limits = @report.limits
  exact = match @sieve.sift(problem, plan) {
    :drop => return
    :keep => copy plan
    :shrink => shrink(program, limits, check, problem, plan)
  }

  // allow(slow-guard): it loops over one plan, once for each finding.
  @report.add(rounded_finding(program, limits, check, problem, exact))
}

// Lists the disturbances to try after these. Returns none if this plan can't be run.
fn next_choices<State: Owned + Copy, Label: Owned + Copy>(
  program: Program<State, Label>,
  limits: Limits,
  plan: [Disturbance],
) -> List<Disturbance>? {
  claim if result is some(next)
      and attempt(program, limits, plan) is some(base)
      and base.ending is :idle | :finished | :out_of_time {
    disturbs_every_firing(next, base.ledger, limits)
  }

  base = try attempt(program, limits, plan)

  // Nothing comes after a loop, and every one of its firings would be tried.
  if base.was_cut_off() { return [] }
  choices(base.ledger, limits, timer => due_times_if_late(program, limits, plan, timer))
}

// When each timer is due, if the plan goes on to hold this one back for as long as it may. A run
// with less lateness is the same until that timer fires, so these include all that could pass it.
//
// They also include its followers, which can't. That adds no size to try: it fires a whole
// max_lateness late here, so they're due no sooner than that, and the limit is tried anyway.
fn due_times_if_late<State: Owned + Copy, Label: Owned + Copy>(
  program: Program<State, Label>,
  limits: Limits,
  plan: [Disturbance],
  timer: TimerId,
) -> List<Duration> {
  longest = Disturbance { timer, kind: :late(limits.max_lateness) }
  run = attempt(program, limits, plan + [longest]) else return []

  // A loop is reported anyway, and each of its deadlines would cost another run as long.
  if run.was_cut_off() { [] } else { run.ledger.timers.map(other => other.due) }
}

fn rounded_finding<State: Owned + Copy, Label: Owned + Copy>(
  program: Program<State, Label>,
  limits: Limits,
  check: pure fn(State) -> Bool,
  problem: Problem,
  plan: [Disturbance],
) -> Finding<Label> {
  claim result.problem == problem and is_within(limits, result.plan)
  claim if causes(program, limits, check, plan, problem) {
    is_repeatable(program, limits, check, result)
  }

  claim result.plan == plan_to_report(program, limits, check, plan, problem)

  // Larger sizes may pass a limit or miss the problem, so the rounded plan has to be run too.
  rounded = plan.map(one => one.rounded_up(limits.round_to))
  if rounded != plan and reproduce(program, limits, check, rounded, problem) is some(run) {
    return Finding.of(problem, program, run)
  }

  Finding.of(
    problem,
    program,
    attempt(program, limits, plan) else panic("a plan that has run can run again"),
  )
}

// Makes each disturbance smaller by bisection, for as long as the plan still causes the problem.
fn shrink<State: Owned + Copy, Label: Owned + Copy>(
  program: Program<State, Label>,
  limits: Limits,
  check: pure fn(State) -> Bool,
  problem: Problem,
  plan: [Disturbance],
) -> List<Disturbance> {
  claim if is_within(limits, plan) { is_within(limits, result) }
  claim if causes(program, limits, check, plan, problem) {
    causes(program, limits, check, result, problem)
  }

  var best = copy plan
  for position, disturbance in plan {
    var enough = disturbance.size() else continue
    var too_small = 0s
    while enough - too_small > 1us {
      middle = too_small + (enough - too_small) / 2
      var smaller = copy best
      smaller[position] = disturbance.resized(middle)
      if reproduce(program, limits, check, smaller, problem) is not none {
        best = smaller
        enough = middle
      } else {
        too_small = middle
      }
    }
  }

  best
}

// Runs the plan, and returns that run if it has this problem.
fn reproduce<State: Owned + Copy, Label: Owned + Copy>(
  program: Program<State, Label>,
  limits: Limits,
  check: pure fn(State) -> Bool,
  plan: [Disturbance],
  problem: Problem,
) -> Run<State, Label>? {
  run = try attempt(program, limits, plan)
  if problems(program, run, check).has(problem) { run } else { none }
}

// Returns none if the limits don't allow the plan, or if some of it never happens.
fn attempt<State: Owned + Copy, Label: Owned + Copy>(
  program: Program<State, Label>,
  limits: Limits,
  plan: [Disturbance],
) -> Run<State, Label>? {
  claim if result is some(run) { is_within(limits, plan) and run.plan == plan }
  claim if is_within(limits, plan)
      and play(program, limits, plan) returns run
      and run.plan == plan {
    result is not none
  }

  if not limits.allows(plan) { return none }
  run = play(program, limits, plan)
  if run.plan.size == plan.size { run } else { none }
}

fn problems<State: Owned + Copy, Label: Owned + Copy>(
  program: Program<State, Label>,
  run: Run<State, Label>,
  check: pure fn(State) -> Bool,
) -> List<Problem> {
  claim every problem: Problem {
    result.has(problem) == has_problem(program, run, check, problem)
  }

  if run.cut_off_by() is some(problem) { return [problem] }
  var found = List<Problem>()
  if not check(run.state) { found.push(:check_failed) }
  if not program.left_running(run).is_empty() { found.push(:left_running) }
  found
}
