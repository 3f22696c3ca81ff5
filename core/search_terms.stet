// The terms that the claims about the search use. None of this is built.

part of search

// What each problem means. This shares only `excused` with `problems`, and that has its own claims.
pub spec fn has_problem<State: Owned + Copy, Label: Owned + Copy>(
  program: Program<State, Label>,
  run: Run<State, Label>,
  check: pure fn(State) -> Bool,
  problem: Problem,
) -> Bool {
  match problem {
    :stalled => run.ending == :stalled
    :runaway => run.ending is :out_of_firings | :out_of_timers
    :check_failed => run.ending is :idle | :finished | :out_of_time and not check(run.state)
    :left_running => (run.ending == :finished
        or (run.ending == :out_of_time
          and (not program.runs_forever or program.expectation is not none)))
      and any timer in run.ledger.timers {
        timer.status == :pending and not is_among(timer, program.excused(run))
      }
  }
}

// Whether the limits allow the plan, all of it happens, and the run then has this problem.
spec fn causes<State: Owned + Copy, Label: Owned + Copy>(
  program: Program<State, Label>,
  limits: Limits,
  check: pure fn(State) -> Bool,
  plan: [Disturbance],
  problem: Problem,
) -> Bool {
  plan.size <= Size.max_items()
    and attempt(program, limits, plan) is some(run)
    and has_problem(program, run, check, problem)
}

// A finding has its round sizes just when those cause its problem within the limits.
spec fn plan_to_report<State: Owned + Copy, Label: Owned + Copy>(
  program: Program<State, Label>,
  limits: Limits,
  check: pure fn(State) -> Bool,
  plan: [Disturbance],
  problem: Problem,
) -> [Disturbance] {
  rounded = plan.map(one => one.rounded_up(limits.round_to))
  if causes(program, limits, check, rounded, problem) { rounded } else { plan }
}

spec fn are_repeatable<State: Owned + Copy, Label: Owned + Copy>(
  program: Program<State, Label>,
  limits: Limits,
  check: pure fn(State) -> Bool,
  findings: [Finding<Label>],
) -> Bool {
  every finding in findings { is_repeatable(program, limits, check, finding) }
}

// Whether running the finding's plan again gives its problem, its ending and its timers.
spec fn is_repeatable<State: Owned + Copy, Label: Owned + Copy>(
  program: Program<State, Label>,
  limits: Limits,
  check: pure fn(State) -> Bool,
  finding: Finding<Label>,
) -> Bool {
  attempt(program, limits, finding.plan) is some(run)
    and has_problem(program, run, check, finding.problem)
    and finding.ending == run.ending
    and has_timers_of(finding, program, run)
}

// Whether the plan can be run, and each of its disturbances is a choice after those before it.
spec fn is_listed<State: Owned + Copy, Label: Owned + Copy>(
  program: Program<State, Label>,
  limits: Limits,
  plan: [Disturbance],
) -> Bool {
  if not can_run(program, limits, plan) { return false }
  last = plan.last() else return true
  earlier = plan[..plan.size - 1]
  is_listed(program, limits, earlier)
    and next_choices(program, limits, earlier) is some(next)
    and next.has(last)
}

spec fn can_run<State: Owned + Copy, Label: Owned + Copy>(
  program: Program<State, Label>,
  limits: Limits,
  plan: [Disturbance],
) -> Bool {
  plan.size <= Size.max_items() and attempt(program, limits, plan) is not none
}

spec fn is_reported<Label: Owned + Copy>(findings: [Finding<Label>], problem: Problem) -> Bool {
  findings.map(finding => finding.problem).has(problem)
}

// Whether each problem that the plan causes has a finding, though perhaps for another plan.
spec fn is_covered<State: Owned + Copy, Label: Owned + Copy>(
  program: Program<State, Label>,
  limits: Limits,
  check: pure fn(State) -> Bool,
  plan: [Disturbance],
  findings: [Finding<Label>],
) -> Bool {
  every problem: Problem {
    if causes(program, limits, check, plan, problem) { is_reported(findings, problem) }
  }
}

// Whether the plan is covered, and is kept for the next round if it has room for more.
spec fn is_tried<State: Owned + Copy, Label: Owned + Copy>(
  program: Program<State, Label>,
  limits: Limits,
  check: pure fn(State) -> Bool,
  plan: [Disturbance],
  findings: [Finding<Label>],
  with_room: [List<Disturbance>],
) -> Bool {
  is_covered(program, limits, check, plan, findings)
    and (not can_run(program, limits, plan)
      or plan.size >= limits.max_disturbances
      or with_room.has(plan))
}

proof fn starts_are_listed<State: Owned + Copy, Label: Owned + Copy>(
  program: Program<State, Label>,
  limits: Limits,
  plan: [Disturbance],
  length: Size,
) {
  require is_listed(program, limits, plan), length <= plan.size
  claim is_listed(program, limits, plan[..length])

  if length < plan.size {
    starts_are_listed(program, limits, plan[..plan.size - 1], length)
  }
}

// Whether this is as large as its limit, and is at a timer that fires in a whole run on time.
spec fn is_extreme<State: Owned + Copy, Label: Owned + Copy>(
  program: Program<State, Label>,
  limits: Limits,
  one: Disturbance,
) -> Bool {
  is_at_limit(limits, one.kind)
    and attempt(program, limits, []) is some(on_time)
    and on_time.ending is :idle | :finished | :out_of_time
    and on_time.ledger.timers.get(one.timer)?.status is some(:fired(_))
}

proof fn extremes_are_listed<State: Owned + Copy, Label: Owned + Copy>(
  program: Program<State, Label>,
  limits: Limits,
  one: Disturbance,
) {
  require is_extreme(program, limits, one), can_run(program, limits, [one])
  require next_choices(program, limits, []) is not none
  claim is_listed(program, limits, [one])

  if attempt(program, limits, []) is some(on_time)
      and next_choices(program, limits, []) is some(next) {
    history = on_time.ledger.history
    prove every entry in history { entry.action is not :disturbed(_) }
    prove any entry in history { entry.action == :fired(one.timer) }
    prove disturbs_every_firing(next, on_time.ledger, limits)
  }
}
