// The terms that the claims about the search use. None of this is built.

part of search

// What each problem means. This shares only `excused` with `problems`, and that has its own claims.
pub spec fn has_problem<State: Owned + Copy, Label: Owned + Copy>(
  program: Program<State, Label>,
  run: Run<State, Label>,
  check: pure fn(State) -> Bool,
  problem: Problem,
) -> Bool {
  match problem {
    :stalled => run.ending == :stalled
    :runaway => run.ending is :out_of_firings | :out_of_timers
    :check_failed => run.ending is :idle | :finished | :out_of_time and not check(run.state)
    :left_running => (run.ending == :finished
        or (run.ending == :out_of_time
          and (not program.runs_forever or program.expectation is not none)))
      and any timer in run.ledger.timers {
        timer.status == :pending and not is_among(timer, program.excused(run))
      }
  }
}

// Whether the limits allow the plan, all of it happens, and the run then has this problem.
spec fn causes<State: Owned + Copy, Label: Owned + Copy>(
  program: Program<State, Label>,
  limits: Limits,
  check: pure fn(State) -> Bool,
  plan: [Disturbance],
  problem: Problem,
) -> Bool {
  plan.size <= Size.max_items()
    and attempt(program, limits, plan) is some(run)
    and has_problem(program, run, check, problem)
}

// A finding has its round sizes just when those cause its problem within the limits.
spec fn plan_to_report<State: Owned + Copy, Label: Owned + Copy>(
  program: Program<State, Label>,
  limits: Limits,
  check: pure fn(State) -> Bool,
  plan: [Disturbance],
  problem: Problem,
) -> [Disturbance] {
  rounded = plan.map(one => one.rounded_up(limits.round_to))
  if causes(program, limits, check, rounded, problem) { rounded } else { plan }
}

spec fn are_repeatable<State: Owned + Copy, Label: Owned + Copy>(
  program: Program<State, Label>,
  limits: Limits,
  check: pure fn(State) -> Bool,
  findings: [Finding<Label>],
) -> Bool {
  every finding in findings { is_repeatable(program, limits, check, finding) }
}

// Whether running the finding's plan again gives its problem, its ending and its timers.
spec fn is_repeatable<State: Owned + Copy, Label: Owned + Copy>(
  program: Program<State, Label>,
  limits: Limits,
  check: pure fn(State) -> Bool,
  finding: Finding<Label>,
) -> Bool {
  attempt(program, limits, finding.plan) is some(run)
    and has_problem(program, run, check, finding.problem)
    and finding.ending == run.ending
    and has_timers_of(finding, program, run)
}

// Whether the plan can be run, and each of its disturbances is a choice after those before it.
spec fn is_listed<State: Owned + Copy, Label: Owned + Copy>(
  program: Program<State, Label>,
  limits: Limits,
  plan: [Disturbance],
) -> Bool {
  if not can_run(program, limits, plan) { return false }
  last = plan.last() else return true
  earlier = plan[..plan.size - 1]
  is_listed(program, limits, earlier)
    and next_choices(program, limits, earlier) is some(next)
    and next.has(last)
}

spec fn can_run<State: Owned + Copy, Label: Owned + Copy>(
  program: Program<State, Label>,
  limits: Limits,
  plan: [Disturbance],
) -> Bool {
  plan.size <= Size.max_items() and attempt(program, limits, plan) is not none
}

spec fn is_reported<Label: Owned + Copy>(findings: [Finding<Label>], problem: Problem) -> Bool {
  findings.map(finding => finding.problem).has(problem)
}

// Whether each problem that the plan causes has a finding, though perhaps for another plan.
spec fn is_covered<State: Owned + Copy, Label: Owned + Copy>(
  program: Program<State, Label>,
  limits: Limits,
  check: pure fn(State) -> Bool,
  plan: [Disturbance],
  findings: [Finding<Label>],
) -> Bool {
  every problem: Problem {
    if causes(program, limits, check, plan, problem) { is_reported(findings, problem) }
  }
}

// Whether each listed plan of up to this length is covered. `longest` has those of just this
// length, unless they have no room for more.
spec fn covers_up_to<State: Owned + Copy, Label: Owned + Copy>(
  program: Program<State, Label>,
  limits: Limits,
  check: pure fn(State) -> Bool,
  length: Int,
  findings: [Finding<Label>],
  longest: [List<Disturbance>],
) -> Bool {
  every plan: List<Disturbance> {
    if is_listed(program, limits, plan) and plan.size <= length {
      is_covered(program, limits, check, plan, findings)
        and (plan.size < length or length == limits.max_disturbances or longest.has(plan))
    }
  }
}

// Whether each of the plan's problems has been sifted, and the plan is kept if it has room for
// more.
spec fn has_tried<State: Owned + Copy, Label: Owned + Copy>(
  program: Program<State, Label>,
  check: pure fn(State) -> Bool,
  plan: [Disturbance],
  round: Round<Label>,
) -> Bool {
  limits = round.report.limits
  (every problem: Problem {
    if causes(program, limits, check, plan, problem) { round.sieve.has_met(problem) }
  })
    and (not can_run(program, limits, plan)
      or plan.size >= limits.max_disturbances
      or round.with_room.has(plan))
}

// Whether the round has tried each choice that can come after these disturbances.
spec fn has_tried_after<State: Owned + Copy, Label: Owned + Copy>(
  program: Program<State, Label>,
  check: pure fn(State) -> Bool,
  earlier: [Disturbance],
  round: Round<Label>,
) -> Bool {
  next_choices(program, round.report.limits, earlier) is some(next)
    and every choice in next { has_tried(program, check, earlier + [choice], round) }
}

spec fn has_reported_all_met<Label: Owned + Copy>(round: Round<Label>) -> Bool {
  every problem: Problem {
    if round.sieve.has_met(problem) { is_reported(round.report.findings, problem) }
  }
}

// What every step of a round keeps to. No problem or plan is forgotten, the sieve only drops a
// problem that has a finding, and the findings stay repeatable.
spec fn only_adds<State: Owned + Copy, Label: Owned + Copy>(
  program: Program<State, Label>,
  check: pure fn(State) -> Bool,
  before: Round<Label>,
  after: Round<Label>,
) -> Bool {
  limits = before.report.limits
  (earlier, later) = (before.report.findings, after.report.findings)
  after.report.limits == limits
    and (every problem: Problem {
      not is_reported(earlier, problem) or is_reported(later, problem)
    })
    and (every problem: Problem {
      not before.sieve.has_met(problem) or after.sieve.has_met(problem)
    })
    and (every plan in before.with_room { after.with_room.has(plan) })
    and (not has_reported_all_met(before) or has_reported_all_met(after))
    and if are_repeatable(program, limits, check, earlier) {
      are_repeatable(program, limits, check, later)
    }
}

proof fn a_round_covers_one_more<State: Owned + Copy, Label: Owned + Copy>(
  program: Program<State, Label>,
  limits: Limits,
  check: pure fn(State) -> Bool,
  length: Size,
  plans: [List<Disturbance>],
  before: Round<Label>,
  after: Round<Label>,
) {
  require before.report.limits == limits, length < limits.max_disturbances
  require covers_up_to(program, limits, check, length, before.report.findings, plans)
  require has_reported_all_met(before), only_adds(program, check, before, after)
  require every earlier in plans { has_tried_after(program, check, earlier, after) }
  claim covers_up_to(program, limits, check, length + 1, after.report.findings, after.with_room)

  // Each longer plan is one of these with one more choice.
  prove every plan: List<Disturbance> {
    if is_listed(program, limits, plan) and plan.size == length + 1 {
      has_tried(program, check, plan, after)
    }
  } by {
    prove plans.has(plan[..length])
    prove has_tried_after(program, check, plan[..length], after)
    prove plan == plan[..length] + [plan[length]]
  }
}

proof fn starts_are_listed<State: Owned + Copy, Label: Owned + Copy>(
  program: Program<State, Label>,
  limits: Limits,
  plan: [Disturbance],
  length: Size,
) {
  require is_listed(program, limits, plan), length <= plan.size
  claim is_listed(program, limits, plan[..length])

  if length < plan.size {
    starts_are_listed(program, limits, plan[..plan.size - 1], length)
  }
}

// Whether this is as large as its limit, and is at a timer that fires in a whole run on time.
spec fn is_extreme<State: Owned + Copy, Label: Owned + Copy>(
  program: Program<State, Label>,
  limits: Limits,
  one: Disturbance,
) -> Bool {
  is_at_limit(limits, one.kind)
    and attempt(program, limits, []) is some(on_time)
    and on_time.ending is :idle | :finished | :out_of_time
    and on_time.ledger.timers.get(one.timer)?.status is some(:fired(_))
}

proof fn extremes_are_listed<State: Owned + Copy, Label: Owned + Copy>(
  program: Program<State, Label>,
  limits: Limits,
  one: Disturbance,
) {
  require is_extreme(program, limits, one), can_run(program, limits, [one])
  require next_choices(program, limits, []) is not none
  claim is_listed(program, limits, [one])

  if attempt(program, limits, []) is some(on_time)
      and next_choices(program, limits, []) is some(next) {
    history = on_time.ledger.history
    prove every entry in history { entry.action is not :disturbed(_) }
    prove any entry in history { entry.action == :fired(one.timer) }
    prove disturbs_every_firing(next, on_time.ledger, limits)
  }
}
