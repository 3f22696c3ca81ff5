// A virtual clock that runs timer-driven code under late firings, reordered ties, suspensions and
// jumps in the calendar clock, and finds which small disturbance changes the outcome.

pub module

import ./core/batches
import ./core/choices { is_at_limit }
import ./core/clock
import ./core/disturbances
import ./core/effects { delays_are_limited, is_lateness_within }
import ./core/excuses
import ./core/lag_proof { lag_is_exact, lags_once }
import ./core/ledger
import ./core/limits { is_within }
import ./core/reports
import ./core/runs
import ./core/search { has_problem }

// What you write.
pub type Program<State, Label> = runs.Program<State, Label>
pub type Expectation<State, Label> = excuses.Expectation<State, Label>
pub type Event<Label> = clock.Event<Label>
pub type VirtualClock<Label> = clock.VirtualClock<Label>
pub type TimerId = ledger.TimerId
pub type Limits = limits.Limits
pub type Span = limits.Span

// What can happen to a run.
pub type Disturbance = disturbances.Disturbance
pub type Kind = disturbances.Kind

// What a search finds.
pub type Report<Label> = reports.Report<Label>
pub type Finding<Label> = reports.Finding<Label>
pub type Problem = reports.Problem
pub type Batch<Label> = batches.Batch<Label>

// The record of one run.
pub type Run<State, Label> = runs.Run<State, Label>
pub type Ending = clock.Ending
pub type Ledger<Label> = ledger.Ledger<Label>
pub type Timer<Label> = ledger.Timer<Label>
pub type Status = ledger.Status
pub type Entry = ledger.Entry
pub type Action = ledger.Action

// Runs the program on time, and then with disturbances that the limits allow. `check` is given the
// final state of each run. Once a problem is found, plans with more disturbances don't report it.
pub fn explore<State: Owned + Copy, Label: Owned + Copy>(
  program: Program<State, Label>,
  limits: Limits,
  check: pure fn(State) -> Bool,
) -> Report<Label> {
  claim result.limits == limits

  // Replaying a finding gives the problem that it reports, with the pending timers that it counts
  // and names, and the same ones left running.
  claim every finding in result.findings {
    replay(program, limits, finding.plan) returns replayed
      and has_problem(program, replayed, check, finding.problem)
      and finding.ending == replayed.ending
      and finding.pending_count == replayed.pending().size
      and identical(finding.first_pending, replayed.pending().first_items(3))
      and if finding.problem == :left_running and finding.left_running() returns left {
        identical(left, program.left_running(replayed))
      }
  }

  // A problem isn't missed if it shows on time, or if it takes just one lateness, suspension,
  // jump or lag that's as large as its limit, at any timer that fires on time.
  claim if run(program, limits) returns on_time {
    every problem: Problem {
      if has_problem(program, on_time, check, problem) { result.has(problem) }
    }
  }

  claim if run(program, limits) returns on_time
      and on_time.ending is :idle | :finished | :out_of_time {
    every one: Disturbance {
      if on_time.ledger.timers.get(one.timer)?.status is some(:fired(_))
          and is_at_limit(limits, one.kind)
          and replay(program, limits, [one]) returns disturbed {
        every problem: Problem {
          if has_problem(program, disturbed, check, problem) { result.has(problem) }
        }
      }
    }
  }

  search.explore(program, limits, check)
}

// Runs the program once, with every timer on time.
pub fn run<State: Owned + Copy, Label: Owned + Copy>(
  program: Program<State, Label>,
  limits: Limits,
) -> Run<State, Label> {
  claim result.ledger.is_on_time()

  runs.play(program, limits, [])
}

pub type BadPlan = beyond_limits | never_happened(Disturbance)

BadPlan is Shown {
  fn text(self) -> Text {
    match self {
      :beyond_limits => "the limits don't allow these disturbances"
      :never_happened(missed) => "the disturbance of timer #{missed.timer} never got its chance"
    }
  }
}

// Runs the program once with these disturbances, which are listed in the order that they happen.
// It fails if one of them can't happen, since the run would then pass for a harder one.
pub fn replay<State: Owned + Copy, Label: Owned + Copy>(
  program: Program<State, Label>,
  limits: Limits,
  plan: [Disturbance],
) -> Run<State, Label> fails BadPlan {
  claim if succeeds {
    result.plan == plan and is_lateness_within(limits, result.ledger)
  }

  claim if succeeds { lags_once(result.ledger) }
  claim (fails :beyond_limits) == not is_within(limits, plan)

  if not limits.allows(plan) { fail :beyond_limits }
  replayed = runs.play(program, limits, plan)
  if plan.get(replayed.plan.size) is some(missed) { fail :never_happened(missed) }
  proof delays_are_limited(limits, replayed.ledger)
  proof lag_is_exact(limits, replayed.ledger)
  replayed
}
