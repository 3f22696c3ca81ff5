// What a search found.

import ./batches { Batch, are_batches_of, pack, unpack }
import ./clock { Ending }
import ./disturbances { BareKind, Disturbance, bare }
import ./ledger { Timer }
import ./limits { Limits, is_within }
import ./runs { Program, Run }
import ./wording

pub type Problem =
  | check_failed  // The check was false of the final state.
  | left_running  // The run ended with timers pending that shouldn't have been.
  | stalled       // Timers kept firing, and time didn't advance.
  | runaway       // The run reached max_firings, or passed max_timers.

// Findings are of one sort if they have the same problem, and the same kinds of disturbance in the
// same order.
internal type Sort = (Problem, List<BareKind>)

internal fn sort_of(problem: Problem, plan: [Disturbance]) -> Sort {
  (problem, plan.map(disturbance => bare(disturbance.kind)))
}

// A sentence names this many timers, and counts the rest.
internal const timers_named = 3

// A search can have very many of these, so each keeps no more of its run than it has to tell. A
// replay of its plan gives the rest.
pub data Finding<Label: Owned + Copy> {
  problem: Problem,
  // The disturbances that cause it, which `replay` takes. It's empty if the problem shows on time.
  plan: List<Disturbance>,
  // The timers that the plan names.
  disturbed: List<Timer<Label>>,
  // How that run ended.
  ending: Ending,
  // How many timers were then pending, and the first three of them.
  pending_count: Size,
  first_pending: List<Timer<Label>>,
  // `left_running` reads this.
  leaked: List<Batch<Label>>,
}

internal fn Finding.of<State: Owned + Copy, Label: Owned + Copy>(
  problem: Problem,
  program: Program<State, Label>,
  run: Run<State, Label>,
) -> Finding<Label> {
  claim result.problem == problem and result.plan == run.plan and result.ending == run.ending
  claim has_timers_of(result, program, run)

  disturbed = run.ledger.timers.filter(timer => run.plan.any(one => {
    one.timer == timer.id or one.kind == :overtaken_by(timer.id)
  }))

  (pending_count, first_pending) = count_pending(run.ledger.timers)
  Finding {
    problem,
    plan: run.plan,
    disturbed,
    ending: run.ending,
    pending_count,
    first_pending,
    leaked: only_for_a_leak(problem, () => pack(program.left_running(run))),
  }
}

// Returns how many timers are pending, and those of them that a sentence names. A runaway may have
// millions, so they aren't all copied.
fn count_pending<Label: Owned + Copy>(timers: [Timer<Label>]) -> (Size, List<Timer<Label>>) {
  var count = 0, first = List<Timer<Label>>()
  for done, timer in timers {
    spec so_far = timers[..done].filter(other => other.status is :pending)

    invariant count == so_far.size

    // It keeps the first few, and only counts the rest.
    invariant identical(first, so_far[..min(so_far.size, timers_named)])

    if timer.status is not :pending { continue }
    if count < timers_named { first.push(timer) }
    count += 1
  }

  (count, first)
}

// Only a leak has timers left running. Reading them goes through here as well as storing them,
// since a user can rebuild a finding with another problem.
fn only_for_a_leak<Item: Owned>(problem: Problem, items: pure fn() -> List<Item>) -> List<Item> {
  if problem == :left_running { items() } else { [] }
}

// Whether the finding gives the timers that this run had pending, and those that it left running.
pub spec fn has_timers_of<State: Owned + Copy, Label: Owned + Copy>(
  finding: Finding<Label>,
  program: Program<State, Label>,
  run: Run<State, Label>,
) -> Bool {
  pending = run.ledger.timers.filter(timer => timer.status is :pending)
  finding.pending_count == pending.size
    and identical(finding.first_pending, pending[..min(pending.size, timers_named)])
    and (finding.problem != :left_running
      or are_batches_of(finding.leaked, program.left_running(run)))
}

// The pending timers that weren't excused. It's empty if the finding is of another problem.
pub fn Finding.left_running(self) -> List<Timer<Label>> {
  only_for_a_leak(@problem, () => unpack(@leaked))
}

// One sentence that gives the cause and its effect.
pub fn Finding.describe<Label: Owned + Copy + Shown>(self) -> Text { wording.describe(self) }

pub type Report<Label: Owned + Copy> {
  pub readonly limits: Limits,
  pub readonly findings: List<Finding<Label>> = [],
  // How many plans were tried, counting the empty one, but not those to shrink or round a finding.
  pub readonly plans_tried: Size = 0,
}
  claim every finding in @findings { is_within(@limits, finding.plan) }

pub fn Report.passed(self) -> Bool {
  // The search's claims say which problems a report has. This carries them to its verdict.
  claim result == every problem: Problem { not @has(problem) }

  @findings.is_empty()
}

pub fn Report.has(self, problem: Problem) -> Bool {
  @findings.any(finding => finding.problem == problem)
}

// A few lines on the smallest finding of each sort, or else exactly "no problems". So a test that
// expects those words shows the findings when it fails.
pub fn Report.summary<Label: Owned + Copy + Shown>(self) -> Text { wording.summary(self) }

internal fn Report.new(limits: Limits) -> Report<Label> { Report { limits } }

internal fn Report.count_plan(edit self) { @plans_tried += 1 }

internal fn Report.add(edit self, take finding: Finding<Label>) {
  require @limits.allows(finding.plan)
  claim identical(@findings, old @findings + [old finding]) and @limits == old @limits

  @findings.push(finding)
}
