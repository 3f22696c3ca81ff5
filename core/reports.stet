// What a search found.

import ./clock { Ending }
import ./disturbances { Disturbance }
import ./excuses { unexcused }
import ./ledger { Timer }
import ./limits { Limits, is_within }
import ./runs { Program, Run }
import ./wording

pub type Problem =
  | check_failed  // The check was false of the final state.
  | left_running  // The run ended with timers pending that shouldn't have been.
  | stalled       // Timers kept firing, and time didn't advance.
  | runaway       // The run reached max_firings, or passed max_timers.

// Findings are of one sort if they have the same problem, and the same kinds of disturbance in the
// same order.
internal type Sort = (Problem, List<Text>)

internal fn sort_of(problem: Problem, plan: [Disturbance]) -> Sort {
  kinds: List<Text> = plan.map(disturbance => match disturbance.kind {
    :late(_) => "late"
    :overtaken_by(_) => "swap"
    :suspension(_) => "suspension"
    :jump_forward(_) => "forward"
    :jump_back(_) => "back"
    :lag(_) => "lag"
  })

  (problem, kinds)
}

pub data Finding<Label: Owned + Copy> {
  problem: Problem,
  // The disturbances that cause it, which `replay` takes. It's empty if the problem shows on time.
  plan: List<Disturbance>,
  // The timers that the plan names.
  disturbed: List<Timer<Label>>,
  // How that run ended.
  ending: Ending,
  // The timers that were pending when that run ended.
  pending: List<Timer<Label>>,
  // Those of them that a service's list excused.
  excused: List<Timer<Label>> = [],
}

internal fn Finding.of<State: Owned + Copy, Label: Owned + Copy>(
  problem: Problem,
  program: Program<State, Label>,
  run: Run<State, Label>,
) -> Finding<Label> {
  claim result.problem == problem and result.plan == run.plan and result.ending == run.ending
  claim identical(result.pending, run.ledger.timers.filter(timer => timer.status is :pending))
  claim identical(result.excused, program.excused(run))

  disturbed = run.ledger.timers.filter(timer => run.plan.any(one => {
    one.timer == timer.id or one.kind == :overtaken_by(timer.id)
  }))

  Finding {
    problem,
    plan: run.plan,
    disturbed,
    ending: run.ending,
    pending: run.pending(),
    excused: program.excused(run),
  }
}

// The pending timers that weren't excused. It's empty if the finding is of another problem.
pub fn Finding.left_running(self) -> List<Timer<Label>> {
  if @problem == :left_running { unexcused(@pending, @excused) } else { [] }
}

// One sentence that gives the cause and its effect.
pub fn Finding.describe<Label: Owned + Copy + Shown>(self) -> Text { wording.describe(self) }

pub type Report<Label: Owned + Copy> {
  pub readonly limits: Limits,
  pub readonly findings: List<Finding<Label>> = [],
  // How many plans were tried, counting the empty one, but not those to shrink or round a finding.
  pub readonly plans_tried: Size = 0,
}
  claim every finding in @findings { is_within(@limits, finding.plan) }

pub fn Report.passed(self) -> Bool {
  // The search's claims say which problems a report has. This carries them to its verdict.
  claim result == every problem: Problem { not @has(problem) }

  @findings.is_empty()
}

pub fn Report.has(self, problem: Problem) -> Bool {
  @findings.any(finding => finding.problem == problem)
}

// A few lines on the smallest finding of each sort, or else exactly "no problems". So a test that
// expects those words shows the findings when it fails.
pub fn Report.summary<Label: Owned + Copy + Shown>(self) -> Text { wording.summary(self) }

internal fn Report.new(limits: Limits) -> Report<Label> { Report { limits } }

internal fn Report.count_plan(edit self) { @plans_tried += 1 }

internal fn Report.add(edit self, take finding: Finding<Label>) {
  require @limits.allows(finding.plan)
  claim identical(@findings, old @findings + [old finding]) and @limits == old @limits

  @findings.push(finding)
}
