// Short ways to write a plan and to read a report.
import awkward { Disturbance, Kind, Problem, Report, TimerId }

pub type Plan = List<Disturbance>

pub fn at(timer: TimerId, kind: Kind) -> Disturbance { Disturbance { timer, kind } }

pub fn found<Label: Owned + Copy>(report: Report<Label>) -> List<(Problem, Plan)> {
  report.findings.map(finding => (finding.problem, finding.plan))
}

// The plan of every finding, whatever its problem.
pub fn plans<Label: Owned + Copy>(report: Report<Label>) -> List<Plan> {
  report.findings.map(finding => finding.plan)
}

pub fn plans_that_fail_check<Label: Owned + Copy>(report: Report<Label>) -> List<Plan> {
  report.findings.filter(finding => finding.problem == :check_failed).map(finding => finding.plan)
}

// A service's list, for runs that mustn't ask for it.
pub fn refuse_to_list<Label>(_state: Int) -> List<Label> {
  panic("a run that's cut off has no final state")
}
