// Reports and runs in words, for whoever has to mend the program.

import ./disturbances { Disturbance }
import ./ledger { Timer, TimerId }
import ./reports { Finding, Report, sort_of, timers_named }
import ./runs { Run }

// Findings often differ only in which timer they hit, so this gives the smallest of each sort.
pub fn summary<Label: Owned + Copy + Shown>(report: Report<Label>) -> Text {
  if report.passed() { return "no problems" }

  tried = report.plans_tried.with_noun("plan", "plans")
  var lines: List<Text> = ["{report.findings.size.with_noun("finding", "findings")} from {tried}:"]

  // It groups their positions, since grouping the findings would copy them all.
  findings = report.findings
  positions = List.filled_by(findings.size, i => i)
  for _, alike in positions.group_by(i => sort_of(findings[i].problem, findings[i].plan)) {
    position = alike.min_by(i => total_size(findings[i].plan)) else panic("no group is empty")
    smallest = findings[position]
    lines.push("- {describe(smallest)}")
    if not smallest.plan.is_empty() { lines.push("  To replay it: {as_code(smallest.plan)}") }
    if alike.size > 1 {
      lines.push("  And {alike.size - 1} more like it, at other timers.")
    }
  }

  lines.join("\n")
}

fn as_code(plan: [Disturbance]) -> Text {
  items = plan.map(one => "Disturbance \{ timer: {one.timer}, kind: :{one.kind} \}")
  "[{items.join(", ")}]"
}

fn total_size(plan: [Disturbance]) -> Duration {
  var total = 0s
  for disturbance in plan {
    if disturbance.size() is some(size) { total += size }
  }

  total
}

pub fn describe<Label: Owned + Copy + Shown>(finding: Finding<Label>) -> Text {
  if finding.plan.is_empty() { return "Even on time, {effect(finding)}." }
  causes = finding.plan.map(disturbance => cause(disturbance, id => {
    finding.disturbed.first_where(timer => timer.id == id) else panic("a finding has its timers")
  }))

  "If {causes.join(", and then ")}, {effect(finding)}."
}

fn effect<Label: Owned + Copy + Shown>(finding: Finding<Label>) -> Text {
  looping: Str = match finding.problem {
    :check_failed => return "the check fails"
    :left_running => {
      left = finding.left_running()
      return "timers are left running: {list_timers(left, left.size)}"
    }
    :stalled => "keep firing past max_immediate_firings, and time doesn't advance"
    :runaway if finding.ending == :out_of_timers => "keep being set past max_timers"
    :runaway => "keep firing past max_firings"
  }

  "timers {looping}: {list_timers(finding.first_pending, finding.pending_count)}"
}

fn cause<Label: Owned + Copy + Shown>(
  disturbance: Disturbance,
  timer_of: fn(TimerId) -> Timer<Label>,
) -> Text {
  timer = name(timer_of(disturbance.timer))
  match disturbance.kind {
    :late(size) => "{timer} is {size} late"
    :overtaken_by(other) => "{name(timer_of(other))} wins a tie with {timer}"
    :suspension(size) => "the program is suspended for {size} just before {timer}"
    :jump_forward(size) => "the calendar jumps forward {size} just before {timer}"
    :jump_back(size) => "the calendar jumps back {size} just before {timer}"
    :lag(size) => "timers start to lag by {size} just before {timer}"
  }
}

fn name<Label: Owned + Copy + Shown>(timer: Timer<Label>) -> Text {
  "{timer.label} (#{timer.id}, deadline {timer.deadline})"
}

// `first` only needs the timers that get named.
fn list_timers<Label: Owned + Copy + Shown>(first: [Timer<Label>], count: Size) -> Text {
  names = first.first_items(timers_named).map(timer => name(timer)).join(", ")
  if count > timers_named { "{names} and {count - timers_named} more" } else { names }
}

pub fn timeline<State: Owned + Copy, Label: Owned + Copy + Shown>(run: Run<State, Label>) -> Text {
  timers = run.ledger.timers
  var lines = run.ledger.history.map(entry => stamped(entry.at, match entry.action {
    :set(id) => "set {name(timers[id])}"
    :fired(id) => "fire {name(timers[id])}"
    :canceled(id) => "cancel {name(timers[id])}"
    :disturbed(disturbance) => "! {cause(disturbance, id => timers[id])}"
  }))

  lines.push(stamped(run.ledger.elapsed, "end: {run.ending.name}"))
  for timer in run.pending() {
    lines.push(stamped(run.ledger.elapsed, "pending {name(timer)}"))
  }

  lines.join("\n")
}

fn stamped(at: Duration, line: Str) -> Text { "{"{at}".pad_start(10)}  {line}" }
