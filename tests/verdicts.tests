// A check and a list for scripted programs, and a plain model of the problems that their runs have.
// The model shares no code with the package.
import awkward { Problem, Program, Run, Timer }
import ./scripts { Script, Seen, Small, scripted }

// A verdict that any change in the order of firings, or in either clock, might flip.
pub fn is_lucky(seen: Seen, odds: Int) -> Bool {
  var mixed = 1
  for (id, elapsed, now) in seen.readings {
    mixed = (mixed * 31 + id * 17 + elapsed.micros() * 5 + now.micros()).floor_mod(1009)
  }

  mixed % odds != 0
}

// With so few labels, timers often share one.
const label_count = 2

// A list that changes with the last timer to fire.
fn expected_labels(seen: Seen, list: [Small]) -> List<Int> {
  shift = if seen.readings.last() is some((id, _, _)) { id } else { 0 }
  list.map(entry => (entry + shift) % label_count)
}

pub fn with_list(
  script: Script,
  unit: Duration,
  runs_forever: Bool,
  list: List<Small>?,
) -> Program<Seen, Int> {
  plain = Program { ..scripted(script, unit, label_count), runs_forever }
  if list is some(entries) { plain.expecting(expected_labels(_, entries)) } else { plain }
}

pub fn left_running(
  run: Run<Seen, Int>,
  runs_forever: Bool,
  list: List<Small>?,
) -> List<Timer<Int>> {
  var left = run.ledger.timers.filter(timer => timer.status == :pending)
  if not runs_forever or run.ending == :finished { return left }
  for label in expected_labels(run.state, list else return []) {
    if left.find_where(timer => timer.label == label) is some(first) { left.remove(first) }
  }

  left
}

pub fn problems_of(
  run: Run<Seen, Int>,
  runs_forever: Bool,
  list: List<Small>?,
  odds: Int,
) -> List<Problem> {
  if run.ending == :stalled { return [:stalled] }
  if run.ending is :out_of_firings | :out_of_timers { return [:runaway] }

  var problems = List<Problem>()
  if not is_lucky(run.state, odds) { problems.push(:check_failed) }
  if not left_running(run, runs_forever, list).is_empty() { problems.push(:left_running) }
  problems
}
