// Compares the search with one that replays every plan there is. No limit here is over two
// microseconds, so the real search has no size to skip, and the two have to agree exactly.
import awkward { Disturbance, Kind, Limits, Problem, Program }
import ./helpers { Plan, found }
import ./scripts { Request, Seen, Small, script_of }
import ./verdicts { is_lucky, left_running, problems_of, with_list }

// Whether or not they can happen, or the limits allow them.
fn every_disturbance(timer_count: Size) -> List<Disturbance> {
  var kinds = List.filled_by(timer_count, other => Kind.overtaken_by(other))
  for size in [1us, 2us] {
    kinds.extend([
      :late(size),
      :suspension(size),
      :jump_forward(size),
      :jump_back(size),
      :lag(size),
    ])
  }

  var all = List<Disturbance>()
  for timer in 0..timer_count {
    for kind in kinds { all.push(Disturbance { timer, kind }) }
  }

  all
}

data Outcome { failures: List<(Problem, Plan)> = [], plans_tried: Size = 0 }

fn try_every_plan(
  program: Program<Seen, Int>,
  limits: Limits,
  list: List<Small>?,
  odds: Int,
) -> Outcome {
  var outcome = Outcome {}, plans: List<Plan> = [[]]
  for length in 0..=limits.max_disturbances {
    known = Set.of(outcome.failures.map(failure => failure.0))
    var longer = List<Plan>()
    for plan in plans {
      run = awkward.replay(program, limits, plan) catch _ { continue }
      outcome.plans_tried += 1
      for problem in problems_of(run, program.runs_forever, list, odds) {
        if not known.has(problem) { outcome.failures.push((problem, plan)) }
      }

      was_cut_off = run.ending is :stalled | :out_of_firings | :out_of_timers
      if length == limits.max_disturbances or was_cut_off { continue }
      longer.append(every_disturbance(run.ledger.timers.size).map(next => plan + [next]))
    }

    plans = longer
  }

  outcome
}

fn without_sizes(failure: (Problem, Plan)) -> Text {
  "{failure}".replace("0.001ms", "").replace("0.002ms", "")
}

type Largest = Int where 0 <= it <= 2

test "the search finds just what trying every plan finds" (
  first: [Small; 3],
  rest: [[Request; 1]; 3],
  largest: [Largest; 5],
  swaps_ties: Bool,
  runs_forever: Bool,
  list: List<Small>?,
  rarity: Small,
  spare_firings: Small,
) {
  set_time_limit(120s)
  program = with_list(script_of(first, rest), 1us, runs_forever, list)
  limits = Limits {
    run_for: each(2us, 5us),  // The shorter run ends with more timers pending.
    max_lateness: 1us * largest[0],
    swaps_ties,
    max_suspension: 1us * largest[1],
    max_jump_forward: 1us * largest[2],
    max_jump_back: 1us * largest[3],
    max_lag: 1us * largest[4],
    max_disturbances: each(1, 2, 3),
    max_immediate_firings: 2,
    max_firings: 3 + spare_firings,
    max_timers: each(4, 6),  // No script here sets more than six.
  }

  // A rare failure often takes two disturbances.
  odds = 7 + 20 * rarity
  expected = try_every_plan(program, limits, list, odds)
  report = awkward.explore(program, limits, seen => is_lucky(seen, odds))
  failures = found(report)
  expect report.plans_tried == expected.plans_tried
  expect failures.all(failure => expected.failures.has(failure))
  expect report.passed() == expected.failures.is_empty()
  expect (report.summary() == "no problems") == expected.failures.is_empty()

  for finding in report.findings.filter(one => one.problem == :left_running) {
    replayed = awkward.replay(program, limits, finding.plan)
    expect finding.left_running() == left_running(replayed, runs_forever, list)
    expect finding.left_running() == program.left_running(replayed)
    expect (program.excused(replayed) + finding.left_running()).sorted_by(timer => timer.id)
      == replayed.pending()
  }

  // Plans that differ only in their sizes are reported once.
  expect failures.map(without_sizes).sorted()
    == Set.of(expected.failures.map(without_sizes)).keys().sorted()
}
