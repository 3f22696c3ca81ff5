// Findings in round numbers.
import awkward { Disturbance, Limits, Problem }
import ./helpers { Plan, at, found, plans }
import ./programs { Sleeper, alarms, got_reply, request, tick_if_late }
import ./scripts { Request, Small, script_of, scripted }
import ./verdicts { is_lucky, left_running, problems_of, with_list }

const usual = Limits { run_for: 10s }
const calm = Limits.calm(10s)
const only_late = Limits { ..calm, max_lateness: 50ms }

test "a finding's plan, its sentence and the line that replays it have the same round size" {
  (round_to, size, words): (Duration, Duration, Text) = each(
    (1ms, 31ms, "31ms"),
    (7ms, 35ms, "35ms"),
    (10ms, 40ms, "40ms"),
    (1us, 30_001us, "30.001ms"),
    (0s, 30_001us, "30.001ms"),
  )

  program = request(970ms, finishes_on_timeout: false)
  report = awkward.explore(program, Limits { ..usual, round_to }, got_reply)
  expect plans(report) == [[at(0, :late(size))]]
  expect report.summary().lines() == [
    "1 finding from 44 plans:",
    "- If reply (#0, deadline 970ms) is {words} late, the check fails.",
    "  To replay it: [Disturbance \{ timer: 0, kind: :late({words}) \}]",
  ]
}

test "a size that's already a multiple stays" {
  program = request(970ms, finishes_on_timeout: false, sets_timeout_first: true)
  report = awkward.explore(program, Limits { ..usual, round_to: each(1ms, 10ms) }, got_reply)
  expect plans(report) == [[at(1, :late(30ms))]]
}

test "suspensions and both jumps are rounded up" {
  report = awkward.explore(scripted([[:set(1)]], 1s), Limits { ..usual, round_to: 1s }, seen => {
    0s <= seen.readings[0].2 - usual.starts_at <= 3500ms
  })

  expect plans(report)
    == [[at(0, :suspension(3s))], [at(0, :jump_forward(3s))], [at(0, :jump_back(2s))]]
}

test "a swap has no size to round" {
  limits = Limits {
    ..calm,
    max_suspension: 1m,
    swaps_ties: true,
    max_disturbances: 2,
    round_to: 100ms,
  }

  report = awkward.explore(request(250ms, finishes_on_timeout: false), limits, got_reply)
  expect plans(report) == [[at(0, :suspension(800ms)), at(0, :overtaken_by(1))]]
}

// The check fails if the one timer is over 20 ms late, and the calendar is over 2.5 s ahead.
fn late_and_ahead(max_lateness: Duration) -> List<Plan> {
  limits = Limits {
    ..calm,
    max_lateness,
    max_jump_forward: 1h,
    max_disturbances: 2,
    round_to: 10ms,
  }

  plans(awkward.explore(scripted([[:set(1)]], 1s), limits, seen => {
    (_, elapsed, now) = seen.readings[0]
    elapsed <= 1020ms or now - limits.starts_at - elapsed <= 2500ms
  }))
}

test "each size in a plan is rounded" {
  (late, jump) = (at(0, :late(30ms)), at(0, :jump_forward(2510ms)))
  expect late_and_ahead(50ms) == [[late, jump], [jump, late]]
}

test "a summary picks by the sizes that are reported, and a tie goes to the first" {
  (round_to, a, b, shown): (Duration, Duration, Duration, Text) = each(
    (1ms, 19ms, 13ms, "b (#1, deadline 200ms) is 13ms late"),
    (10ms, 20ms, 20ms, "a (#0, deadline 100ms) is 20ms late"),
  )

  program = alarms([("a", 100ms), ("b", 200ms)])
  report = awkward.explore(program, Limits { ..only_late, round_to }, diary => {
    diary[0].1 <= 118ms and diary[1].1 <= 212ms
  })

  expect plans(report) == [[at(0, :late(a))], [at(1, :late(b))]]
  expect report.summary().lines()[1] == "- If {shown}, the check fails."
}

test "a replay and its timeline aren't rounded" {
  program = request(970ms, finishes_on_timeout: false)
  run = awkward.replay(program, Limits { ..usual, round_to: 10ms }, [at(0, :late(30_001us))])
  expect run.ledger.timers[0].status == :fired(1_000_001us)
  expect run.timeline().lines()[2..5] == [
    "     970ms  ! reply (#0, deadline 970ms) is 30.001ms late",
    "        1s  fire timeout (#1, deadline 1s)",
    " 1.000001s  fire reply (#0, deadline 970ms)",
  ]
}

test "every kind of problem is rounded, and has the timers of the run with its round size" {
  (period, problem, deadline): (Duration, Problem, Duration) = each(
    (1h + 7us, :left_running, 3_601_030_007us),
    (0s, :stalled, 1030ms),
    (1us, :runaway, 1_030_009us),
  )

  program = tick_if_late(Sleeper { period })
  limits = Limits { ..only_late, max_immediate_firings: 5, max_firings: 9, round_to: 10ms }
  report = awkward.explore(program, limits, _ => true)
  expect plans(report) == [[at(0, :late(30ms))]] and report.has(problem)
  expect report.findings[0].first_pending.map(timer => timer.deadline) == [deadline]
}

test "a size is rounded as far as its limit, but never past it" {
  longest = Duration.from_seconds(Int.max_value())
  (max_lateness, round_to, size): (Duration, Duration, Duration) = each(
    (40ms, 10ms, 40ms),
    (40ms - 1us, 10ms, 30_001us),
    (50ms, 1s, 30_001us),
    (50ms, longest, 30_001us),
  )

  program = request(970ms, finishes_on_timeout: false)
  report = awkward.explore(program, Limits { ..usual, max_lateness, round_to }, got_reply)
  expect plans(report) == [[at(0, :late(size))]]
}

test "a plan keeps all of its shrunk sizes if one can't be rounded" {
  (late, jump) = (at(0, :late(20_001us)), at(0, :jump_forward(2_500_001us)))
  expect late_and_ahead(25ms) == [[late, jump], [jump, late]]
}

test "a finding keeps its shrunk size if the round one passes, and others are still rounded" {
  program = alarms([("a", 1s), ("b", 1_023_456us), ("c", 2s)])
  report = awkward.explore(program, Limits { ..only_late, round_to: 1ms }, diary => {
    diary[0].1 != diary[1].1 and diary[2].1 <= 2023ms
  })

  expect plans(report) == [[at(0, :late(23_456us))], [at(2, :late(24ms))]]

  // The first is now the smaller of the two.
  expect report.summary().lines()[1]
    == "- If a (#0, deadline 1s) is 23.456ms late, the check fails."
}

test "a finding keeps its shrunk size if the round one only causes another problem" {
  program = tick_if_late(Sleeper { period: 1h, stalls_from: 120ms })
  limits = Limits { ..calm, max_lateness: 200ms, round_to: 150ms }
  report = awkward.explore(program, limits, _ => true)
  expect found(report)
    == [(:left_running, [at(0, :late(20_001us))]), (:stalled, [at(0, :late(150ms))])]
}

test "a finding keeps its shrunk size if the round one would miss the tie that it swaps" {
  program = alarms([("a", 1s), ("b", 1_023_456us)])
  limits = Limits { ..only_late, swaps_ties: true, max_disturbances: 2, round_to: 1ms }
  report = awkward.explore(program, limits, diary => diary[1] != ("a", 1_023_456us))
  expect plans(report) == [[at(0, :late(23_456us)), at(0, :overtaken_by(1))]]
}

test "a runaway's sentence names the limit of the run with its reported size" {
  (round_to, size, words): (Duration, Duration, Text) =
    each((0s, 20_001us, "max_firings: tick (#8,"), (40ms, 40ms, "max_timers: tick (#5,"))

  tight = Limits { ..only_late, max_firings: 8, max_timers: 10, round_to }
  report = awkward.explore(tick_if_late(Sleeper { doubles_from: 40ms }), tight, _ => true)
  expect plans(report) == [[at(0, :late(size))]]
  expect report.findings[0].describe().contains(words)
}

fn next_multiple(size: Duration, unit: Duration) -> Duration {
  var multiple = unit
  while multiple < size { multiple += unit }
  multiple
}

fn in_round_numbers(plan: Plan, unit: Duration) -> Plan {
  plan.map(one => Disturbance {
    ..one,
    kind: match one.kind {
      :late(size) => :late(next_multiple(size, unit))
      :overtaken_by(other) => :overtaken_by(other)
      :suspension(size) => :suspension(next_multiple(size, unit))
      :jump_forward(size) => :jump_forward(next_multiple(size, unit))
      :jump_back(size) => :jump_back(next_multiple(size, unit))
      :lag(size) => :lag(next_multiple(size, unit))
    },
  })
}

test "rounding changes nothing but sizes, and does so whenever the round plan has the problem" (
  first: [Small; 3],
  rest: [[Request; 1]; 3],
  largest: [Small; 5],
  runs_forever: Bool,
  list: List<Small>?,
  rarity: Small,
  spare_firings: Small,
) {
  set_time_limit(120s)
  program = with_list(script_of(first, rest), 3us, runs_forever, list)
  limits = Limits {
    run_for: 12us,
    max_lateness: 3us * largest[0],
    max_suspension: 3us * largest[1],
    max_jump_forward: 3us * largest[2],
    max_jump_back: 3us * largest[3],
    max_lag: 3us * largest[4],
    max_disturbances: each(1, 2),
    max_immediate_firings: 2,
    max_firings: 3 + spare_firings,
  }

  odds = 2 + 5 * rarity
  exact = awkward.explore(program, limits, seen => is_lucky(seen, odds))
  for round_to in [1us, 2us, 5us] {
    report = awkward.explore(program, Limits { ..limits, round_to }, seen => is_lucky(seen, odds))
    expect report.plans_tried == exact.plans_tried and report.findings.size == exact.findings.size
    for i, shrunk in exact.findings {
      finding = report.findings[i]
      round = in_round_numbers(shrunk.plan, round_to)
      run = awkward.replay(program, limits, round) catch _ {
        expect finding == shrunk
        continue
      }

      if problems_of(run, runs_forever, list, odds).has(shrunk.problem) {
        expect finding.problem == shrunk.problem and finding.plan == round
        expect finding.ending == run.ending and finding.pending_count == run.pending().size
        expect finding.first_pending == run.pending().first_items(3)
        expect finding.disturbed == shrunk.disturbed.map(timer => run.ledger.timers[timer.id])
        expect finding.problem != :left_running
          or finding.left_running() == left_running(run, runs_forever, list)
      } else {
        expect finding == shrunk
      }
    }
  }
}
