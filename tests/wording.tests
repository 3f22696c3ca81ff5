import awkward { Limits }
import ./programs { alarms, at, request, ticker }

const calm = Limits.calm(10s)

expect awkward.explore(request(200ms), calm, _ => true).summary() == "no problems"

test "a summary gives the smallest finding of a sort, and the plan that replays it" {
  program = alarms([("a", 1s), ("b", 1030ms), ("c", 1031ms)])
  limits = Limits { ..calm, max_lateness: 40ms }
  report = awkward.explore(program, limits, diary => diary.map(line => line.0).is_sorted())
  expect report.summary().lines() == [
    "2 findings from 24 plans:",
    "- If b (#1, deadline 1.03s) is 1.001ms late, the check fails.",
    `  To replay it: [Disturbance { timer: 1, kind: :late(1.001ms) }]`,
    "  And 1 more like it, at other timers.",
  ]
}

test "a finding with two disturbances gives them in order" {
  limits = Limits { ..calm, max_suspension: 1s, swaps_ties: true, max_disturbances: 2 }
  report = awkward.explore(request(200ms), limits, state => not state.has_timed_out)
  expect report.findings[0].describe()
    == "If the program is suspended for 800ms just before reply (#0, deadline 200ms), and then "
      + "timeout (#1, deadline 1s) wins a tie with reply (#0, deadline 200ms), the check fails."
}

test "a long list of timers is cut short, and says so" {
  program = alarms(List.filled_by(5, n => ("t{n}", 20s)))
  expect awkward.explore(program, calm, _ => true).findings[0].describe()
    == "Even on time, timers are left running: t0 (#0, deadline 20s), t1 (#1, deadline 20s), "
      + "t2 (#2, deadline 20s) and 2 more."
}

test "a loop's message names the limit that it reached" {
  limits = Limits { ..calm, max_immediate_firings: 5, max_firings: 9 }
  expect awkward.explore(ticker(0s), limits, _ => true).findings[0].describe()
    == "Even on time, timers keep firing past max_immediate_firings, and time doesn't advance: "
      + "tick (#5, deadline 0s)."

  expect awkward.explore(ticker(1s), limits, _ => true).findings[0].describe()
    == "Even on time, timers keep firing past max_firings: tick (#9, deadline 10s)."
}

test "a timeline shows every timer's fate" {
  limits = Limits { run_for: 3s, max_disturbances: 2 }
  expect awkward.run(request(970ms), limits).timeline().lines()[2..] == [
    "     970ms  fire reply (#0, deadline 970ms)",
    "     970ms  cancel timeout (#1, deadline 1s)",
    "     970ms  end: idle",
  ]

  run = awkward.replay(request(970ms), limits, [at(0, :late(50ms)), at(1, :jump_back(2s))])
  expect run.timeline().lines() == [
    "        0s  set reply (#0, deadline 970ms)",
    "        0s  set timeout (#1, deadline 1s)",
    "     970ms  ! reply (#0, deadline 970ms) is 50ms late",
    "        1s  ! the calendar jumps back 2s just before timeout (#1, deadline 1s)",
    "        1s  fire timeout (#1, deadline 1s)",
    "        1s  end: finished",
    "        1s  pending reply (#0, deadline 970ms)",
  ]
}
