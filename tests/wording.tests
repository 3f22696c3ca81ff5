// The words of summaries, sentences and timelines.
import awkward { BadPlan, Limits, Problem, Program }
import ./helpers { at }
import ./programs { alarms, got_reply, request, ticker }
import ./scripts { scripted }

const calm = Limits.calm(10s)

expect awkward.explore(request(200ms), calm, _ => true).summary() == "no problems"

test "a summary gives the smallest finding of a sort, and the plan that replays it" {
  program = alarms([("a", 1s), ("b", 1030ms), ("c", 1031ms)])
  limits = Limits { ..calm, max_lateness: 40ms }
  report = awkward.explore(program, limits, diary => diary.map(line => line.0).is_sorted())
  expect report.summary().lines() == [
    "2 findings from 24 plans:",
    "- If b (#1, deadline 1.03s) is 1.001ms late, the check fails.",
    `  To replay it: [Disturbance { timer: 1, kind: :late(1.001ms) }]`,
    "  And 1 more like it, at other timers.",
  ]
}

test "any one problem that shows on time fails the report, and is in its summary" {
  (program, verdict, problem): (Program<Int, Text>, Bool, Problem) = each(
    (Program { ..ticker(1s), runs_forever: true }, false, :check_failed),
    (ticker(1s), true, :left_running),
    (ticker(0s), true, :stalled),
    (ticker(1us), true, :runaway),
  )

  limits = Limits { ..calm, max_immediate_firings: 5, max_firings: 20 }
  report = awkward.explore(program, limits, _ => verdict)
  expect report.findings.map(finding => finding.problem) == [problem] and not report.passed()
  expect report.summary() == "1 finding from 1 plan:\n- {report.findings[0].describe()}"
}

test "a finding with two disturbances gives them in order" {
  limits = Limits { ..calm, max_suspension: 1s, swaps_ties: true, max_disturbances: 2 }
  report = awkward.explore(request(200ms), limits, got_reply)
  expect report.findings[0].describe()
    == "If the program is suspended for 800ms just before reply (#0, deadline 200ms), and then "
      + "timeout (#1, deadline 1s) wins a tie with reply (#0, deadline 200ms), the check fails."
}

test "a list of three timers names them all, and counts no more" {
  program = alarms([("a", 20s), ("b", 40s), ("c", 30s)])
  expect awkward.explore(program, calm, _ => true).findings.map(finding => finding.describe()) == [
    "Even on time, timers are left running: a (#0, deadline 20s), b (#1, deadline 40s), "
      + "c (#2, deadline 30s).",
  ]
}

test "a long list of timers is cut short, and says so" {
  program = alarms(List.filled_by(5, n => ("t{n}", 20s)))
  expect awkward.explore(program, calm, _ => true).findings[0].describe()
    == "Even on time, timers are left running: t0 (#0, deadline 20s), t1 (#1, deadline 20s), "
      + "t2 (#2, deadline 20s) and 2 more."
}

test "a loop's message names the limit that it reached" {
  limits = Limits { ..calm, max_immediate_firings: 5, max_firings: 9 }
  expect awkward.explore(ticker(0s), limits, _ => true).findings[0].describe()
    == "Even on time, timers keep firing past max_immediate_firings, and time doesn't advance: "
      + "tick (#5, deadline 0s)."

  expect awkward.explore(ticker(1s), limits, _ => true).findings[0].describe()
    == "Even on time, timers keep firing past max_firings: tick (#9, deadline 10s)."
}

test "a timeline shows every timer's fate" {
  limits = Limits { run_for: 3s, max_disturbances: 2 }
  expect awkward.run(request(970ms), limits).timeline().lines()[2..] == [
    "     970ms  fire reply (#0, deadline 970ms)",
    "     970ms  cancel timeout (#1, deadline 1s)",
    "     970ms  end: idle",
  ]

  run = awkward.replay(request(970ms), limits, [at(0, :late(50ms)), at(1, :jump_back(2s))])
  expect run.timeline().lines() == [
    "        0s  set reply (#0, deadline 970ms)",
    "        0s  set timeout (#1, deadline 1s)",
    "     970ms  ! reply (#0, deadline 970ms) is 50ms late",
    "        1s  ! the calendar jumps back 2s just before timeout (#1, deadline 1s)",
    "        1s  fire timeout (#1, deadline 1s)",
    "        1s  end: finished",
    "        1s  pending reply (#0, deadline 970ms)",
  ]
}

test "a timeline shows a suspension, a swap and a jump at one timer in order" {
  plan = [at(0, :suspension(1500ms)), at(0, :overtaken_by(1)), at(0, :jump_forward(5s))]
  limits = Limits { run_for: 10s, max_disturbances: 3 }
  expect awkward.replay(alarms([("a", 1s), ("b", 2s)]), limits, plan).timeline().lines()[2..] == [
    "        1s  ! the program is suspended for 1.5s just before a (#0, deadline 1s)",
    "      2.5s  ! b (#1, deadline 2s) wins a tie with a (#0, deadline 1s)",
    "      2.5s  fire b (#1, deadline 2s)",
    "      2.5s  ! the calendar jumps forward 5s just before a (#0, deadline 1s)",
    "      2.5s  fire a (#0, deadline 1s)",
    "      2.5s  end: idle",
  ]
}

test "a timeline shows a lag once, where it begins" {
  run = awkward.replay(ticker(4s), Limits { ..calm, max_lag: 20ms }, [at(0, :lag(10ms))])
  expect run.timeline().lines() == [
    "        0s  set tick (#0, deadline 4s)",
    "        4s  ! timers start to lag by 10ms just before tick (#0, deadline 4s)",
    "     4.01s  fire tick (#0, deadline 4s)",
    "     4.01s  set tick (#1, deadline 8.01s)",
    "     8.02s  fire tick (#1, deadline 8.01s)",
    "     8.02s  set tick (#2, deadline 12.02s)",
    "    10.01s  end: out_of_time",
    "    10.01s  pending tick (#2, deadline 12.02s)",
  ]
}

test "a summary keeps problems and kinds apart" {
  limits = Limits { ..calm, max_lateness: 50ms }
  expect awkward.explore(request(970ms), limits, got_reply).summary().lines()[1..] == [
    "- If reply (#0, deadline 970ms) is 30.001ms late, the check fails.",
    `  To replay it: [Disturbance { timer: 0, kind: :late(30.001ms) }]`,
    "- If reply (#0, deadline 970ms) is 30.001ms late, timers are left running: reply (#0, deadline 970ms).",
    `  To replay it: [Disturbance { timer: 0, kind: :late(30.001ms) }]`,
  ]

  program = scripted([[:set(1)]], unit: 1s)
  usual = awkward.run(program, calm).state
  report = awkward.explore(program, Limits { run_for: 10s }, seen => seen == usual)
  expect report.summary().lines().filter(line => line.starts_with("-")) == [
    "- If 0 (#0, deadline 1s) is 0.001ms late, the check fails.",
    "- If the program is suspended for 0.001ms just before 0 (#0, deadline 1s), the check fails.",
    "- If the calendar jumps forward 0.001ms just before 0 (#0, deadline 1s), the check fails.",
    "- If the calendar jumps back 0.001ms just before 0 (#0, deadline 1s), the check fails.",
  ]
}

test "a swap doesn't hide a lateness in a summary, though it has no size" {
  limits = Limits { ..calm, max_lateness: 1us, swaps_ties: true }
  report = awkward.explore(alarms([("a", 1s), ("b", 1s)]), limits, diary => diary[0].0 == "a")
  expect report.summary().lines().filter(line => line.starts_with("-")) == [
    "- If a (#0, deadline 1s) is 0.001ms late, the check fails.",
    "- If b (#1, deadline 1s) wins a tie with a (#0, deadline 1s), the check fails.",
  ]
}

test "a summary gives the whole of the plan that's smallest in total" {
  program = alarms([("a", 1s), ("b", 2s), ("c", 3s)])
  limits = Limits { ..calm, max_lateness: 50ms, max_disturbances: 2 }
  report = awkward.explore(program, limits, diary => {
    (a, b, c) = (diary[0].1 - 1s, diary[1].1 - 2s, diary[2].1 - 3s)
    not (a >= 9ms and b >= 1ms) and not (b >= 2ms and c >= 3ms)
  })

  expect report.summary().lines()[2..] == [
    `  To replay it: [Disturbance { timer: 1, kind: :late(2ms) }, Disturbance { timer: 2, kind: :late(3ms) }]`,
    "  And 1 more like it, at other timers.",
  ]
}

test "a plan that can't be replayed says why" {
  expect "{BadPlan.beyond_limits}" == "the limits don't allow these disturbances"
  expect "{BadPlan.never_happened(at(3, :late(1ms)))}"
    == "the disturbance of timer #3 never got its chance"
}

test "a summary keeps a lag apart from lateness, and each hides the pair" {
  limits = Limits { ..calm, max_lag: 20ms, max_lateness: 20ms, max_disturbances: 2 }
  report = awkward.explore(alarms([("a", 1s)]), limits, diary => diary[0].1 < 1005ms)
  expect report.summary().lines().filter(line => line.starts_with("-")) == [
    "- If a (#0, deadline 1s) is 5ms late, the check fails.",
    "- If timers start to lag by 5ms just before a (#0, deadline 1s), the check fails.",
  ]
}
