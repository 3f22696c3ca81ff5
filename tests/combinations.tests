// What a search finds with several disturbances in a run.
import awkward { Limits }
import ./helpers { at, plans_that_fail_check }
import ./programs { alarms, got_reply, request, ticker }

test "a timeout that only wins after both a suspension and a swap is found" {
  one = Limits { ..Limits.calm(10s), max_suspension: 1m, swaps_ties: true }
  expect awkward.explore(request(200ms), one, got_reply).passed()

  two = Limits { ..one, max_disturbances: 2 }
  report = awkward.explore(request(200ms), two, got_reply)
  expect plans_that_fail_check(report) == [[at(0, :suspension(800ms)), at(0, :overtaken_by(1))]]
}

test "a timer isn't held back twice to get round the limit" {
  limits = Limits { ..Limits.calm(10s), max_lateness: 20ms, max_disturbances: 3 }
  expect awkward.explore(request(970ms), limits, got_reply).passed()
}

test "a problem that one disturbance causes isn't reported again with two" {
  limits = Limits { run_for: 10s, max_suspension: 0s, max_disturbances: 2 }
  report = awkward.explore(request(970ms), limits, got_reply)
  expect plans_that_fail_check(report) == [[at(0, :late(30ms + 1us))]]
}

const lateness_twice = Limits { ..Limits.calm(10s), max_lateness: 50ms, max_disturbances: 2 }

test "failing pairs that begin or end alike are all reported" {
  program = alarms([("a", 1s), ("b", 2s), ("c", 3s)])
  report =
    awkward.explore(program, lateness_twice, diary => diary.count(line => line.1 % 1s > 0s) < 2)
  expect plans_that_fail_check(report) == [
    [at(0, :late(1us)), at(1, :late(1us))],
    [at(0, :late(1us)), at(2, :late(1us))],
    [at(1, :late(1us)), at(2, :late(1us))],
  ]
}

test "a problem that takes five disturbances is found" {
  limits = Limits { ..Limits.calm(10s), max_lateness: 1us, max_disturbances: 5 }
  program = alarms(List.filled_by(5, n => ("{n}", 1s * n)))
  report = awkward.explore(program, limits, diary => diary.any(line => line.1 % 1s == 0s))
  expect plans_that_fail_check(report) == [List.filled_by(5, timer => at(timer, :late(1us)))]
}

test "three swaps reach every order of four tied timers" {
  order = each(0..4 * 4 * 4 * 4)
  wanted = [order % 4, order / 4 % 4, order / 16 % 4, order / 64].map(n => "{n}")
  limits = Limits { ..Limits.calm(10s), swaps_ties: true, max_disturbances: 3 }
  program = alarms(List.filled_by(4, n => ("{n}", 1s)))
  report = awkward.explore(program, limits, diary => diary.map(line => line.0) != wanted)
  expect report.has(:check_failed) == (Set.of(wanted).size == 4)
}

test "the search ends when there's nothing left to disturb" {
  limits = Limits { ..Limits.calm(10s), swaps_ties: true, max_disturbances: 1_000_000 }
  expect awkward.explore(alarms([("a", 1s), ("b", 1s)]), limits, _ => true).plans_tried == 2
}

test "a ticker isn't robbed of ticks by any two disturbances" {
  limits = Limits { run_for: 3s, max_disturbances: 2 }
  expect not awkward.explore(ticker(1s), limits, ticks => ticks == 3).has(:check_failed)
}
