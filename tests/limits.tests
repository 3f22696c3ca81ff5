// The limits' defaults, which limits can be made, and which plans they allow.
import awkward { Disturbance, Kind, Limits }
import sim
import tasks
import ./helpers { at }
import ./programs { replay_alarms, ticker }

const year = 24h * 365

test "the default limits are those that README.md gives" {
  expect Limits { run_for: 1s } == Limits {
    run_for: 1s,
    max_lateness: 50ms,
    swaps_ties: true,
    max_suspension: 1m,
    max_jump_forward: 1h,
    max_jump_back: 1h,
    max_lag: 0s,
    max_disturbances: 1,
    max_immediate_firings: 10_000,
    max_firings: 1_000_000,
    max_timers: 3_000_000,
    round_to: 0s,
  }

  expect Limits.calm(1s).max_timers == 3_000_000
  expect "{Limits { run_for: 1m }.starts_at}" == "2000-01-01T00:00:00.000Z"
}

expect Limits { run_for: 10s }.round_to == 0s and Limits.calm(10s).round_to == 0s

test "a negative unit is refused" {
  sim.allow_panics(1)
  round_to = each(-1us, -1s)
  expect tasks.isolated(() => Limits { run_for: 10s, round_to }) fails tasks.StopReport { .. }
}

test "a run can last for millennia, but not past the calendar's end" {
  run = awkward.run(ticker(year * 1000), Limits { run_for: year * 17_000 })
  expect run.state == 17 and run.ledger.elapsed == year * 17_000

  sim.allow_panics(1)
  expect tasks.isolated(() => Limits.calm(year * 18_000)) fails tasks.StopReport { .. }
}

test "every disturbance counts toward the calendar's end" {
  once = Limits { ..Limits.calm(1s), max_jump_back: year * 10_000 }
  sim.allow_panics(1)
  expect tasks.isolated(() => Limits { ..once, max_disturbances: 2 }) fails tasks.StopReport { .. }
}

test "a lag counts toward the calendar's end once, if a run may have it" {
  limits = Limits { ..Limits.calm(1s), max_lag: year * 10_000, max_disturbances: 5 }
  expect awkward.replay(ticker(1s), limits, [at(0, :lag(limits.max_lag))]).state == 1
  expect Limits { ..limits, max_lag: year * 18_000, max_disturbances: 0 }.allows([])

  sim.allow_panics(1)
  expect tasks.isolated(() => Limits { ..limits, max_lag: year * 18_000 }) fails tasks.StopReport {
    ..,
  }
}

test "a disturbance can be as large as its limit, and no larger" {
  (largest, too_large): (Kind, Kind) = each(
    (:late(2s), :late(2s + 1us)),
    (:suspension(1m), :suspension(1m + 1us)),
    (:jump_forward(1h), :jump_forward(1h + 1us)),
    (:jump_back(1h), :jump_back(1h + 1us)),
  )

  expect replay_alarms([at(0, largest)]).size == 4
  expect replay_alarms([at(0, too_large)]) fails :beyond_limits
}

test "a timer can't be made early, or be held back twice" {
  expect replay_alarms([at(0, :late(-1ms))]) fails :beyond_limits
  expect replay_alarms([at(0, :late(2s)), at(0, :late(1s))]) fails :beyond_limits
}

test "a plan can't have too many disturbances" {
  expect replay_alarms(List.filled_by(4, timer => at(timer, :late(1ms)))) fails :beyond_limits
}

test "calm limits allow nothing" (disturbance: Disturbance) {
  expect not Limits.calm(1m).allows([disturbance])
}
