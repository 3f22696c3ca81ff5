// What a search costs. Time varies with the machine, so these count plans and allocated bytes.
import awkward { Event, Limits, Program, VirtualClock }
import sim
import ./programs { at }

// It polls until the calendar says that 100 ms have passed.
fn wait(edit target: Moment, event: Event<Text>, edit clock: VirtualClock<Text>) {
  if event is :start { target = clock.now() + 100ms }
  if clock.now() < target { clock.set("poll", 1ms) }
}

test "a wait that runs away at each of its polls costs a few long runs for each" {
  program = Program { start: Moment.epoch(), step: wait }
  limits = Limits { ..Limits.calm(1h), max_jump_back: 1s, max_firings: 1000 }
  long_run = sim.bytes_allocated(() => _ = awkward.replay(program, limits, [at(0, :jump_back(1s))]))
  search = sim.bytes_allocated(() => {
    report = awkward.explore(program, limits, _ => true)
    expect report.findings.size == 100
    for poll, finding in report.findings {
      expect finding.plan[0].timer == poll and finding.problem == :runaway
    }

    expect report.summary().lines()[1]
      == "- If the calendar jumps back 900.001ms just before poll (#0, deadline 1ms), "
        + "timers keep firing past max_firings: poll (#1000, deadline 1.001s)."
  })

  expect search / long_run < 5 * 100
}
