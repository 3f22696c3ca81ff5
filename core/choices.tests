import ./disturbances { Kind }

expect sizes(0s, [1s]).is_empty()
expect sizes(1ms, []) == [1us, 10us, 100us, 1ms]
expect sizes(50us, [30us, -5us, 50us, 9s, 30us]) == [1us, 10us, 30us, 31us, 50us]

fn kinds_for(timer: TimerId, ledger: Ledger<Text>, limits: Limits) -> List<Kind> {
  choices(ledger, limits, _ => [])
    .filter(choice => choice.timer == timer)
    .map(choice => choice.kind)
}

// Timers 0 and 1 tie at 5us. Timer 2 is pending till 8us, and timer 3 is set later, for 9us.
fn four_timers() -> Ledger<Text> {
  var ledger = Ledger<Text>.new()
  for delay in [5us, 5us, 8us] { _ = ledger.set("early", delay) }
  ledger.wait_until(5us)
  ledger.fire(0)
  ledger.fire(1)
  _ = ledger.set("later", 4us)
  ledger
}

test "lateness is tried up to every deadline, even of a timer that isn't set yet" {
  limits = Limits { ..Limits.calm(1s), max_lateness: 7us }
  expected: List<Kind> = [:late(1us), :late(3us), :late(4us), :late(5us), :late(7us)]
  expect kinds_for(0, four_timers(), limits) == expected
}

test "a suspension is tried up to each pending deadline" {
  limits = Limits { ..Limits.calm(1s), max_suspension: 7us }
  expected = [1us, 3us, 4us, 7us].map(size => Kind.suspension(size))
  expect kinds_for(0, four_timers(), limits) == expected
}

test "only timers that are due together are swapped" {
  limits = Limits { ..Limits.calm(1s), swaps_ties: true }
  expect choices(four_timers(), limits, _ => [])
    == [Disturbance { timer: 0, kind: :overtaken_by(1) }]
}

test "the calendar is turned back to the step before" {
  limits = Limits { ..Limits.calm(1s), max_jump_back: 9us }
  expected = [1us, 5us, 6us, 9us].map(size => Kind.jump_back(size))
  expect kinds_for(0, four_timers(), limits) == expected
}

test "nothing is tried before a disturbance that the run already has" {
  var ledger = four_timers()
  ledger.note(Disturbance { timer: 2, kind: :jump_back(1s) })
  ledger.wait_until(8us)
  ledger.fire(2)
  found = choices(ledger, Limits { run_for: 1s }, _ => [])
  expect not found.is_empty() and found.all(choice => choice.timer == 2)
}
