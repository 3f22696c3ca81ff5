// One run of a user's program, from its start event to its ending.

import ./clock { Ending, Event, VirtualClock }
import ./disturbances { Disturbance }
import ./effects { added_time, is_delayed_by }
import ./ledger { Ledger, Timer }
import ./limits { Limits, is_within }
import ./wording

// The code under test. A stored function can't use ports, so every run of it can be repeated.
pub data Program<State: Owned + Copy, Label: Owned + Copy> {
  // The state that each run begins with.
  start: State,
  // This is called with `:start`, and then once for each timer that fires.
  step: fn(edit State, Event<Label>, edit VirtualClock<Label>),
  // Say this of a service, so that its timers only count as left running once it calls `finish`.
  runs_forever: Bool = false,
}

pub type Run<State: Owned + Copy, Label: Owned + Copy> {
  // The program's state after its last step.
  pub readonly state: State,
  pub readonly ending: Ending,
  pub readonly ledger: Ledger<Label>,
  // The disturbances that happened, in order.
  pub readonly plan: List<Disturbance>,
}
  claim @ledger.disturbances() == @plan
  claim is_delayed_by(@plan, @ledger)
  claim if @plan.is_empty() { @ledger.is_on_time() }
  claim if @ending is :idle {
    every timer in @ledger.timers { timer.status != :pending }
  }

// The timers that were still pending when the run ended.
pub fn Run.pending(self) -> List<Timer<Label>> {
  claim every timer in result {
    timer.status == :pending
      and timer.id < @ledger.timers.size
      and identical(timer, @ledger.timers[timer.id])
  }

  claim every timer in @ledger.timers {
    if timer.status is :pending {
      any listed in result { listed.id == timer.id }
    }
  }

  claim result.size + @ledger.timers.count(timer => timer.status is :fired(_) | :canceled(_))
    == @ledger.timers.size

  @ledger.timers.filter(timer => timer.status is :pending)
}

// A line for each thing that happened, with the elapsed time.
pub fn Run.timeline<State: Owned + Copy, Label: Owned + Copy + Shown>(self) -> Text {
  wording.timeline(self)
}

internal fn Run.was_cut_off(self) -> Bool { @ending is :stalled | :out_of_firings }

// If a disturbance never gets its chance, the run goes on without it and those after it.
pub fn play<State: Owned + Copy, Label: Owned + Copy>(
  program: Program<State, Label>,
  limits: Limits,
  plan: [Disturbance],
) -> Run<State, Label> {
  proved require is_within(limits, plan)
  claim is_within(limits, result.plan)
  claim result.plan.is_prefix_of(plan)
  claim terminates

  // A run doesn't go on past its time, or run out of it while a timer is still due.
  spec end = limits.run_for.micros() + added_time(result.plan)
  claim result.ledger.elapsed.micros() <= end
  claim if result.ending is :out_of_time {
    result.ledger.elapsed.micros() == end and every timer in result.ledger.timers {
      if timer.status is :pending { timer.due.micros() > end }
    }
  }

  // It's only cut off when it has reached a limit, and it never passes one.
  claim result.ledger.immediate_firings() <= limits.max_immediate_firings
  claim if result.ending is :stalled {
    result.ledger.immediate_firings() == limits.max_immediate_firings
  }

  var state = copy program.start, clock = VirtualClock<Label>.new(limits, plan)
  program.step(edit state, :start, edit clock)
  var firings_left = limits.max_firings
  loop {
    decreases firings_left

    match clock.advance(may_fire: firings_left > 0) {
      :fired(id) => {
        firings_left -= 1
        program.step(edit state, :fired(clock.ledger.timers[id].label, id), edit clock)
      }
      :ended(ending) => {
        // No step can get a second clock, but a proof about an unknown step can't tell that.
        if clock.plan != plan or clock.limits != limits { panic("a run keeps its own clock") }
        return Run { state, ending, ledger: clock.ledger, plan: plan[..clock.applied] }
      }
    }
  }
}
