// The proof that a lag is never skipped or doubled: its terms, and then its lemmas. None of this is
// built. Sizes are in microseconds, as they are in effects.stet.
//
// The Ledger's claims keep track of `lag_met`, and the clock's tie that to when each timer fires.
// `lag_is_exact` turns those into `lags_once`, which is what `replay` promises.

import ./disturbances { Disturbance }
import ./effects { is_delayed_by, lateness, suspended }
import ./ledger { Entry, Ledger, TimerId, disturbances_in, times_in }
import ./limits { Limits, is_within }

// A lag is never skipped or doubled. A timer with a delay that fires after it began has all of it,
// once, and any other timer has none. This reads the history, and doesn't rely on `lag_met`.
pub spec fn lags_once<Label: Owned + Copy>(ledger: Ledger<Label>) -> Bool {
  every begun, start in ledger.history {
    every position, firing in ledger.history {
      if start.action is :disturbed(one)
          and one.kind is :lag(size)
          and firing.action is :fired(id) {
        timer = ledger.timers[id]
        lag = if begun < position and timer.deadline > timer.set_at { size.micros() } else { 0 }
        own = lateness(ledger.disturbances(), id)
        0
          <= own
          <= firing.at.micros() - timer.deadline.micros() - lag
          <= own + suspended(ledger.disturbances())
      }
    }
  }
}

// The size of a lag. Any other kind counts as 0.
pub spec fn lag_of(one: Disturbance) -> Int {
  if one.kind is :lag(size) { size.micros() } else { 0 }
}

pub spec fn total_lag(plan: [Disturbance]) -> Int { plan.sum(one => lag_of(one)) }

// The lag that began before this timer fired or was canceled.
pub spec fn lag_met(history: [Entry], id: TimerId) -> Int {
  last = history.last() else return 0
  earlier = history[..history.size - 1]
  lag_met(earlier, id)
    + if is_unsettled(earlier, id) and last.action is :disturbed(one) { lag_of(one) } else { 0 }
}

spec fn is_unsettled(history: [Entry], id: TimerId) -> Bool {
  times_in(history, :fired(id)) == 0 and times_in(history, :canceled(id)) == 0
}

spec fn lags_in(history: [Entry]) -> Int {
  history.count(entry => entry.action is :disturbed(one) and one.kind is :lag(_))
}

pub proof fn lag_is_limited(limits: Limits, plan: [Disturbance]) {
  require is_within(limits, plan)
  claim if not plan.any(one => one.kind is :lag(_)) { total_lag(plan) == 0 }
  claim 0 <= total_lag(plan) <= limits.max_lag.micros()
}

pub proof fn no_timer_meets_more_than_the_total(history: [Entry], id: TimerId) {
  spec plan = disturbances_in(history)
  claim if every one in plan { lag_of(one) >= 0 } { lag_met(history, id) <= total_lag(plan) }
}

pub proof fn lag_is_exact<Label: Owned + Copy>(limits: Limits, ledger: Ledger<Label>) {
  require is_within(limits, ledger.disturbances()), is_delayed_by(ledger.disturbances(), ledger)
  claim lags_once(ledger)

  a_plan_has_one_lag_at_most(limits, ledger.disturbances())
  history_has_each_lag(ledger.history)

  prove every begun, start in ledger.history {
    every position, firing in ledger.history {
      if start.action is :disturbed(one)
          and one.kind is :lag(size)
          and firing.action is :fired(id) {
        lag_met(ledger.history, id) == if begun < position { size.micros() } else { 0 }
      }
    }
  } by {
    only_later_firings_meet_the_lag(ledger, begun, position)
  }
}

proof fn a_plan_has_one_lag_at_most(limits: Limits, plan: [Disturbance]) {
  require is_within(limits, plan)
  claim plan.count(one => one.kind is :lag(_)) <= 1
}

proof fn history_has_each_lag(history: [Entry]) {
  spec plan = disturbances_in(history)
  claim lags_in(history) == plan.count(one => one.kind is :lag(_))
}

// If a run has one lag, a timer that fired has met it just if it fired afterward.
proof fn only_later_firings_meet_the_lag<Label: Owned + Copy>(
  ledger: Ledger<Label>,
  begun: Size,
  position: Size,
) {
  require begun < ledger.history.size, position < ledger.history.size, lags_in(ledger.history) <= 1
  claim if ledger.history[begun].action is :disturbed(one)
      and one.kind is :lag(size)
      and ledger.history[position].action is :fired(id) {
    lag_met(ledger.history, id) == if begun < position { size.micros() } else { 0 }
  }

  if ledger.history[position].action is :fired(id) {
    unsettled_timers_meet_the_lag(ledger.history, begun, id)
    prove ledger.history == ledger.history[..begun] + ledger.history[begun..]

    // The firing is in the part after the lag began.
    prove if begun < position { times_in(ledger.history[begun..], :fired(id)) > 0 }

    // Or else it's in the part before.
    prove if position < begun { times_in(ledger.history[..begun], :fired(id)) > 0 }
  }
}

proof fn unsettled_timers_meet_the_lag(history: [Entry], begun: Size, id: TimerId) {
  require begun < history.size, lags_in(history) <= 1
  claim if history[begun].action is :disturbed(one) and one.kind is :lag(size) {
    lag_met(history, id) == if is_unsettled(history[..begun], id) { size.micros() } else { 0 }
  }

  no_lag_is_met_before_one_begins(history[..begun], id)
  if begun < history.size - 1 {
    unsettled_timers_meet_the_lag(history[..history.size - 1], begun, id)
  }
}

proof fn no_lag_is_met_before_one_begins(history: [Entry], id: TimerId) {
  claim if lags_in(history) == 0 { lag_met(history, id) == 0 }
}
