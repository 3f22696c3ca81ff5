// What a plan may do to a run. These are only for claims, and share no code with the clock. They
// count in microseconds, since a Duration's arithmetic is clamped.

import ./disturbances { Disturbance, lag_of }
import ./ledger { Entry, Ledger, Timer, TimerId, firing_meets_lag, lag_met, lags_in }
import ./limits { Limits, is_within }

// How long the plan holds this timer back.
pub spec fn lateness(plan: [Disturbance], id: TimerId) -> Int {
  plan.sum(one => if one.timer == id and one.kind is :late(size) { size.micros() } else { 0 })
}

// How long the plan suspends the program, in all.
pub spec fn suspended(plan: [Disturbance]) -> Int {
  plan.sum(one => if one.kind is :suspension(size) { size.micros() } else { 0 })
}

pub spec fn total_lag(plan: [Disturbance]) -> Int { plan.sum(one => lag_of(one)) }

// How much longer than run_for the plan lets a run last.
pub spec fn added_time(plan: [Disturbance]) -> Int {
  plan.sum(one => if one.kind is :late(size) | :suspension(size) | :lag(size) {
    size.micros()
  } else {
    0
  })
}

// How far ahead the plan leaves the calendar.
pub spec fn calendar_shift(plan: [Disturbance]) -> Int {
  plan.sum(one => match one.kind {
    :jump_forward(size) => size.micros()
    :jump_back(size) => -size.micros()
    else => 0
  })
}

// A timer is late by its own lateness, and by the lag that it met if it has a delay. Beyond that,
// it's late by no more than the suspensions.
pub spec fn earliest<Label: Owned + Copy>(
  plan: [Disturbance],
  ledger: Ledger<Label>,
  timer: Timer<Label>,
) -> Int {
  lag = if timer.deadline > timer.set_at { lag_met(ledger.history, timer.id) } else { 0 }
  timer.deadline.micros() + lag + lateness(plan, timer.id)
}

pub spec fn latest<Label: Owned + Copy>(
  plan: [Disturbance],
  ledger: Ledger<Label>,
  timer: Timer<Label>,
) -> Int {
  earliest(plan, ledger, timer) + suspended(plan)
}

// Whether each timer fired between those times, and none was kept waiting beyond them. A lag can't
// make a timer due after the longest Duration, which no run reaches.
pub spec fn is_delayed_by<Label: Owned + Copy>(plan: [Disturbance], ledger: Ledger<Label>) -> Bool {
  every timer in ledger.timers {
    min(earliest(plan, ledger, timer), 1 << 60) <= timer.due.micros() <= latest(plan, ledger, timer)
      and match timer.status {
        :pending => ledger.elapsed.micros() <= latest(plan, ledger, timer)
        :fired(at) => earliest(plan, ledger, timer) <= at.micros() <= latest(plan, ledger, timer)
        :canceled(at) => at.micros() <= latest(plan, ledger, timer)
      }
  }
}

// What the user's limits promise: a timer is never later than one lateness, one suspension for
// each that the run had, and one lag if it had any.
pub spec fn is_lateness_within<Label: Owned + Copy>(limits: Limits, ledger: Ledger<Label>) -> Bool {
  suspensions = ledger.disturbances().count(one => one.kind is :suspension(_))
  lag = if ledger.disturbances().any(one => one.kind is :lag(_)) {
    limits.max_lag.micros()
  } else {
    0
  }

  most = limits.max_lateness.micros() + lag + suspensions * limits.max_suspension.micros()
  every timer in ledger.timers {
    match timer.status {
      :pending => ledger.elapsed.micros() - timer.deadline.micros() <= most
      :fired(at) | :canceled(at) => at.micros() - timer.deadline.micros() <= most
    }
  }
}

// A lag is never skipped or doubled. A timer with a delay that fires after it began has all of it,
// once, and any other timer has none. This reads the history, and doesn't rely on `lag_met`.
pub spec fn lags_once<Label: Owned + Copy>(ledger: Ledger<Label>) -> Bool {
  every begun, start in ledger.history {
    every position, firing in ledger.history {
      if start.action is :disturbed(one)
          and one.kind is :lag(size)
          and firing.action is :fired(id) {
        timer = ledger.timers[id]
        lag = if begun < position and timer.deadline > timer.set_at { size.micros() } else { 0 }
        own = lateness(ledger.disturbances(), id)
        0
          <= own
          <= firing.at.micros() - timer.deadline.micros() - lag
          <= own + suspended(ledger.disturbances())
      }
    }
  }
}

// The calendar is never further from elapsed time than one limit for each jump that way.
pub spec fn is_calendar_within<Label: Owned + Copy>(
  limits: Limits,
  ledger: Ledger<Label>,
  now: Moment,
) -> Bool {
  ahead = now.micros() - limits.starts_at.micros() - ledger.elapsed.micros()
  forward = ledger.disturbances().count(one => one.kind is :jump_forward(_))
  back = ledger.disturbances().count(one => one.kind is :jump_back(_))
  -back * limits.max_jump_back.micros() <= ahead <= forward * limits.max_jump_forward.micros()
}

pub proof fn delays_are_limited<Label: Owned + Copy>(limits: Limits, ledger: Ledger<Label>) {
  require is_within(limits, ledger.disturbances()), is_delayed_by(ledger.disturbances(), ledger)
  claim is_lateness_within(limits, ledger)

  totals_are_limited(limits, ledger.disturbances())
  prove every timer in ledger.timers {
    lateness(ledger.disturbances(), timer.id) <= limits.max_lateness.micros()
  } by {
    lateness_is_limited(limits, ledger.disturbances(), timer.id)
  }

  lag_is_limited(limits, ledger.disturbances())
  prove every timer in ledger.timers {
    lag_met(ledger.history, timer.id) <= total_lag(ledger.disturbances())
  } by {
    meets_no_more_than_all(ledger.history, timer.id)
  }
}

pub proof fn lag_is_exact<Label: Owned + Copy>(limits: Limits, ledger: Ledger<Label>) {
  require is_within(limits, ledger.disturbances()), is_delayed_by(ledger.disturbances(), ledger)
  claim lags_once(ledger)

  has_one_lag_at_most(limits, ledger.disturbances())
  history_has_each_lag(ledger.history)

  prove every begun, start in ledger.history {
    every position, firing in ledger.history {
      if start.action is :disturbed(one)
          and one.kind is :lag(size)
          and firing.action is :fired(id) {
        lag_met(ledger.history, id) == if begun < position { size.micros() } else { 0 }
      }
    }
  } by {
    firing_meets_lag(ledger, begun, position)
  }
}

proof fn has_one_lag_at_most(limits: Limits, plan: [Disturbance]) {
  require is_within(limits, plan)
  claim plan.count(one => one.kind is :lag(_)) <= 1
}

proof fn history_has_each_lag(history: [Entry]) {
  spec plan = history.flat_map(entry => if entry.action is :disturbed(one) { [one] } else { [] })
  claim lags_in(history) == plan.count(one => one.kind is :lag(_))
}

proof fn meets_no_more_than_all(history: [Entry], id: TimerId) {
  spec plan = history.flat_map(entry => if entry.action is :disturbed(one) { [one] } else { [] })
  claim if every one in plan { lag_of(one) >= 0 } { lag_met(history, id) <= total_lag(plan) }
}

pub proof fn lag_is_limited(limits: Limits, plan: [Disturbance]) {
  require is_within(limits, plan)
  claim if not plan.any(one => one.kind is :lag(_)) { total_lag(plan) == 0 }
  claim 0 <= total_lag(plan) <= limits.max_lag.micros()
}

proof fn lateness_is_limited(limits: Limits, plan: [Disturbance], id: TimerId) {
  require is_within(limits, plan)
  claim 0 <= lateness(plan, id) <= limits.max_lateness.micros()
}

pub proof fn totals_are_limited(limits: Limits, plan: [Disturbance]) {
  require is_within(limits, plan)

  spec suspensions = plan.count(one => one.kind is :suspension(_))
  spec forward = plan.count(one => one.kind is :jump_forward(_))
  spec back = plan.count(one => one.kind is :jump_back(_))
  claim 0 <= suspended(plan) <= suspensions * limits.max_suspension.micros()
  claim 0
    <= added_time(plan)
    <= plan.size * (limits.max_lateness.micros() + limits.max_suspension.micros()) + total_lag(plan)
  claim -back * limits.max_jump_back.micros()
    <= calendar_shift(plan)
    <= forward * limits.max_jump_forward.micros()
}

// The limits keep a run within the range of a Moment.
pub proof fn nothing_is_clamped(limits: Limits, plan: [Disturbance]) {
  require is_within(limits, plan)
  claim limits.starts_at.micros().abs()
      + limits.run_for.micros()
      + added_time(plan)
      + calendar_shift(plan).abs()
    < 1 << 59

  totals_are_limited(limits, plan)
  lag_is_limited(limits, plan)
}
