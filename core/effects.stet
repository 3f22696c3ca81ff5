// What a plan may do to a run. These are only for claims, and share no code with the clock. They
// count in microseconds, since a Duration's arithmetic is clamped.

import ./disturbances { Disturbance }
import ./lag_proof { lag_is_limited, lag_met, no_timer_meets_more_than_the_total, total_lag }
import ./ledger { Ledger, Timer, TimerId }
import ./limits { Limits, is_within }

// A Duration is clamped at the first of these, and a Moment at the second, either side of 1970.
const longest_duration = 1 << 60
const furthest_moment = 1 << 59

// How long the plan holds this timer back.
pub spec fn lateness(plan: [Disturbance], id: TimerId) -> Int {
  plan.sum(one => if one.timer == id and one.kind is :late(size) { size.micros() } else { 0 })
}

// How long the plan suspends the program, in all.
pub spec fn suspended(plan: [Disturbance]) -> Int {
  plan.sum(one => if one.kind is :suspension(size) { size.micros() } else { 0 })
}

// How much longer than run_for the plan lets a run last.
pub spec fn added_time(plan: [Disturbance]) -> Int {
  plan.sum(one => if one.kind is :late(size) | :suspension(size) | :lag(size) {
    size.micros()
  } else {
    0
  })
}

// How far ahead the plan leaves the calendar.
pub spec fn calendar_shift(plan: [Disturbance]) -> Int {
  plan.sum(one => match one.kind {
    :jump_forward(size) => size.micros()
    :jump_back(size) => -size.micros()
    else => 0
  })
}

// A timer is late by its own lateness, and by the lag that it met if it has a delay. Beyond that,
// it's late by no more than the suspensions.
pub spec fn earliest<Label: Owned + Copy>(
  plan: [Disturbance],
  ledger: Ledger<Label>,
  timer: Timer<Label>,
) -> Int {
  lag = if timer.deadline > timer.set_at { lag_met(ledger.history, timer.id) } else { 0 }
  timer.deadline.micros() + lag + lateness(plan, timer.id)
}

pub spec fn latest<Label: Owned + Copy>(
  plan: [Disturbance],
  ledger: Ledger<Label>,
  timer: Timer<Label>,
) -> Int {
  earliest(plan, ledger, timer) + suspended(plan)
}

// Whether each timer fired between those times, and none was kept waiting beyond them. A lag can't
// make a timer due after the longest Duration, which no run reaches.
pub spec fn is_delayed_by<Label: Owned + Copy>(plan: [Disturbance], ledger: Ledger<Label>) -> Bool {
  every timer in ledger.timers {
    min(earliest(plan, ledger, timer), longest_duration)
        <= timer.due.micros()
        <= latest(plan, ledger, timer)
      and match timer.status {
        :pending => ledger.elapsed.micros() <= latest(plan, ledger, timer)
        :fired(at) => earliest(plan, ledger, timer) <= at.micros() <= latest(plan, ledger, timer)
        :canceled(at) => at.micros() <= latest(plan, ledger, timer)
      }
  }
}

// What the user's limits promise: a timer is never later than one lateness, one suspension for
// each that the run had, and one lag if it had any.
pub spec fn is_lateness_within<Label: Owned + Copy>(limits: Limits, ledger: Ledger<Label>) -> Bool {
  suspensions = ledger.disturbances().count(one => one.kind is :suspension(_))
  lag = if ledger.disturbances().any(one => one.kind is :lag(_)) {
    limits.max_lag.micros()
  } else {
    0
  }

  most = limits.max_lateness.micros() + lag + suspensions * limits.max_suspension.micros()
  every timer in ledger.timers {
    match timer.status {
      :pending => ledger.elapsed.micros() - timer.deadline.micros() <= most
      :fired(at) | :canceled(at) => at.micros() - timer.deadline.micros() <= most
    }
  }
}

// The calendar is never further from elapsed time than one limit for each jump that way.
pub spec fn is_calendar_within<Label: Owned + Copy>(
  limits: Limits,
  ledger: Ledger<Label>,
  now: Moment,
) -> Bool {
  ahead = now.micros() - limits.starts_at.micros() - ledger.elapsed.micros()
  forward = ledger.disturbances().count(one => one.kind is :jump_forward(_))
  back = ledger.disturbances().count(one => one.kind is :jump_back(_))
  -back * limits.max_jump_back.micros() <= ahead <= forward * limits.max_jump_forward.micros()
}

pub proof fn delays_are_limited<Label: Owned + Copy>(limits: Limits, ledger: Ledger<Label>) {
  require is_within(limits, ledger.disturbances()), is_delayed_by(ledger.disturbances(), ledger)
  claim is_lateness_within(limits, ledger)

  totals_are_limited(limits, ledger.disturbances())
  prove every timer in ledger.timers {
    lateness(ledger.disturbances(), timer.id) <= limits.max_lateness.micros()
  } by {
    lateness_is_limited(limits, ledger.disturbances(), timer.id)
  }

  lag_is_limited(limits, ledger.disturbances())
  prove every timer in ledger.timers {
    lag_met(ledger.history, timer.id) <= total_lag(ledger.disturbances())
  } by {
    no_timer_meets_more_than_the_total(ledger.history, timer.id)
  }
}

proof fn lateness_is_limited(limits: Limits, plan: [Disturbance], id: TimerId) {
  require is_within(limits, plan)
  claim 0 <= lateness(plan, id) <= limits.max_lateness.micros()
}

pub proof fn totals_are_limited(limits: Limits, plan: [Disturbance]) {
  require is_within(limits, plan)

  spec suspensions = plan.count(one => one.kind is :suspension(_))
  spec forward = plan.count(one => one.kind is :jump_forward(_))
  spec back = plan.count(one => one.kind is :jump_back(_))
  claim 0 <= suspended(plan) <= suspensions * limits.max_suspension.micros()
  claim 0
    <= added_time(plan)
    <= plan.size * (limits.max_lateness.micros() + limits.max_suspension.micros()) + total_lag(plan)
  claim -back * limits.max_jump_back.micros()
    <= calendar_shift(plan)
    <= forward * limits.max_jump_forward.micros()
}

// The limits keep a run within the range of a Moment.
pub proof fn nothing_is_clamped(limits: Limits, plan: [Disturbance]) {
  require is_within(limits, plan)
  claim limits.starts_at.micros().abs()
      + limits.run_for.micros()
      + added_time(plan)
      + calendar_shift(plan).abs()
    < furthest_moment

  totals_are_limited(limits, plan)
  lag_is_limited(limits, plan)
}
