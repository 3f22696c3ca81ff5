// The record of a run: how much time has elapsed, and what became of each timer. A timer can only
// fire through a Ledger, so its claims hold whatever the scheduler or the user's program does.

import ./disturbances { Disturbance, lag_of }
import ./limits { Span }

// Timers are numbered from 0, in the order in which they were set.
pub type TimerId = Size

// Every Duration in this module is a time since the start of the run, unless it's called a delay.
pub type Status = pending | fired(Duration) | canceled(Duration)

pub data Timer<Label: Owned + Copy> {
  id: TimerId,
  label: Label,
  set_at: Duration,
  deadline: Duration,
  // When it's ready to fire. That's its deadline, unless it's late or it lags.
  due: Duration,
  status: Status,
}

pub type Action = set(TimerId) | fired(TimerId) | canceled(TimerId) | disturbed(Disturbance)
pub data Entry { at: Duration, action: Action }

pub type Ledger<Label: Owned + Copy> {
  pub readonly elapsed: Duration,
  pub readonly timers: List<Timer<Label>>,
  pub readonly history: List<Entry>,
}
  claim @elapsed >= 0s
  claim every id, timer in @timers { timer.id == id and timer.deadline <= timer.due }

  // No timer fires before its deadline.
  claim every timer in @timers {
    if timer.status is :fired(at) { timer.deadline <= at }
  }

  // The history agrees with the timers, so it can't show one as both canceled and fired.
  claim every entry in @history { is_true_of(entry, @timers) }

  // It leaves nothing out, and has nothing twice.
  claim every timer in @timers {
    times_in(@history, :set(timer.id)) == 1
      and times_in(@history, :fired(timer.id)) == (if timer.status is :fired(_) { 1 } else { 0 })
      and times_in(@history, :canceled(timer.id))
        == (if timer.status is :canceled(_) { 1 } else { 0 })
  }

  // It only grows at its end, so it's in the order in which things happened.
  claim every method { (old @history).is_prefix_of(@history) }

  // Elapsed time never goes backward.
  claim every entry in @history { entry.at <= @elapsed }
  claim every i in 1..@history.size { @history[i - 1].at <= @history[i].at }
  claim every method { @elapsed >= old @elapsed }

  // No timer is forgotten, and one that has fired or been canceled stays that way.
  claim every method { only_settles(old @timers, @timers) }

  // Only a disturbance changes the lag that a timer has met.
  claim every method except [note] {
    every id: TimerId { lag_met(@history, id) == lag_met(old @history, id) }
  }

internal fn Ledger.new() -> Ledger<Label> {
  claim result.elapsed == 0s and result.timers.is_empty() and result.history.is_empty()

  Ledger { elapsed: 0s, timers: [], history: [] }
}

// Adds a pending timer. A negative delay means that it's due at once, as it does on a real clock.
// If it has a delay, it's due `lag` after its deadline.
internal fn Ledger.set(edit self, take label: Label, delay: Duration, lag: Span = 0s) -> TimerId {
  claim result == old @timers.size and @timers.size == result + 1
  claim @timers[result].status == :pending and identical(@timers[result].label, old label)
  claim @timers[result].deadline == @elapsed + max(delay, 0s)
  claim @timers[result].due == @timers[result].deadline + if delay > 0s { lag } else { 0s }
  claim identical(@timers[..result], old @timers) and @elapsed == old @elapsed

  id = @timers.size
  deadline = @elapsed + max(delay, 0s)
  due = if delay > 0s { deadline + lag } else { deadline }
  @timers.push(Timer { id, label, set_at: @elapsed, deadline, due, status: :pending })
  @history.push(Entry { at: @elapsed, action: :set(id) })
  id
}

// Returns false, and changes nothing, if the timer has already fired or been canceled.
internal fn Ledger.cancel(edit self, id: TimerId) -> Bool {
  require id < @timers.size
  claim result == (old self).is_pending(id)
  claim if result { @timers[id].status == :canceled(@elapsed) } else { identical(self, old self) }
  claim changes_only(id, old @timers, @timers) and @elapsed == old @elapsed

  if not @is_pending(id) { return false }
  @timers[id].status = :canceled(@elapsed)
  @history.push(Entry { at: @elapsed, action: :canceled(id) })
  true
}

internal fn Ledger.fire(edit self, id: TimerId) {
  proved require @is_pending(id) and @timers[id].due <= @elapsed
  claim @timers[id].status == :fired(@elapsed)
  claim changes_only(id, old @timers, @timers) and @elapsed == old @elapsed

  @timers[id].status = :fired(@elapsed)
  @history.push(Entry { at: @elapsed, action: :fired(id) })
}

// Makes a timer that's ready to fire wait for a further delay.
internal fn Ledger.hold_back(edit self, id: TimerId, delay: Duration) {
  proved require @is_pending(id) and @timers[id].due <= @elapsed and delay >= 0s
  claim @is_pending(id) and @timers[id].due == @elapsed + delay
  claim changes_only(id, old @timers, @timers) and @elapsed == old @elapsed

  @timers[id].due = @elapsed + delay
}

// Makes each pending timer that was set with a delay due this much later than it was.
internal fn Ledger.lag_pending(edit self, lag: Span) {
  claim @timers.size == old @timers.size and @elapsed == old @elapsed and @history == old @history
  claim every id, timer in old @timers {
    lags = timer.status == :pending and timer.deadline > timer.set_at
    identical(@timers[id], Timer { ..timer, due: if lags { timer.due + lag } else { timer.due } })
  }

  for edit timer in @timers {
    if timer.status is :pending and timer.deadline > timer.set_at { timer.due += lag }
  }
}

internal fn Ledger.note(edit self, disturbance: Disturbance) {
  claim @history == old @history + [Entry { at: @elapsed, action: :disturbed(disturbance) }]
  claim @disturbances() == (old self).disturbances() + [disturbance]
  claim identical(@timers, old @timers) and @elapsed == old @elapsed
  claim every id: TimerId {
    added = if id >= @timers.size or @is_pending(id) { lag_of(disturbance) } else { 0 }
    lag_met(@history, id) == lag_met(old @history, id) + added
  }

  @history.push(Entry { at: @elapsed, action: :disturbed(disturbance) })
}

// Lets time pass, unless that time has already come.
internal fn Ledger.wait_until(edit self, time: Duration) {
  claim @elapsed == max(old @elapsed, time) and identical(@timers, old @timers)

  @elapsed = max(@elapsed, time)
}

pub fn Ledger.is_pending(self, id: TimerId) -> Bool {
  claim result == (id < @timers.size and @timers[id].status == :pending)

  id < @timers.size and @timers[id].status is :pending
}

// Whether every timer that fired did so exactly at its deadline, and no pending one is overdue.
pub spec fn Ledger.is_on_time(self) -> Bool {
  every timer in @timers {
    timer.due == timer.deadline and match timer.status {
      :pending => @elapsed <= timer.deadline
      :fired(at) => at == timer.deadline
      :canceled(_) => true
    }
  }
}

// The disturbances that the history shows, in order.
pub spec fn Ledger.disturbances(self) -> [Disturbance] {
  @history.flat_map(entry => if entry.action is :disturbed(one) { [one] } else { [] })
}

// How many timers have been both set and fired at the current instant.
pub spec fn Ledger.immediate_firings(self) -> Int {
  @timers.count(timer => timer.set_at == @elapsed and timer.status == :fired(@elapsed))
}

pub spec fn Ledger.firings(self) -> Int { @history.count(entry => entry.action is :fired(_)) }

// The lag that began before this timer fired or was canceled, in microseconds.
pub spec fn lag_met(history: [Entry], id: TimerId) -> Int {
  last = history.last() else return 0
  earlier = history[..history.size - 1]
  lag_met(earlier, id)
    + if is_unsettled(earlier, id) and last.action is :disturbed(one) { lag_of(one) } else { 0 }
}

pub spec fn lags_in(history: [Entry]) -> Int {
  history.count(entry => entry.action is :disturbed(one) and one.kind is :lag(_))
}

// If a run has one lag, a timer that fired has met it just if it fired afterward.
pub proof fn firing_meets_lag<Label: Owned + Copy>(
  ledger: Ledger<Label>,
  begun: Size,
  position: Size,
) {
  require begun < ledger.history.size, position < ledger.history.size, lags_in(ledger.history) <= 1
  claim if ledger.history[begun].action is :disturbed(one)
      and one.kind is :lag(size)
      and ledger.history[position].action is :fired(id) {
    lag_met(ledger.history, id) == if begun < position { size.micros() } else { 0 }
  }

  if ledger.history[position].action is :fired(id) {
    meets_only_lag(ledger.history, begun, id)
    prove ledger.history == ledger.history[..begun] + ledger.history[begun..]

    // The firing is in the part after the lag began, or else in the part before.
    prove if begun < position { times_in(ledger.history[begun..], :fired(id)) > 0 }
    prove if position < begun { times_in(ledger.history[..begun], :fired(id)) > 0 }
  }
}

proof fn meets_only_lag(history: [Entry], begun: Size, id: TimerId) {
  require begun < history.size, lags_in(history) <= 1
  claim if history[begun].action is :disturbed(one) and one.kind is :lag(size) {
    lag_met(history, id) == if is_unsettled(history[..begun], id) { size.micros() } else { 0 }
  }

  meets_no_lag(history[..begun], id)
  if begun < history.size - 1 { meets_only_lag(history[..history.size - 1], begun, id) }
}

proof fn meets_no_lag(history: [Entry], id: TimerId) {
  claim if lags_in(history) == 0 { lag_met(history, id) == 0 }
}

spec fn is_unsettled(history: [Entry], id: TimerId) -> Bool {
  times_in(history, :fired(id)) == 0 and times_in(history, :canceled(id)) == 0
}

spec fn times_in(history: [Entry], action: Action) -> Int {
  history.count(entry => entry.action == action)
}

spec fn is_true_of<Label: Owned + Copy>(entry: Entry, timers: [Timer<Label>]) -> Bool {
  match entry.action {
    :set(id) => id < timers.size and timers[id].set_at == entry.at
    :fired(id) => id < timers.size and timers[id].status == :fired(entry.at)
    :canceled(id) => id < timers.size and timers[id].status == :canceled(entry.at)
    :disturbed(_) => true
  }
}

// Whether every earlier timer is still there, and only a pending one has changed, in its
// status or in when it's due.
spec fn only_settles<Label: Owned + Copy>(before: [Timer<Label>], after: [Timer<Label>]) -> Bool {
  before.size <= after.size and every id, timer in before {
    identical(after[id], Timer { ..timer, due: after[id].due, status: after[id].status })
      and (timer.status == :pending or identical(after[id], timer))
  }
}

spec fn changes_only<Label: Owned + Copy>(
  id: TimerId,
  before: [Timer<Label>],
  after: [Timer<Label>],
) -> Bool {
  before.size == after.size
    and every other, timer in before { other == id or identical(after[other], timer) }
}
