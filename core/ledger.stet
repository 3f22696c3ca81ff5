// The record of a run: how much time has elapsed, and what became of each timer. A timer can only
// fire through a Ledger, so its claims hold whatever the scheduler or the user's program does.

part ledger_terms

import ./disturbances { Disturbance }
import ./lag_proof { lag_met, lag_of }
import ./limits { Span }

// Timers are numbered from 0, in the order in which they were set.
pub type TimerId = Size

// Every Duration in this module is a time since the start of the run, unless it's called a delay.
pub type Status = pending | fired(Duration) | canceled(Duration)

pub data Timer<Label: Owned + Copy> {
  id: TimerId,
  label: Label,
  set_at: Duration,
  deadline: Duration,
  // When it's ready to fire. That's its deadline, unless it's late or it lags.
  due: Duration,
  status: Status,
}

pub type Action = set(TimerId) | fired(TimerId) | canceled(TimerId) | disturbed(Disturbance)
pub data Entry { at: Duration, action: Action }

pub type Ledger<Label: Owned + Copy> {
  pub readonly elapsed: Duration,
  pub readonly timers: List<Timer<Label>>,
  pub readonly history: List<Entry>,
}
  claim @elapsed >= 0s
  claim every id, timer in @timers { timer.id == id and timer.deadline <= timer.due }

  // No timer fires before its deadline.
  claim every timer in @timers {
    if timer.status is :fired(at) { timer.deadline <= at }
  }

  // The history agrees with the timers, so it can't show one as both canceled and fired.
  claim every entry in @history { is_true_of(entry, @timers) }

  // It leaves nothing out, and has nothing twice.
  claim every timer in @timers {
    times_in(@history, :set(timer.id)) == 1
      and times_in(@history, :fired(timer.id)) == (if timer.status is :fired(_) { 1 } else { 0 })
      and times_in(@history, :canceled(timer.id))
        == (if timer.status is :canceled(_) { 1 } else { 0 })
  }

  // It only grows at its end, so it's in the order in which things happened.
  claim every method { (old @history).is_prefix_of(@history) }

  // Elapsed time never goes backward.
  claim every entry in @history { entry.at <= @elapsed }
  claim every i in 1..@history.size { @history[i - 1].at <= @history[i].at }
  claim every method { @elapsed >= old @elapsed }

  // No timer is forgotten, and one that has fired or been canceled stays that way.
  claim every method { only_settles(old @timers, @timers) }

  // Only a disturbance changes the lag that a timer has met.
  claim every method except [note] {
    every id: TimerId { lag_met(@history, id) == lag_met(old @history, id) }
  }

internal fn Ledger.new() -> Ledger<Label> {
  claim result.elapsed == 0s and result.timers.is_empty() and result.history.is_empty()

  Ledger { elapsed: 0s, timers: [], history: [] }
}

// Adds a pending timer. A negative delay means that it's due at once, as it does on a real clock.
// If it has a delay, it's due `lag` after its deadline.
internal fn Ledger.set(edit self, take label: Label, delay: Duration, lag: Span = 0s) -> TimerId {
  claim result == old @timers.size and @timers.size == result + 1
  claim @timers[result].status == :pending and identical(@timers[result].label, old label)
  claim @timers[result].deadline == @elapsed + max(delay, 0s)
  claim @timers[result].due == @timers[result].deadline + if delay > 0s { lag } else { 0s }
  claim identical(@timers[..result], old @timers) and @elapsed == old @elapsed

  id = @timers.size
  deadline = @elapsed + max(delay, 0s)
  due = if delay > 0s { deadline + lag } else { deadline }
  @timers.push(Timer { id, label, set_at: @elapsed, deadline, due, status: :pending })
  @history.push(Entry { at: @elapsed, action: :set(id) })
  id
}

// Returns false, and changes nothing, if the timer has already fired or been canceled.
internal fn Ledger.cancel(edit self, id: TimerId) -> Bool {
  require id < @timers.size
  claim result == (old self).is_pending(id)
  claim if result { @timers[id].status == :canceled(@elapsed) } else { identical(self, old self) }
  claim changes_only(id, old @timers, @timers) and @elapsed == old @elapsed

  if not @is_pending(id) { return false }
  @timers[id].status = :canceled(@elapsed)
  @history.push(Entry { at: @elapsed, action: :canceled(id) })
  true
}

internal fn Ledger.fire(edit self, id: TimerId) {
  proved require @is_pending(id) and @timers[id].due <= @elapsed
  claim @timers[id].status == :fired(@elapsed)
  claim changes_only(id, old @timers, @timers) and @elapsed == old @elapsed

  @timers[id].status = :fired(@elapsed)
  @history.push(Entry { at: @elapsed, action: :fired(id) })
}

// Makes a timer that's ready to fire wait for a further delay.
internal fn Ledger.hold_back(edit self, id: TimerId, delay: Duration) {
  proved require @is_pending(id) and @timers[id].due <= @elapsed and delay >= 0s
  claim @is_pending(id) and @timers[id].due == @elapsed + delay
  claim changes_only(id, old @timers, @timers) and @elapsed == old @elapsed

  @timers[id].due = @elapsed + delay
}

// Makes each pending timer that was set with a delay due this much later than it was.
internal fn Ledger.lag_pending(edit self, lag: Span) {
  claim @timers.size == old @timers.size and @elapsed == old @elapsed and @history == old @history
  claim every id, timer in old @timers {
    lags = timer.status == :pending and timer.deadline > timer.set_at
    identical(@timers[id], Timer { ..timer, due: if lags { timer.due + lag } else { timer.due } })
  }

  for edit timer in @timers {
    if timer.status is :pending and timer.deadline > timer.set_at { timer.due += lag }
  }
}

internal fn Ledger.note(edit self, disturbance: Disturbance) {
  claim @history == old @history + [Entry { at: @elapsed, action: :disturbed(disturbance) }]
  claim @disturbances() == (old self).disturbances() + [disturbance]
  claim identical(@timers, old @timers) and @elapsed == old @elapsed
  claim every id: TimerId {
    added = if id >= @timers.size or @is_pending(id) { lag_of(disturbance) } else { 0 }
    lag_met(@history, id) == lag_met(old @history, id) + added
  }

  @history.push(Entry { at: @elapsed, action: :disturbed(disturbance) })
}

// Lets time pass, unless that time has already come.
internal fn Ledger.wait_until(edit self, time: Duration) {
  claim @elapsed == max(old @elapsed, time) and identical(@timers, old @timers)

  @elapsed = max(@elapsed, time)
}

pub fn Ledger.is_pending(self, id: TimerId) -> Bool {
  claim result == (id < @timers.size and @timers[id].status == :pending)

  id < @timers.size and @timers[id].status is :pending
}
