// The terms that claims use of a Ledger. None of this is built.

part of ledger

// Whether every timer that fired did so exactly at its deadline, and no pending one is overdue.
pub spec fn Ledger.is_on_time(self) -> Bool {
  every timer in @timers {
    timer.due == timer.deadline and match timer.status {
      :pending => @elapsed <= timer.deadline
      :fired(at) => at == timer.deadline
      :canceled(_) => true
    }
  }
}

pub spec fn Ledger.disturbances(self) -> [Disturbance] { disturbances_in(@history) }

// The disturbances that the history shows, in order.
pub spec fn disturbances_in(history: [Entry]) -> [Disturbance] {
  history.flat_map(entry => if entry.action is :disturbed(one) { [one] } else { [] })
}

// How many timers have been both set and fired at the current instant.
pub spec fn Ledger.immediate_firings(self) -> Int {
  @timers.count(timer => timer.set_at == @elapsed and timer.status == :fired(@elapsed))
}

pub spec fn Ledger.firings(self) -> Int { @history.count(entry => entry.action is :fired(_)) }

pub spec fn times_in(history: [Entry], action: Action) -> Int {
  history.count(entry => entry.action == action)
}

spec fn is_true_of<Label: Owned + Copy>(entry: Entry, timers: [Timer<Label>]) -> Bool {
  match entry.action {
    :set(id) => id < timers.size and timers[id].set_at == entry.at
    :fired(id) => id < timers.size and timers[id].status == :fired(entry.at)
    :canceled(id) => id < timers.size and timers[id].status == :canceled(entry.at)
    :disturbed(_) => true
  }
}

// Whether every earlier timer is still there, and only a pending one has changed, in its
// status or in when it's due.
spec fn only_settles<Label: Owned + Copy>(before: [Timer<Label>], after: [Timer<Label>]) -> Bool {
  before.size <= after.size and every id, timer in before {
    identical(after[id], Timer { ..timer, due: after[id].due, status: after[id].status })
      and (timer.status == :pending or identical(after[id], timer))
  }
}

spec fn changes_only<Label: Owned + Copy>(
  id: TimerId,
  before: [Timer<Label>],
  after: [Timer<Label>],
) -> Bool {
  before.size == after.size
    and every other, timer in before { other == id or identical(after[other], timer) }
}
