// Which disturbances are worth trying on a run. There are too many sizes to try them all, so it
// picks those at which the order of events changes, and a spread of others.

import ./disturbances { Disturbance, Kind }
import ./ledger { Ledger, TimerId }
import ./limits { Limits }

// Lists the disturbances that could come next in this run, after any that it already has. Those
// with the same shape are listed from the smallest to the largest.
pub fn choices<Label: Owned + Copy>(ledger: Ledger<Label>, limits: Limits) -> List<Disturbance> {
  // No firing is left out, however long the run.
  claim disturbs_every_firing(result, ledger, limits)

  last_disturbed = ledger.history.find_last_where(entry => entry.action is :disturbed(_)) else -1
  due_times = ledger.timers.map(timer => timer.due).sorted()
  var found = List<Disturbance>(), pending = Map<TimerId, Duration>(), previous_step = 0s
  for position, entry in ledger.history {
    invariant every earlier in 0..position {
      if ledger.history[earlier].action is :fired(timer) and earlier > last_disturbed {
        has_each_limit(found, timer, limits)
      }
    }

    match entry.action {
      :set(id) => pending[id] = ledger.timers[id].due
      :canceled(id) => _ = pending.swap_remove(id)
      :disturbed(_) => {}
      :fired(timer) => {
        _ = pending.swap_remove(timer)
        if position > last_disturbed {
          firing = Firing { timer, at: entry.at, previous_step }
          found.append(firing.choices(pending, due_times, limits))
        }

        previous_step = entry.at
      }
    }
  }

  found
}

data Firing { timer: TimerId, at: Duration, previous_step: Duration }

// `others` says when each other pending timer is due, and `due_times` is for the whole run.
fn Firing.choices(
  self,
  others: Map<TimerId, Duration>,
  due_times: [Duration],
  limits: Limits,
) -> List<Disturbance> {
  claim has_each_limit(result, @timer, limits)

  // A late timer can be passed by one that isn't set yet, but nothing is set in a suspension.
  first = due_times.partition_point(due => due <= @at)
  end = due_times.partition_point(due => due <= @at + limits.max_lateness)
  lateness = sizes(limits.max_lateness, due_times[first..end].map(due => due - @at))
  suspensions = sizes(limits.max_suspension, others.map((_, due) => due - @at))

  // Jumping back by this much makes the calendar read the same in two steps.
  jumps_back = sizes(limits.max_jump_back, [@at - @previous_step])

  var found = lateness.map(size => Disturbance { timer: @timer, kind: :late(size) })
  if limits.swaps_ties {
    for other, due in others {
      if due <= @at {
        found.push(Disturbance { timer: @timer, kind: :overtaken_by(other) })
      }
    }
  }

  for size in suspensions {
    found.push(Disturbance { timer: @timer, kind: :suspension(size) })
  }

  for size in sizes(limits.max_jump_forward, []) {
    found.push(Disturbance { timer: @timer, kind: :jump_forward(size) })
  }

  for size in jumps_back {
    found.push(Disturbance { timer: @timer, kind: :jump_back(size) })
  }

  found
}

// Returns the limit, the powers of ten below it, and the sizes that reach or just pass each edge.
fn sizes(limit: Duration, edges: [Duration]) -> List<Duration> {
  claim limit <= 0s or result.has(limit)

  var all: List<Duration> = [limit], power = 1us
  while power < limit {
    all.push(power)
    power = power * 10
  }

  for edge in edges { all.extend([edge, edge + 1us]) }
  all.retain(size => 0s < size <= limit)
  all.sort()
  all.dedup()
  all
}

pub spec fn disturbs_every_firing<Label: Owned + Copy>(
  found: [Disturbance],
  ledger: Ledger<Label>,
  limits: Limits,
) -> Bool {
  every position, entry in ledger.history {
    if entry.action is :fired(timer) and is_after_disturbances(ledger, position) {
      has_each_limit(found, timer, limits)
    }
  }
}

spec fn is_after_disturbances<Label: Owned + Copy>(ledger: Ledger<Label>, position: Int) -> Bool {
  every later, entry in ledger.history { later <= position or entry.action is not :disturbed(_) }
}

spec fn has_each_limit(found: [Disturbance], timer: TimerId, limits: Limits) -> Bool {
  every kind: Kind {
    if is_at_limit(limits, kind) { found.has(Disturbance { timer, kind }) }
  }
}

// Whether this is the largest lateness, suspension or jump that the limits allow.
pub spec fn is_at_limit(limits: Limits, kind: Kind) -> Bool {
  match kind {
    :late(size) => 0s < size and size == limits.max_lateness
    :overtaken_by(_) => false
    :suspension(size) => 0s < size and size == limits.max_suspension
    :jump_forward(size) => 0s < size and size == limits.max_jump_forward
    :jump_back(size) => 0s < size and size == limits.max_jump_back
  }
}
