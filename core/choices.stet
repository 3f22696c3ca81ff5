// Which disturbances are worth trying on a run. There are too many sizes to try them all, so it
// picks those that reach another timer's deadline, and a spread of others.

import sorted { SortedMap }
import ./disturbances { Disturbance, Kind }
import ./ledger { Entry, Ledger, TimerId }
import ./limits { Limits }

// A firing only looks at the timers within its reach, so they're indexed by when they're due. That
// takes two indexes, since a late timer can be passed by one that isn't set yet, while a swap or a
// suspension only involves those that are pending. Picking the pending ones out of the first index
// would make each firing of a ticker look through all of its other ticks.
type DueTimer = (Duration, TimerId)

// Every timer that the run ever sets, sorted.
type AllTimers = List<DueTimer>

// The timers that are pending at one firing, apart from the one that fires. It isn't a SortedSet,
// since a loop over one of those isn't proved to end.
type PendingTimers = SortedMap<DueTimer, ()>

// Both ends are included.
fn due_between(pending: PendingTimers, first: Duration, last: Duration) -> List<DueTimer> {
  pending.iter().at_least((first, 0)).less_than((last + 1us, 0)).map((timer, _) => timer)
}

// Lists the disturbances that could come next in this run, after any that it already has. Those
// with the same shape are listed from the smallest to the largest. `due_times_if_late` says
// when timers are due if the given one is held back, which can set some that this run never does.
pub fn choices<Label: Owned + Copy>(
  ledger: Ledger<Label>,
  limits: Limits,
  due_times_if_late: pure fn(TimerId) -> List<Duration>,
) -> List<Disturbance> {
  // No firing is left out, however long the run.
  claim disturbs_every_firing(result, ledger, limits)

  last_disturbed = ledger.history.find_last_where(entry => entry.action is :disturbed(_)) else -1
  all: AllTimers = ledger.timers.map(timer => (timer.due, timer.id)).sorted()
  var found = List<Disturbance>(), pending = PendingTimers.new(), previous_step = 0s
  for position, entry in ledger.history {
    invariant every earlier in 0..position {
      if ledger.history[earlier].action is :fired(timer) and earlier > last_disturbed {
        has_each_limit(found, timer, limits)
      }
    }

    match entry.action {
      :set(id) => _ = pending.put((ledger.timers[id].due, id), ())
      :canceled(id) => _ = pending.remove((ledger.timers[id].due, id))
      :disturbed(_) => {}
      :fired(timer) => {
        _ = pending.remove((ledger.timers[timer].due, timer))
        if position > last_disturbed {
          firing = Firing { timer, at: entry.at, previous_step }
          followers = firing.followers(ledger.history[position..], limits)
          passing = firing.due_times_in_reach(all, followers, limits) + due_times_if_late(timer)
          found.append(firing.disturbances(pending, passing, limits))
        }

        previous_step = entry.at
      }
    }
  }

  found
}

data Firing { timer: TimerId, at: Duration, previous_step: Duration }

// The timers that are set in this firing's step, or in the step of another follower, for as long as
// it could be late. They can't pass it, since they wait for it. `history` begins with this firing.
fn Firing.followers(self, history: [Entry], limits: Limits) -> Set<TimerId> {
  reach = @at + limits.max_lateness
  var followers = Set<TimerId>(), is_following = false
  for entry in history {
    if entry.at >= reach { break }
    match entry.action {
      :fired(id) => is_following = id == @timer or followers.has(id)
      :set(id) => if is_following { followers.add(id) }
      :canceled(_) | :disturbed(_) => {}
    }
  }

  followers
}

// When the timers are due that could pass this one if it's late.
fn Firing.due_times_in_reach(
  self,
  all: AllTimers,
  followers: Set<TimerId>,
  limits: Limits,
) -> List<Duration> {
  first = all.partition_point(((due, _)) => due <= @at)
  end = all.partition_point(((due, _)) => due <= @at + limits.max_lateness)
  all[first..end].filter(((_, id)) => not followers.has(id)).map(((due, _)) => due)
}

// What to try at this firing. `passing` says when the timers that could pass it are due.
fn Firing.disturbances(
  self,
  pending: PendingTimers,
  passing: [Duration],
  limits: Limits,
) -> List<Disturbance> {
  claim has_each_limit(result, @timer, limits)

  lateness = sizes(limits.max_lateness, passing.map(due => due - @at))
  falling_due = due_between(pending, @at + 1us, @at + limits.max_suspension)
  suspensions = sizes(limits.max_suspension, falling_due.map(((due, _)) => due - @at))

  // Jumping back by this much makes the calendar read the same in two steps.
  jumps_back = sizes(limits.max_jump_back, [@at - @previous_step])

  var kinds = lateness.map(size => Kind.late(size))
  if limits.swaps_ties {
    kinds.append(due_between(pending, 0s, @at).map(((_, other)) => Kind.overtaken_by(other)))
  }

  kinds.append(suspensions.map(size => Kind.suspension(size)))
  kinds.append(sizes(limits.max_jump_forward, []).map(size => Kind.jump_forward(size)))
  kinds.append(jumps_back.map(size => Kind.jump_back(size)))
  kinds.append(sizes(limits.max_lag, []).map(size => Kind.lag(size)))
  kinds.map(kind => Disturbance { timer: @timer, kind })
}

// Returns the limit, the powers of ten below it, and the sizes that reach or just pass each edge.
fn sizes(limit: Duration, edges: [Duration]) -> List<Duration> {
  claim limit <= 0s or result.has(limit)

  if limit <= 0s { return [] }
  var all: List<Duration> = [limit], power = 1us
  while power < limit {
    all.push(power)
    power = power * 10
  }

  for edge in edges { all.extend([edge, edge + 1us]) }
  all.retain(size => 0s < size <= limit)
  all.sort()
  all.dedup()
  all
}

pub spec fn disturbs_every_firing<Label: Owned + Copy>(
  found: [Disturbance],
  ledger: Ledger<Label>,
  limits: Limits,
) -> Bool {
  every position, entry in ledger.history {
    if entry.action is :fired(timer) and is_after_disturbances(ledger, position) {
      has_each_limit(found, timer, limits)
    }
  }
}

spec fn is_after_disturbances<Label: Owned + Copy>(ledger: Ledger<Label>, position: Int) -> Bool {
  every later, entry in ledger.history { later <= position or entry.action is not :disturbed(_) }
}

spec fn has_each_limit(found: [Disturbance], timer: TimerId, limits: Limits) -> Bool {
  every kind: Kind {
    if is_at_limit(limits, kind) { found.has(Disturbance { timer, kind }) }
  }
}

// Whether this is the largest lateness, suspension, jump or lag that the limits allow.
pub spec fn is_at_limit(limits: Limits, kind: Kind) -> Bool {
  match kind {
    :late(size) => 0s < size and size == limits.max_lateness
    :overtaken_by(_) => false
    :suspension(size) => 0s < size and size == limits.max_suspension
    :jump_forward(size) => 0s < size and size == limits.max_jump_forward
    :jump_back(size) => 0s < size and size == limits.max_jump_back
    :lag(size) => 0s < size and size == limits.max_lag
  }
}
