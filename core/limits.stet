// How long a run lasts, and how far it may be disturbed.

import ./disturbances { Disturbance, Kind }

pub type Span = Duration where it >= 0s

// A Moment is clamped a little beyond this distance from 1970, and would then be wrong.
internal const calendar_range = 24h * 365 * 18_000

// Each limit on a disturbance is the most that one of them may be, and 0s turns that kind off.
pub data Limits {
  // A run ends when no timer is due within this much elapsed time. Each lateness, suspension and
  // lag is added to it once, so that the program has as long as usual to recover.
  run_for: Span,
  max_lateness: Span = 50ms,
  swaps_ties: Bool = true,
  max_suspension: Span = 1m,
  max_jump_forward: Span = 1h,
  max_jump_back: Span = 1h,
  // A run has one lag at most.
  max_lag: Span = 0s,
  // How many disturbances one run may have.
  max_disturbances: Size = 1,
  // What the calendar clock reads at the start. The default is 2000-01-01T00:00:00Z.
  starts_at: Moment = Moment.from_seconds(946_684_800),
  // A run is stalled when more timers than this are both set and fired at one instant.
  max_immediate_firings: Size = 10_000,
  // A run's record has to fit in memory. So it's cut off after this many firings, or when a timer
  // is about to fire and more than max_timers have been set, counting those that were canceled.
  max_firings: Size = 1_000_000,
  max_timers: Size = 3_000_000,
  // A finding's sizes are rounded up to whole multiples of this, if it still replays with them.
  round_to: Span = 0s,
}
  where (starts_at - Moment.epoch()).abs()
        + run_for
        + (max_lateness + max_suspension + max_jump_forward + max_jump_back) * max_disturbances
        + max_lag * min(max_disturbances, 1)
      <= calendar_range, "a run has to stay within 18,000 years of 1970"

// Limits that allow no disturbance, for turning on just the kinds that you want.
pub fn Limits.calm(run_for: Span) -> Limits {
  Limits {
    run_for,
    max_lateness: 0s,
    swaps_ties: false,
    max_suspension: 0s,
    max_jump_forward: 0s,
    max_jump_back: 0s,
  }
}

// Whether one run may have all of these disturbances.
pub fn Limits.allows(self, plan: [Disturbance]) -> Bool {
  claim result == is_within(self, plan)

  if plan.size > @max_disturbances { return false }
  for i, disturbance in plan {
    if not @allows_kind(disturbance.kind) or repeats(disturbance, plan[..i]) { return false }
  }

  true
}

fn Limits.allows_kind(self, kind: Kind) -> Bool {
  match kind {
    :late(size) => 0s < size <= @max_lateness
    :overtaken_by(_) => @swaps_ties
    :suspension(size) => 0s < size <= @max_suspension
    :jump_forward(size) => 0s < size <= @max_jump_forward
    :jump_back(size) => 0s < size <= @max_jump_back
    :lag(size) => 0s < size <= @max_lag
  }
}

fn repeats(disturbance: Disturbance, plan: [Disturbance]) -> Bool {
  if disturbance.kind is :lag(_) { return plan.any(earlier => earlier.kind is :lag(_)) }
  plan.any(earlier => earlier.shape() == disturbance.shape())
}

// What it means to stay within the user's limits. This shares no code with what it judges.
pub spec fn is_within(limits: Limits, plan: [Disturbance]) -> Bool {
  plan.size <= limits.max_disturbances
    and (every disturbance in plan { is_small_enough(limits, disturbance.kind) })
    and every i in 0..plan.size {
      every j in 0..i { not is_repeat(plan[j], plan[i]) }
    }
}

pub spec fn is_small_enough(limits: Limits, kind: Kind) -> Bool {
  match kind {
    :late(size) => 0s < size and size <= limits.max_lateness
    :overtaken_by(_) => limits.swaps_ties
    :suspension(size) => 0s < size and size <= limits.max_suspension
    :jump_forward(size) => 0s < size and size <= limits.max_jump_forward
    :jump_back(size) => 0s < size and size <= limits.max_jump_back
    :lag(size) => 0s < size and size <= limits.max_lag
  }
}

// A repeat would get round a limit, as when one timer is held back twice. Two lags would add
// up whichever timers they began at.
pub spec fn is_repeat(a: Disturbance, b: Disturbance) -> Bool {
  (a.timer == b.timer or a.kind is :lag(_)) and match a.kind {
    :late(_) => b.kind is :late(_)
    :overtaken_by(_) => b.kind == a.kind
    :suspension(_) => b.kind is :suspension(_)
    :jump_forward(_) => b.kind is :jump_forward(_)
    :jump_back(_) => b.kind is :jump_back(_)
    :lag(_) => b.kind is :lag(_)
  }
}
