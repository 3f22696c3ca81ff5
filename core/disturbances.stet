// The ways in which a real clock differs from a perfect one.

import ./ledger { TimerId }
import ./limits { calendar_range }

// Something that happens just as a timer is about to fire.
pub data Disturbance { timer: TimerId, kind: Kind }

pub type Kind =
  // The timer is held back for this long, while the others fire as usual.
  | late(Duration)
  // This other timer, which is also due, fires first.
  | overtaken_by(TimerId)
  // Nothing fires for this long, though elapsed time and the calendar go on.
  | suspension(Duration)
  // The calendar clock moves, and elapsed time doesn't.
  | jump_forward(Duration)
  | jump_back(Duration)
  // For the rest of the run, every timer that was set with a delay is due this much later.
  | lag(Duration)

// A Kind without its size or its other timer.
internal type BareKind = late | overtaken_by | suspension | jump_forward | jump_back | lag

internal table bare(kind: Kind) -> BareKind {
  :late(_)         => :late
  :overtaken_by(_) => :overtaken_by
  :suspension(_)   => :suspension
  :jump_forward(_) => :jump_forward
  :jump_back(_)    => :jump_back
  :lag(_)          => :lag
}

// A swap has no size.
pub fn Disturbance.size(self) -> Duration? {
  match @kind {
    :late(size) | :suspension(size) | :jump_forward(size) | :jump_back(size) | :lag(size) => size
    :overtaken_by(_) => none
  }
}

// Returns the same disturbance at another size. A swap doesn't change.
internal fn Disturbance.resized(self, size: Duration) -> Disturbance {
  kind: Kind = match @kind {
    :late(_) => :late(size)
    :overtaken_by(other) => :overtaken_by(other)
    :suspension(_) => :suspension(size)
    :jump_forward(_) => :jump_forward(size)
    :jump_back(_) => :jump_back(size)
    :lag(_) => :lag(size)
  }

  Disturbance { timer: @timer, kind }
}

// Rounds its size up to a whole multiple of the unit. A unit of 0s leaves it as it is.
internal fn Disturbance.rounded_up(self, unit: Duration) -> Disturbance {
  claim if unit == 0s { result == self }

  // No limit allows a size beyond the calendar's range, where a multiple might not fit.
  claim if unit > 0s and (@size() else 0s) <= calendar_range { is_rounded_up(self, result, unit) }

  if unit > 0s and @size() is some(size) { @resized(size.round_up(unit)) } else { self }
}

// Two disturbances have the same shape if they differ only in size.
internal fn Disturbance.shape(self) -> Disturbance { @resized(0s) }

// Whether `round` is the same disturbance, at the least multiple of the unit that isn't smaller.
spec fn is_rounded_up(one: Disturbance, round: Disturbance, unit: Duration) -> Bool {
  round.timer == one.timer and match one.kind {
    :late(size) => round.kind is :late(to) and is_next_multiple(size, to, unit)
    :overtaken_by(_) => round.kind == one.kind
    :suspension(size) => round.kind is :suspension(to) and is_next_multiple(size, to, unit)
    :jump_forward(size) => round.kind is :jump_forward(to) and is_next_multiple(size, to, unit)
    :jump_back(size) => round.kind is :jump_back(to) and is_next_multiple(size, to, unit)
    :lag(size) => round.kind is :lag(to) and is_next_multiple(size, to, unit)
  }
}

spec fn is_next_multiple(size: Duration, to: Duration, unit: Duration) -> Bool {
  unit > 0s
    and to.micros() % unit.micros() == 0
    and size.micros() <= to.micros() < size.micros() + unit.micros()
}
