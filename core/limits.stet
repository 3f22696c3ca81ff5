// How long a run lasts.

pub type Span = Duration where it >= 0s

pub data Limits {
  // A run ends when no timer is due within this much elapsed time.
  run_for: Span,
  // What the calendar clock reads at the start. The default is 2000-01-01T00:00:00Z.
  starts_at: Moment = Moment.from_seconds(946_684_800),
  // A run is stalled when more timers than this are both set and fired at one instant.
  max_immediate_firings: Size = 10_000,
  // A run is cut off after this many firings, since its record has to fit in memory.
  max_firings: Size = 1_000_000,
}
