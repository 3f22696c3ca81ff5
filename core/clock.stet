// The virtual clock. A step function uses it to read the time and to set or cancel timers, and
// between steps it decides which timer fires next.

import ./ledger { Ledger, TimerId }
import ./limits { Limits }

pub type Event<Label: Owned + Copy> = start | fired(Label, TimerId)

pub type Ending =
  | idle            // No timer was pending.
  | finished        // The program said that it was done.
  | out_of_time     // No timer was due within run_for.
  | stalled         // Timers kept firing, and time didn't advance.
  | out_of_firings  // Time advanced, but max_firings timers had fired.

// A timer's place in the queue. It stays there if the timer is canceled, and is skipped later.
data Slot { due: Duration, id: TimerId }

// Ties fire in the order in which they were set.
fn is_sooner(a: Slot, b: Slot) -> Bool { a.due < b.due or (a.due == b.due and a.id < b.id) }

// It's unique so that a step function can't keep a copy, and turn time back by restoring it.
pub unique type VirtualClock<Label: Owned + Copy> {
  internal readonly ledger: Ledger<Label>,
  limits: Limits,
  queue: Heap<Slot> = Heap(),
  is_finished: Bool = false,
  firings: Size = 0,
  // How many timers have been both set and fired at the current instant.
  immediate_firings: Size = 0,
}

// The time since the start of the run. It never goes backward, and stands still during a step.
pub fn VirtualClock.elapsed(self) -> Duration { @ledger.elapsed }

// What the calendar clock reads.
pub fn VirtualClock.now(self) -> Moment { @limits.starts_at + @ledger.elapsed }

// Sets a timer that fires once, when the delay has elapsed. A negative delay counts as zero.
pub fn VirtualClock.set(edit self, take label: Label, after: Duration) -> ignorable TimerId {
  id = @ledger.set(label, after)
  @queue.push(Slot { due: @ledger.timers[id].deadline, id }, is_sooner)
  id
}

// Returns false if the timer has already fired or been canceled. The id has to be from this run.
pub fn VirtualClock.cancel(edit self, id: TimerId) -> ignorable Bool {
  require id < @ledger.timers.size

  @ledger.cancel(id)
}

// Says that the program is done. The run ends after this step, whatever is still pending.
pub fn VirtualClock.finish(edit self) { @is_finished = true }

internal fn VirtualClock.new(limits: Limits) -> VirtualClock<Label> {
  VirtualClock { ledger: Ledger.new(), limits }
}

internal type Turn = fired(TimerId) | ended(Ending)

// Lets time pass until the next timer is due and fires it, or says why the run is over.
internal fn VirtualClock.advance(edit self) -> Turn {
  if @is_finished { return :ended(:finished) }
  slot = @soonest() else return :ended(:idle)
  if slot.due > @limits.run_for {
    @wait_until(@limits.run_for)
    return :ended(:out_of_time)
  }

  @wait_until(slot.due)
  @fire(slot.id)
}

// Returns the slot of the pending timer that's due first, and leaves it at the front of the queue.
fn VirtualClock.soonest(edit self) -> Slot? {
  loop {
    slot = try @queue.peek()
    if @ledger.is_pending(slot.id) { return slot }
    @queue.pop(is_sooner)
  }
}

fn VirtualClock.wait_until(edit self, time: Duration) {
  if time > @ledger.elapsed { @immediate_firings = 0 }
  @ledger.wait_until(time)
}

fn VirtualClock.fire(edit self, id: TimerId) -> Turn {
  // Timers that were set earlier aren't counted, since a crowd of those isn't a loop.
  if @ledger.timers[id].set_at == @ledger.elapsed {
    if @immediate_firings >= @limits.max_immediate_firings { return :ended(:stalled) }
    @immediate_firings += 1
  }

  if @firings >= @limits.max_firings { return :ended(:out_of_firings) }
  @firings += 1
  @ledger.fire(id)
  :fired(id)
}
