// The virtual clock. A step function uses it to read the time and to set or cancel timers, and
// between steps it decides which timer fires next.

import ./disturbances { Disturbance }
import ./effects {
  added_time, calendar_shift, is_calendar_within, is_delayed_by, lateness, latest,
  nothing_is_clamped, totals_are_limited,
}
import ./lag_proof { lag_is_limited, lag_met, total_lag }
import ./ledger { Entry, Ledger, Timer, TimerId }
import ./limits { Limits, Span, is_within }

pub type Event<Label: Owned + Copy> = start | fired(Label, TimerId)

pub type Ending =
  | idle            // No timer was pending.
  | finished        // The program said that it was done.
  | out_of_time     // No timer was due within run_for.
  | stalled         // Timers kept firing, and time didn't advance.
  | out_of_firings  // A timer was about to fire, but max_firings timers had fired.
  | out_of_timers   // A timer was about to fire, but more than max_timers had been set.

// A timer's place in the queue. It stays there when the timer fires, is canceled or is held back,
// and is dropped once it reaches the front.
data Slot { due: Duration, id: TimerId }

// Ties fire in the order in which they were set.
fn is_sooner(a: Slot, b: Slot) -> Bool { a.due < b.due or (a.due == b.due and a.id < b.id) }

fn queue_of<Label: Owned + Copy>(timers: [Timer<Label>]) -> Heap<Slot> {
  claim is_heap(result.items(), is_sooner)
  claim every timer in timers {
    if timer.status is :pending { result.items().has(Slot { due: timer.due, id: timer.id }) }
  }

  var queue = Heap<Slot>()
  for timer in timers {
    if timer.status is :pending { queue.push(Slot { due: timer.due, id: timer.id }, is_sooner) }
  }

  queue
}

// A step mustn't be able to copy it, since restoring the copy would undo what the step had set or
// canceled. Being unique isn't enough: test code may copy a unique value, unless it must finish.
pub unique type VirtualClock<Label: Owned + Copy> {
  internal readonly ledger: Ledger<Label>,
  internal readonly limits: Limits,
  // The disturbances for this run, in the order in which they happen.
  internal readonly plan: List<Disturbance>,
  // How many of those have happened.
  internal readonly applied: Size = 0,
  // How many timers have fired.
  internal readonly firings: Size = 0,
  queue: Heap<Slot> = Heap(),
  // The elapsed time at which the run ends.
  horizon: Duration,
  // The sum of the calendar's jumps.
  calendar_shift: Duration = 0s,
  // The size of the run's lag, once it has begun.
  lag: Span = 0s,
  is_finished: Bool = false,
  // How many timers have been both set and fired at the current instant.
  immediate_firings: Size = 0,
} must finish
  claim is_within(@limits, @plan) and @applied <= @plan.size
  claim @ledger.disturbances() == @plan[..@applied]

  // The queue can't lose a timer.
  claim is_heap(@queue.items(), is_sooner)
  claim every timer in @ledger.timers {
    if timer.status is :pending { @queue.items().has(Slot { due: timer.due, id: timer.id }) }
  }

  claim if @applied == 0 { @ledger.is_on_time() }

  // The disturbances so far have had just the effects that they describe.
  claim every one in @plan[..@applied] { one.timer < @ledger.timers.size }
  claim is_delayed_by(@plan[..@applied], @ledger)
  claim @calendar_shift.micros() == calendar_shift(@plan[..@applied])
  claim @lag.micros() == total_lag(@plan[..@applied])
  claim every id: TimerId {
    if id >= @ledger.timers.size { lag_met(@ledger.history, id) == @lag.micros() }
  }
  claim @horizon.micros() == @limits.run_for.micros() + added_time(@plan[..@applied])
  claim @ledger.elapsed <= @horizon

  claim @firings == @ledger.firings()
  claim @immediate_firings == @ledger.immediate_firings() <= @limits.max_immediate_firings

  // Nothing that a step can call fires a timer, moves either clock or changes the run's limits.
  claim every pub method except [advance] {
    @firings == old @firings
      and @elapsed() == old @elapsed()
      and @calendar_shift == old @calendar_shift
      and @plan == old @plan
      and @applied == old @applied
      and @limits == old @limits
  }

// The time since the start of the run. It never goes backward, and stands still during a step.
pub fn VirtualClock.elapsed(self) -> Duration { @ledger.elapsed }

// What the calendar clock reads. It can jump either way between steps, and timers ignore it.
pub fn VirtualClock.now(self) -> Moment {
  claim result.micros()
    == @limits.starts_at.micros() + @elapsed().micros() + calendar_shift(@ledger.disturbances())

  claim is_calendar_within(@limits, @ledger, result)

  proof nothing_is_clamped(@limits, @plan[..@applied])
  proof totals_are_limited(@limits, @plan[..@applied])
  @limits.starts_at + @ledger.elapsed + @calendar_shift
}

// Sets a timer that fires once, when the delay has elapsed. A negative delay counts as zero.
pub fn VirtualClock.set(edit self, take label: Label, after: Duration) -> ignorable TimerId {
  claim result == old @ledger.timers.size and @ledger.is_pending(result)
  claim identical(@ledger.timers[result].label, old label)
  claim @ledger.timers[result].deadline == old @elapsed() + max(after, 0s)
  claim (@ledger.timers[result].deadline > @ledger.timers[result].set_at) == (after > 0s)

  proof totals_are_limited(@limits, @plan[..@applied])
  prove lateness(@plan[..@applied], @ledger.timers.size) == 0
  prove lag_met(@ledger.history, @ledger.timers.size) == @lag.micros()
  id = @ledger.set(label, after, @lag)
  prove @ledger.timers[id].set_at == @ledger.elapsed
  proof nothing_is_clamped(@limits, @plan[..@applied])
  @queue.push(Slot { due: @ledger.timers[id].due, id }, is_sooner)
  id
}

// Returns false if the timer has already fired or been canceled. The id has to be from this run.
pub fn VirtualClock.cancel(edit self, id: TimerId) -> ignorable Bool {
  require id < @ledger.timers.size
  claim result == (old self).ledger.is_pending(id)
  claim if result { @ledger.timers[id].status == :canceled(@elapsed()) }

  @ledger.cancel(id)
}

// Says that the program is done. The run ends after this step, whatever is still pending.
pub fn VirtualClock.finish(edit self) { @is_finished = true }

// This lets the claims in proved.stet read what a step can't.
pub spec fn ledger_of<Label: Owned + Copy>(clock: VirtualClock<Label>) -> Ledger<Label> {
  clock.ledger
}

internal fn VirtualClock.new(limits: Limits, plan: [Disturbance]) -> VirtualClock<Label> {
  proved require is_within(limits, plan)

  VirtualClock { ledger: Ledger.new(), limits, plan, horizon: limits.run_for }
}

// Uses up the clock at the end of its run.
internal fn VirtualClock.into_ledger(take self) -> Ledger<Label> {
  VirtualClock { ledger, .. } = take self
  ledger
}

internal type Turn = fired(TimerId) | ended(Ending)

// Lets time pass until the next timer is due and fires it, or says why the run is over.
internal fn VirtualClock.advance(edit self) -> Turn {
  claim terminates
  claim if old @firings >= @limits.max_firings { result is :ended(_) }
  claim if result is :ended(:out_of_firings) { @firings >= @limits.max_firings }
  claim if result is :ended(:out_of_timers) {
    @firings < @limits.max_firings and @ledger.timers.size > @limits.max_timers
  }

  claim if result is :fired(_) | :ended(:stalled) { @ledger.timers.size <= @limits.max_timers }
  claim if result is :fired(id) {
    (old self).ledger.is_pending(id) and @ledger.timers[id].status == :fired(@elapsed())
  }

  claim if result is :ended(:idle) {
    every timer in @ledger.timers { timer.status != :pending }
  }

  claim if result is :ended(:out_of_time) {
    @elapsed().micros() == @limits.run_for.micros() + added_time(@ledger.disturbances())
      and every timer in @ledger.timers {
        if timer.status is :pending { timer.due > @elapsed() }
      }
  }

  claim if result is :ended(:stalled) {
    @ledger.immediate_firings() == @limits.max_immediate_firings
  }

  claim @firings == old @firings + if result is :fired(_) { 1 } else { 0 }
  claim if result is :fired(id) {
    @ledger.history.last() == Entry { at: @elapsed(), action: :fired(id) }
  }

  if @is_finished { return :ended(:finished) }
  loop {
    decreases @plan.size - @applied

    slot = @soonest() else return :ended(:idle)
    if slot.due > @horizon {
      @wait_until(@horizon)
      return :ended(:out_of_time)
    }

    @wait_until(slot.due)
    if @firings >= @limits.max_firings { return :ended(:out_of_firings) }
    if @ledger.timers.size > @limits.max_timers { return :ended(:out_of_timers) }
    disturbance = @disturbance_for(slot.id) else return @fire(slot.id)
    @disturb(disturbance)
    if disturbance.kind is :overtaken_by(other) { return @fire(other) }
  }
}

// Applies the plan's next disturbance. A swap is only noted, since `advance` does the firing.
fn VirtualClock.disturb(edit self, disturbance: Disturbance) {
  proved require @plan.get(@applied) == disturbance and @is_ready(disturbance.timer)
  claim @applied == old @applied + 1 and @plan == old @plan and @firings == old @firings
  claim every id: TimerId { @ledger.is_pending(id) == (old self).ledger.is_pending(id) }
  claim if disturbance.kind is :overtaken_by(other) {
    @is_ready(other) == (old self).is_ready(other)
  }

  proof nothing_is_clamped(@limits, @plan[..@applied + 1])
  prove @plan[..@applied + 1] == @plan[..@applied] + [disturbance]
  prove if disturbance.kind is :lag(_) { @lag == 0s } by {
    lag_is_limited(@limits, @plan[..@applied])
  }

  id = disturbance.timer
  @applied += 1
  @ledger.note(disturbance)
  match disturbance.kind {
    :overtaken_by(_) => {}
    :late(delay) => {
      @ledger.hold_back(id, delay)
      @queue.push(Slot { due: @ledger.timers[id].due, id }, is_sooner)
      @horizon += delay
    }
    :suspension(length) => {
      @horizon += length
      @wait_until(@ledger.elapsed + length)
    }
    :jump_forward(distance) => @calendar_shift += distance
    :jump_back(distance) => @calendar_shift -= distance
    :lag(size) => {
      @lag = size
      @ledger.lag_pending(size)
      @queue = queue_of(@ledger.timers)
      @horizon += size
    }
  }
}

// Returns the plan's next disturbance, if it can happen now that this timer is about to fire.
fn VirtualClock.disturbance_for(self, id: TimerId) -> Disturbance? {
  next = try @plan.get(@applied)
  if next.timer != id { return none }
  if next.kind is :overtaken_by(other) and (other == id or not @is_ready(other)) { return none }
  next
}

fn VirtualClock.is_ready(self, id: TimerId) -> Bool {
  @ledger.is_pending(id) and @ledger.timers[id].due <= @ledger.elapsed
}

// Returns the slot of the pending timer that's due first, and leaves it at the front of the queue.
fn VirtualClock.soonest(edit self) -> Slot? {
  claim identical(self, VirtualClock { ..old self, queue: @queue })
  claim if result is some(slot) {
    @ledger.is_pending(slot.id) and @ledger.timers[slot.id].due == slot.due
  }

  claim every timer in @ledger.timers {
    if timer.status is :pending { result is some(slot) and slot.due <= timer.due }
  }

  loop {
    slot = try @queue.peek()
    if @ledger.is_pending(slot.id) and @ledger.timers[slot.id].due == slot.due { return slot }
    @queue.pop(is_sooner)
  }
}

fn VirtualClock.wait_until(edit self, time: Duration) {
  proved require time <= @horizon
  proved require every timer in @ledger.timers {
    if timer.status is :pending { time.micros() <= latest(@plan[..@applied], @ledger, timer) }
  }

  if time > @ledger.elapsed { @immediate_firings = 0 }
  @ledger.wait_until(time)
}

fn VirtualClock.fire(edit self, id: TimerId) -> Turn {
  proved require @is_ready(id)
  claim match result {
    :fired(fired) => fired == id
      and @firings == old @firings + 1
      and @ledger.history.last() == Entry { at: @elapsed(), action: :fired(id) }
    :ended(ending) => ending == :stalled
      and @firings == old @firings
      and @immediate_firings == @limits.max_immediate_firings
  }

  proof nothing_is_clamped(@limits, @plan[..@applied])

  // Timers that were set earlier aren't counted, since a crowd of those isn't a loop.
  if @ledger.timers[id].set_at == @ledger.elapsed {
    if @immediate_firings >= @limits.max_immediate_firings { return :ended(:stalled) }
    @immediate_firings += 1
  }

  @firings += 1
  @ledger.fire(id)
  :fired(id)
}
