// One run of a user's program, from its start event to its ending.

import ./clock { Ending, Event, VirtualClock }
import ./disturbances { Disturbance }
import ./effects { added_time, is_delayed_by }
import ./excuses { Expectation, unexcused }
import ./ledger { Entry, Ledger, Timer }
import ./limits { Limits, is_within }
import ./reports { Problem }
import ./wording

// The code under test. A stored function can't use ports, so every run of it can be repeated.
pub data Program<State: Owned + Copy, Label: Owned + Copy> {
  // The state that each run begins with.
  start: State,
  // This is called with `:start`, and then once for each timer that fires.
  step: fn(edit State, Event<Label>, edit VirtualClock<Label>),
  // Say this of a service, which may have timers pending when its time runs out. Unless it lists
  // them with `expecting`, its leaks go unseen.
  runs_forever: Bool = false,
  // `expecting` sets this.
  expectation: Expectation<State, Label>? = none,
}

// Returns the program with a list of the timers that it expects to have pending, which is worked
// out from each run's final state. Each entry excuses one timer with an equal label, starting with
// the first that was set. It only counts when a program that runs for ever runs out of time.
pub fn Program.expecting<State: Owned + Copy, Label: Owned + Copy + Equal>(
  self,
  take labels_for: fn(State) -> List<Label>,
) -> Program<State, Label> {
  Program { ..self, expectation: Expectation.new(labels_for) }
}

// The timers that this run of the program shouldn't have left pending.
pub fn Program.left_running(self, run: Run<State, Label>) -> List<Timer<Label>> {
  // With no list, it's all of the pending timers or none.
  claim if @expectation is none {
    if run.ending is :finished or (run.ending is :out_of_time and not @runs_forever) {
      identical(result, run.ledger.timers.filter(timer => timer.status is :pending))
    } else {
      result.is_empty()
    }
  }

  match @allowance(run) {
    :no_timers => run.pending()
    :listed(_) => unexcused(run.pending(), @excused(run))
    :any_timers => []
  }
}

// The pending timers of this run that the program's list excuses.
pub fn Program.excused(self, run: Run<State, Label>) -> List<Timer<Label>> {
  claim result.is_empty()
    or (@runs_forever and @expectation is not none and run.ending is :out_of_time)

  :listed(expectation) = @allowance(run) else return []
  expectation.excused(run.state, run.pending())
}

// Which timers a run may have pending at its end.
type Allowance<State: Owned + Copy, Label: Owned + Copy> =
  | no_timers
  | listed(read Expectation<State, Label>)
  | any_timers

fn Program.allowance(self, run: Run<State, Label>) -> Allowance<State, Label> {
  if run.was_cut_off() { return :any_timers }
  if not @runs_forever or run.ending != :out_of_time { return :no_timers }
  if @expectation is some(expectation) { :listed(expectation) } else { :any_timers }
}

pub type Run<State: Owned + Copy, Label: Owned + Copy> {
  // The program's state after its last step.
  pub readonly state: State,
  pub readonly ending: Ending,
  pub readonly ledger: Ledger<Label>,
  // The disturbances that happened, in order.
  pub readonly plan: List<Disturbance>,
}
  claim @ledger.disturbances() == @plan
  claim is_delayed_by(@plan, @ledger)
  claim if @plan.is_empty() { @ledger.is_on_time() }
  claim if @ending is :idle {
    every timer in @ledger.timers { timer.status != :pending }
  }

// The timers that were still pending when the run ended.
pub fn Run.pending(self) -> List<Timer<Label>> {
  claim every timer in result {
    timer.status == :pending
      and timer.id < @ledger.timers.size
      and identical(timer, @ledger.timers[timer.id])
  }

  claim every timer in @ledger.timers {
    if timer.status is :pending {
      any listed in result { listed.id == timer.id }
    }
  }

  claim result.size + @ledger.timers.count(timer => timer.status is :fired(_) | :canceled(_))
    == @ledger.timers.size

  @ledger.timers.filter(timer => timer.status is :pending)
}

// A line for each thing that happened, with the elapsed time.
pub fn Run.timeline<State: Owned + Copy, Label: Owned + Copy + Shown>(self) -> Text {
  wording.timeline(self)
}

// Why the run was cut off, if it was. Such a run has no final state to judge.
internal fn Run.cut_off_by(self) -> Problem? {
  match @ending {
    :stalled => :stalled
    :out_of_firings | :out_of_timers => :runaway
    :idle | :finished | :out_of_time => none
  }
}

internal fn Run.was_cut_off(self) -> Bool { @cut_off_by() is not none }

// If a disturbance never gets its chance, the run goes on without it and those after it.
pub fn play<State: Owned + Copy, Label: Owned + Copy>(
  program: Program<State, Label>,
  limits: Limits,
  plan: [Disturbance],
) -> Run<State, Label> {
  proved require is_within(limits, plan)
  claim is_within(limits, result.plan)
  claim result.plan.is_prefix_of(plan)
  claim terminates

  // A run doesn't go on past its time, or run out of it while a timer is still due.
  spec end = limits.run_for.micros() + added_time(result.plan)
  claim result.ledger.elapsed.micros() <= end
  claim if result.ending is :out_of_time {
    result.ledger.elapsed.micros() == end and every timer in result.ledger.timers {
      if timer.status is :pending { timer.due.micros() > end }
    }
  }

  // It's only cut off at a limit, and it never passes one on firings.
  claim result.ledger.immediate_firings() <= limits.max_immediate_firings
  claim if result.ending is :stalled {
    result.ledger.immediate_firings() == limits.max_immediate_firings
  }

  claim result.ledger.firings() <= limits.max_firings
  claim if result.ending is :out_of_firings { result.ledger.firings() == limits.max_firings }
  claim if result.ending is :out_of_timers {
    result.ledger.timers.size > limits.max_timers and result.ledger.firings() < limits.max_firings
  }

  // No step begins with more than max_timers in the record, so only the last can take it past that.
  claim before tell<State, Label>(_, _, _, clock) {
    clock.ledger.timers.size <= clock.limits.max_timers
  } except [program]

  // The program is told of the start, and then of each firing: once, and before the next one.
  claim before tell<State, Label>(_, _, event, clock) {
    is_latest_news(event, clock.ledger) and tell.calls.size == clock.ledger.firings()
  } except [program]

  claim tell.calls.size == 1 + result.ledger.firings() except [program]

  var state = copy program.start, clock = VirtualClock<Label>.new(limits, plan)
  tell(program, edit state, :start, edit clock)
  loop {
    invariant tell.calls.size == 1 + clock.firings and clock.firings <= limits.max_firings
    decreases limits.max_firings - clock.firings

    match clock.advance() {
      :fired(id) => tell(program, edit state, :fired(clock.ledger.timers[id].label, id), edit clock)
      :ended(ending) => {
        if clock.plan != plan or clock.limits != limits { clock_was_replaced() }
        return Run { state, ending, plan: plan[..clock.applied], ledger: clock.into_ledger() }
      }
    }
  }
}

// Every call of the step goes through here, so that the claims above can count them.
pub fn tell<State: Owned + Copy, Label: Owned + Copy>(
  program: Program<State, Label>,
  edit state: State,
  event: Event<Label>,
  edit clock: VirtualClock<Label>,
) {
  // The proof that a run ends needs these two after every step. The rest can wait till its end.
  claim clock.firings == old clock.firings
  claim clock.limits.max_firings == old clock.limits.max_firings

  (firings, max_firings) = (clock.firings, clock.limits.max_firings)
  program.step(edit state, event, edit clock)
  if clock.firings != firings or clock.limits.max_firings != max_firings { clock_was_replaced() }
}

// No step can get a second clock, but a proof about an unknown step can't tell that.
fn clock_was_replaced() -> never { panic("a run keeps its own clock") }

// Whether the event is the last thing that happened, and has the right timer's label.
pub spec fn is_latest_news<Label: Owned + Copy>(
  event: Event<Label>,
  ledger: Ledger<Label>,
) -> Bool {
  match event {
    :start => ledger.history.is_empty() and ledger.elapsed == 0s
    :fired(label, id) => ledger.history.last() == Entry { at: ledger.elapsed, action: :fired(id) }
      and id < ledger.timers.size
      and identical(label, ledger.timers[id].label)
  }
}
