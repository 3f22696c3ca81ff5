// This file is only here for its proofs. Generic code is proved for the programs that it's given,
// so this gives it one that can ask anything of the clock, in any order, and end with any verdict.
import ./awkward { Disturbance, Event, Limits, Program, Report, Run, Timer, TimerId, VirtualClock }
import ./core/clock { ledger_of }
import ./core/excuses {
  first_of_each, excusing_splits_the_timers, times_labeled, times_listed, without,
}
import ./core/limits { is_within }
import ./core/runs { is_latest_news, tell }

pub type Request = set(Text, Duration) | cancel(TimerId) | read_calendar | finish

// Each step takes one list of requests from the script.
pub data Puppet { script: List<List<Request>>, passes: List<Bool>, lists: List<List<Text>> }

fn obey(edit puppet: Puppet, _event: Event<Text>, edit clock: VirtualClock<Text>) {
  for request in puppet.script.pop() else return {
    match request {
      :set(label, delay) => clock.set(label, delay)
      :cancel(id) => clock.cancel(id)
      :read_calendar => _ = clock.now()
      :finish => clock.finish()
    }
  }
}

// The claims on `play` count the calls of `tell`. This shows that each is one call of the step.
pub fn tell_any(edit puppet: Puppet, event: Event<Text>, edit clock: VirtualClock<Text>) {
  claim obey.calls.size == 1
  claim before obey(_, told, _) { told == event }

  tell(Program { start: puppet, step: obey }, edit puppet, event, edit clock)
}

pub fn run_any(start: Puppet, limits: Limits) -> Run<Puppet, Text> {
  claim terminates
  claim every timer in result.ledger.timers {
    if timer.status is :fired(at) { at == timer.deadline }
  }

  awkward.run(Program { start, step: obey }, limits)
}

pub fn replay_any(start: Puppet, limits: Limits, plan: [Disturbance]) -> Run<Puppet, Text> {
  claim terminates
  claim if succeeds { result.plan == plan and is_within(limits, plan) }

  // Whatever calls the step, it only ever tells it the latest news.
  claim before obey(_, event, clock) { is_latest_news(event, ledger_of(clock)) }

  awkward.replay(Program { start, step: obey }, limits, plan)
}

// The list can be anything, and can change with each step.
fn expected(puppet: Puppet) -> List<Text> { puppet.lists.get(puppet.script.size) else [] }

// This follows a list from `expecting` to the timers that are left running.
pub fn judge_any(start: Puppet, runs_forever: Bool, run: Run<Puppet, Text>) -> List<Timer<Text>> {
  spec pending = run.ledger.timers.filter(timer => timer.status is :pending)
  claim if run.ending is :stalled | :out_of_firings | :out_of_timers {
    result.is_empty()
  } else if runs_forever and run.ending is :out_of_time {
    identical(result, without(pending, first_of_each(pending, expected(run.state))))
  } else {
    identical(result, pending)
  }

  // However many timers share a label, no more go unreported than the list has entries for it.
  claim if runs_forever and run.ending is :out_of_time {
    every label: Text {
      times_labeled(result, label)
        == max(0, times_labeled(pending, label) - times_listed(expected(run.state), label))
    }
  }

  proof excusing_splits_the_timers(pending, expected(run.state))
  Program { start, step: obey, runs_forever }.expecting(expected).left_running(run)
}

pub fn explore_any(
  start: Puppet,
  limits: Limits,
  runs_forever: Bool,
  has_list: Bool,
) -> Report<Text> {
  claim every finding in result.findings { is_within(limits, finding.plan) }

  plain = Program { start, step: obey, runs_forever }
  program = if has_list { plain.expecting(expected) } else { plain }
  awkward.explore(program, limits, puppet => puppet.passes.get(puppet.script.size) == true)
}
