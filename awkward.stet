// A virtual clock that runs timer-driven code under late firings, reordered ties, suspensions and
// jumps in the calendar clock, and finds which small disturbance changes the outcome.

pub module

import ./core/clock
import ./core/ledger
import ./core/limits
import ./core/runs

pub type Span = limits.Span

// What you write.
pub type Program<State, Label> = runs.Program<State, Label>
pub type Event<Label> = clock.Event<Label>
pub type VirtualClock<Label> = clock.VirtualClock<Label>
pub type TimerId = ledger.TimerId
pub type Limits = limits.Limits

// The record of one run.
pub type Run<State, Label> = runs.Run<State, Label>
pub type Ending = clock.Ending
pub type Ledger<Label> = ledger.Ledger<Label>
pub type Timer<Label> = ledger.Timer<Label>
pub type Status = ledger.Status
pub type Entry = ledger.Entry
pub type Action = ledger.Action

// Runs the program once, with every timer on time.
pub fn run<State: Owned + Copy, Label: Owned + Copy>(
  program: Program<State, Label>,
  limits: Limits,
) -> Run<State, Label> {
  runs.play(program, limits)
}
