// A virtual clock that runs timer-driven code under late firings, reordered ties, suspensions and
// jumps in the calendar clock, and finds which small disturbance changes the outcome.

pub module

import ./core/ledger

pub type TimerId = ledger.TimerId
pub type Timer<Label: Owned + Copy> = ledger.Timer<Label>
pub type Status = ledger.Status
