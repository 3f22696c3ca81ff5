// The timers that a service expects to have pending, and which of its real ones that excuses.

import ./ledger { Timer }

pub type Expectation<State: Owned + Copy, Label: Owned + Copy> {
  labels_for: fn(State) -> List<Label>,
  // This is always `excuse`. Storing it means that only `new` needs labels that can be compared, so
  // a program with no list can have any labels.
  excuse: fn([Timer<Label>], [Label]) -> List<Timer<Label>>,
}

// A Program holds one of these, and its users can compare it and print it.
Expectation is Equal

Expectation<State, Label> is Shown {
  fn text(self) -> Text { "{@labels_for}" }
}

internal fn Expectation.new<State: Owned + Copy, Label: Owned + Copy + Equal>(
  take labels_for: fn(State) -> List<Label>,
) -> Expectation<State, Label> {
  Expectation { labels_for, excuse }
}

internal fn Expectation.excused(self, state: State, pending: [Timer<Label>]) -> List<Timer<Label>> {
  @excuse(pending, @labels_for(state))
}

// Each timer in turn uses up an entry with its label, if one is left. Returns those that did.
fn excuse<Label: Owned + Copy + Equal>(
  pending: [Timer<Label>],
  entries: [Label],
) -> List<Timer<Label>> {
  // These are kept backward, so that a list in the timers' own order is used up from the cheap end.
  var unused = entries.reversed(), excused = List<Timer<Label>>()
  for timer in pending {
    position = unused.find_last_where(label => label == timer.label) else continue
    unused.remove(position)
    excused.push(timer)
  }

  excused
}

internal fn unexcused<Label: Owned + Copy>(
  take pending: List<Timer<Label>>,
  excused: [Timer<Label>],
) -> List<Timer<Label>> {
  if excused.is_empty() { return pending }
  ids = Set.of(excused.map(timer => timer.id))
  pending.filter(timer => not ids.has(timer.id))
}
