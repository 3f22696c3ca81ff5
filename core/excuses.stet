// The timers that a service expects to have pending, and which of its real ones that excuses.

import ./ledger { Timer }

pub type Expectation<State: Owned + Copy, Label: Owned + Copy> {
  labels_for: fn(State) -> List<Label>,
  // This is always `excuse`. Storing it means that only `new` needs labels that can be compared, so
  // a program with no list can have any labels.
  excuse: fn([Timer<Label>], [Label]) -> List<Timer<Label>>,
}

// A Program holds one of these, and its users can compare it and print it.
Expectation is Equal

Expectation<State, Label> is Shown {
  fn text(self) -> Text { "{@labels_for}" }
}

internal fn Expectation.new<State: Owned + Copy, Label: Owned + Copy + Equal>(
  take labels_for: fn(State) -> List<Label>,
) -> Expectation<State, Label> {
  Expectation { labels_for, excuse }
}

internal fn Expectation.excused(self, state: State, pending: [Timer<Label>]) -> List<Timer<Label>> {
  @excuse(pending, @labels_for(state))
}

// Each timer in turn uses up an entry with its label, if one is left. Returns those that did.
fn excuse<Label: Owned + Copy + Equal>(
  pending: [Timer<Label>],
  entries: [Label],
) -> List<Timer<Label>> {
  claim identical(result, first_of_each(pending, entries))

  // No entry is used twice, and none is wasted while a timer with its label goes without.
  claim every label: Label {
    times_labeled(result, label) == min(times_labeled(pending, label), times_listed(entries, label))
  }

  // These are kept backward, so that a list in the timers' own order is used up from the cheap end.
  var unused = entries.reversed(), excused = List<Timer<Label>>()
  for done, timer in pending {
    invariant identical(excused, first_of_each(pending[..done], entries))
    invariant every label: Label {
      times_labeled(excused, label)
          == min(times_labeled(pending[..done], label), times_listed(entries, label))
        and times_listed(unused, label)
          == times_listed(entries, label) - times_labeled(excused, label)
    }

    position = unused.find_last_where(label => label == timer.label) else continue
    unused.remove(position)
    excused.push(timer)
  }

  excused
}

internal fn unexcused<Label: Owned + Copy>(
  take pending: List<Timer<Label>>,
  excused: [Timer<Label>],
) -> List<Timer<Label>> {
  claim identical(result, without(old pending, excused))

  if excused.is_empty() { return pending }
  ids = Set.of(excused.map(timer => timer.id))
  pending.filter(timer => not ids.has(timer.id))
}

// The timers that come after fewer with their label than the list has entries for it. This shares
// no code with `excuse`.
pub spec fn first_of_each<Label: Owned + Copy + Equal>(
  timers: [Timer<Label>],
  entries: [Label],
) -> [Timer<Label>] {
  last = timers.last() else return []
  earlier = timers[..timers.size - 1]
  has_entry = times_labeled(earlier, last.label) < times_listed(entries, last.label)
  first_of_each(earlier, entries) + if has_entry { [last] } else { [] }
}

pub spec fn without<Label: Owned + Copy>(
  timers: [Timer<Label>],
  others: [Timer<Label>],
) -> [Timer<Label>] {
  timers.filter(timer => not is_among(timer, others))
}

pub spec fn is_among<Label: Owned + Copy>(timer: Timer<Label>, timers: [Timer<Label>]) -> Bool {
  timers.map(other => other.id).has(timer.id)
}

pub spec fn times_labeled<Label: Owned + Copy + Equal>(
  timers: [Timer<Label>],
  label: Label,
) -> Int {
  timers.count(timer => timer.label == label)
}

pub spec fn times_listed<Label: Owned + Copy + Equal>(entries: [Label], label: Label) -> Int {
  entries.count(entry => entry == label)
}

// Each timer is either excused or left over, and never both.
pub proof fn excusing_splits_the_timers<Label: Owned + Copy + Equal>(
  timers: [Timer<Label>],
  entries: [Label],
) {
  require every i in 0..timers.size {
    every j in 0..i { timers[j].id < timers[i].id }
  }

  spec excused = first_of_each(timers, entries)
  claim every timer in excused { is_among(timer, timers) }
  claim every label: Label {
    times_labeled(without(timers, excused), label)
      == max(0, times_labeled(timers, label) - times_listed(entries, label))
  }

  if timers.last() is some(last) {
    earlier = timers[..timers.size - 1]
    excusing_splits_the_timers(earlier, entries)
    prove not is_among(last, first_of_each(earlier, entries))
    excusing_one_spares_no_other(earlier, first_of_each(earlier, entries), last)
    prove identical(timers, earlier + [last])
  }
}

proof fn excusing_one_spares_no_other<Label: Owned + Copy>(
  timers: [Timer<Label>],
  excused: [Timer<Label>],
  later: Timer<Label>,
) {
  require every timer in timers { timer.id < later.id }
  claim identical(without(timers, excused + [later]), without(timers, excused))

  if timers.last() is some(last) {
    earlier = timers[..timers.size - 1]
    excusing_one_spares_no_other(earlier, excused, later)
    prove identical(timers, earlier + [last])
  }
}
