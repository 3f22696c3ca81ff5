// Lists of timers that take little more room than their labels, if the timers were set together.
// A tie of N timers can have N * N / 2 findings, and each may leave all N running.

import ./ledger { Timer }

// Timers with consecutive ids, which otherwise differ only in their labels.
pub data Batch<Label: Owned + Copy> { first: Timer<Label>, later_labels: List<Label> }
  where first.id + later_labels.size <= Size.largest()  // The last id is a TimerId too.

internal fn pack<Label: Owned + Copy>(timers: [Timer<Label>]) -> List<Batch<Label>> {
  claim are_batches_of(result, timers)

  var batches = List<Batch<Label>>(), start = 0
  while start < timers.size {
    invariant 0 <= start <= timers.size and are_batches_of(batches, timers[..start])
    decreases timers.size - start

    first = timers[start]
    var end = start + 1
    while end < timers.size and is_later_in_batch(first, end - start, timers[end]) { end += 1 }

    batches.push(Batch { first, later_labels: timers[start + 1..end].map(timer => timer.label) })
    start = end
  }

  batches
}

fn is_later_in_batch<Label: Owned + Copy>(
  first: Timer<Label>,
  place: Int,
  timer: Timer<Label>,
) -> Bool {
  timer.id - first.id == place
    and timer.set_at == first.set_at
    and timer.deadline == first.deadline
    and timer.due == first.due
    and timer.status == first.status
}

internal fn unpack<Label: Owned + Copy>(batches: [Batch<Label>]) -> List<Timer<Label>> {
  claim every packed: List<Timer<Label>> {
    if are_batches_of(batches, packed) { identical(result, packed) }
  }

  var timers = List<Timer<Label>>()
  for batch in batches { timers.append(batch.timers()) }
  timers
}

fn Batch.timers(self) -> List<Timer<Label>> {
  claim is_batch_of(self, result)

  List.filled_by(1 + @later_labels.size, place => if place == 0 {
    @first
  } else {
    Timer { ..@first, id: @first.id + place, label: @later_labels[place - 1] }
  })
}

// Whether the batches have just these timers, in order.
pub spec fn are_batches_of<Label: Owned + Copy>(
  batches: [Batch<Label>],
  timers: [Timer<Label>],
) -> Bool {
  last = batches.last() else return timers.is_empty()
  start = timers.size - 1 - last.later_labels.size
  start >= 0
    and are_batches_of(batches[..batches.size - 1], timers[..start])
    and is_batch_of(last, timers[start..])
}

spec fn is_batch_of<Label: Owned + Copy>(batch: Batch<Label>, timers: [Timer<Label>]) -> Bool {
  timers.size == 1 + batch.later_labels.size and every place, timer in timers {
    is_in_place(batch.first, place, timer)
      and identical(
        timer.label,
        if place == 0 { batch.first.label } else { batch.later_labels[place - 1] },
      )
  }
}

spec fn is_in_place<Label: Owned + Copy>(
  first: Timer<Label>,
  place: Int,
  timer: Timer<Label>,
) -> Bool {
  timer.id == first.id + place
    and identical(timer, Timer { ..first, id: timer.id, label: timer.label })
}
