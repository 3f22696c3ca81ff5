// With so few values, neighbors often differ in just one field.
type Bit = Int where 0 <= it <= 1
type Change = none_at_all | skips_id | set_at | deadline | due | status

test "timers come out of their batches as they went in" (drawn: List<(Change, Bit)>) {
  var timer = Timer { id: 0, label: 0, set_at: 0s, deadline: 0s, due: 0s, status: :pending }
  var timers = List<Timer<Int>>()
  for (change, label) in drawn {
    timer = Timer { ..timer, id: timer.id + 1, label }
    match change {
      :none_at_all => {}
      :skips_id => timer.id += 1
      :set_at => timer.set_at += 1s
      :deadline => timer.deadline += 1s
      :due => timer.due += 1s
      :status => timer.status = :fired(1s * timer.id)
    }

    timers.push(timer)
  }

  batches = pack(timers)
  expect unpack(batches) == timers

  // Only a change starts a new batch.
  expect drawn.is_empty() or batches.size == 1 + drawn[1..].count(one => one.0 != :none_at_all)
}
