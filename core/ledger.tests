test "a timer ends up fired, canceled or pending" {
  var ledger = Ledger<Text>.new()
  tea = ledger.set("tea", 3m)
  egg = ledger.set("egg", 7m)
  _ = ledger.set("bread", 1h)
  ledger.wait_until(4m)
  ledger.fire(tea)
  expect ledger.cancel(egg)
  expect ledger.timers.map(timer => timer.status) == [:fired(4m), :canceled(4m), :pending]
  expect ledger.history[3..]
    == [Entry { at: 4m, action: :fired(tea) }, Entry { at: 4m, action: :canceled(egg) }]
}

test "it's too late to cancel a timer that has fired or been canceled" {
  var ledger = Ledger<Text>.new()
  tea = ledger.set("tea", 0s)
  egg = ledger.set("egg", 0s)
  ledger.fire(tea)
  expect ledger.cancel(egg)
  expect not ledger.cancel(tea) and not ledger.cancel(egg)
  expect ledger.timers[tea].status == :fired(0s)
}

test "a time in the past doesn't turn the clock back" {
  var ledger = Ledger<Text>.new()
  ledger.wait_until(5s)
  ledger.wait_until(2s)
  tea = ledger.set("tea", -1s)
  expect ledger.elapsed == 5s and ledger.timers[tea].deadline == 5s
}
