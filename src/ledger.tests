test "a charge moves the clock, and goes to one account" {
  var ledger = Ledger.new()
  ledger.charge(2, :trap, 3)
  ledger.idle_until(200)
  ledger.charge(15, :restart)

  expect ledger.clock == 20_200 and ledger.idle == 20
  expect ledger.cycles(2, :trap) == 180 and ledger.times(2, :trap) == 3
  expect ledger.cycles(15, :restart) == 20_000
  expect ledger.cycles(2, :call) == 0 and ledger.cycles(3, :trap) == 0
}

test "the accounts that can be read add up to the clock" (charges: List<(ProcessId, Cost, u8)>) {
  var ledger = Ledger.new(), total = 0
  for (process, cost, times) in charges { ledger.charge(process, cost, times) }
  for process in 0..max_processes { total += Cost.all.sum(cost => ledger.cycles(process, cost)) }
  expect total == ledger.clock
}

test "repeating a bill is like making its charges again" (charges: List<(ProcessId, Cost, u8)>) {
  var ledger = Ledger.new()
  ledger.charge(3, :trap)
  var ledgers: List<Ledger> = [ledger]
  for _ in 0..4 {
    for (process, cost, times) in charges { ledger.charge(process, cost, times) }
    ledger.idle_until(ledger.clock + 7)
    ledgers.push(ledger)
  }

  var repeated = copy ledgers[1]
  repeated.repeat(ledgers[1].bill_since(ledgers[0]), 3)
  expect repeated == ledger
}
