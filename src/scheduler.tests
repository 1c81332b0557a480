const low = 0
const middle = 1
const also_middle = 2
const high = 3

// Returns a scheduler in which `middle` is running.
fn started(edit ledger: Ledger, allows_handoff: Bool = true) -> Scheduler {
  var priorities = [Priority(0); max_processes]
  priorities[..4].copy_from([1, 2, 2, 3])
  var scheduler =
    Scheduler.new(priorities, [false; max_processes], Policy { allows_handoff, time_slice: 1000 })
  scheduler.wake(middle, ledger.clock)
  scheduler.dispatch(edit ledger)
  scheduler
}

pub fn is_ready(scheduler: Scheduler, process: ProcessId) -> Bool {
  scheduler.ready.entries[..scheduler.ready.size].any(entry => entry.process == process)
}

// A turn only counts while someone is running, and a wait only for one that has an equal.
pub fn expect_alike(one: Scheduler, another: Scheduler, now: Int) {
  expect one.running == another.running and one.loaded == another.loaded
  expect one.running is none or one.turn == another.turn
  queue.expect_alike(one.ready, another.ready)
  for process in 0..max_processes {
    if is_ready(one, process) and not one.has_no_equal(process) {
      expect one.time_until_due(process, now) == another.time_until_due(process, now)
    }
  }
}

test "only a more urgent process takes the processor by waking" {
  var ledger = Ledger.new()
  var scheduler = started(edit ledger)
  scheduler.wake(low, ledger.clock)
  scheduler.wake(also_middle, ledger.clock)
  expect scheduler.running == middle

  scheduler.wake(high, ledger.clock)
  for next in [high, also_middle, middle, low] {
    scheduler.dispatch(edit ledger)
    expect scheduler.running == next
    scheduler.block()
  }
}

test "a receiver that's as urgent as anyone gets the rest of the slice" {
  var ledger = Ledger.new()
  var scheduler = started(edit ledger)
  receiver = each(also_middle, high)
  scheduler.wake_receiver(receiver, edit ledger)
  expect scheduler.running == receiver and scheduler.turn == Turn { ends: 1200, slice_ends: 1200 }
  expect ledger.times(receiver, :handoff) == 1 and ledger.times(receiver, :schedule) == 0
}

test "a receiver doesn't get ahead of a more urgent sender, or of one that's ready" {
  var ledger = Ledger.new()
  var scheduler = started(edit ledger)
  if each(false, true) { scheduler.preempt(ledger.clock) }
  scheduler.wake_receiver(low, edit ledger)
  scheduler.dispatch(edit ledger)
  expect scheduler.running == middle and ledger.times(low, :handoff) == 0
}

test "without handoffs, a receiver goes through the ready queue" {
  var ledger = Ledger.new()
  var scheduler = started(edit ledger, allows_handoff: false)
  scheduler.wake_receiver(high, edit ledger)
  scheduler.dispatch(edit ledger)
  expect scheduler.running == high and ledger.times(high, :schedule) == 1
}

test "running the same process again needs no change of grants" {
  var ledger = Ledger.new()
  var scheduler = started(edit ledger)
  scheduler.preempt(ledger.clock)
  scheduler.dispatch(edit ledger)
  expect ledger.times(middle, :schedule) == 2 and ledger.times(middle, :space_switch) == 1
}

test "schedulers aren't alike if a different process ran last" {
  var ledger = Ledger.new()
  var one = started(edit ledger), another = started(edit ledger)
  expect one.is_like(ledger.clock, another, ledger.clock)

  one.block()
  another.block()
  another.wake(low, ledger.clock)
  another.dispatch(edit ledger)
  another.block()
  expect not one.is_like(ledger.clock, another, ledger.clock)
}

test "schedulers aren't alike if a process has waited longer, unless it has no equal" {
  (process, is_alike) = each((also_middle, false), (high, true))
  var ledger = Ledger.new()
  var one = started(edit ledger), another = started(edit ledger)
  one.block()
  another.block()
  one.wake(process, 300)
  another.wake(process, 400)
  expect one.is_like(500, another, 500) == is_alike and one.is_like(1400, another, 1400)
}
