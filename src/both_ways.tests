// Runs one machine on a plain kernel, and by a runner that skips laps, and expects them to agree.
import ./grants { Word }
import ./kernel { Event, Kernel }
import ./memory { DeviceAddress }
import ./runner { Runner }

pub type BothWays { plain: Kernel, fast: Runner }

pub fn BothWays.new(booted: Kernel) -> BothWays { BothWays { plain: booted, fast: Runner(booted) } }

// Runs to the first event, or else to the deadline, and compares all of the machine there.
pub fn run_both_ways(booted: Kernel, deadline: Int) -> Event? {
  var both = BothWays(booted)
  event = both.run_until(deadline)
  both.catch_up_and_compare()
  event
}

pub fn BothWays.run_until(edit self, deadline: Int) -> Event? {
  event = @plain.run_until(deadline)
  expect @fast.run_until(deadline) == event
  if event is not none { expect @fast.kernel().ledger.clock == @plain.ledger.clock }
  event
}

pub fn BothWays.events_until(edit self, deadline: Int) -> List<Event> {
  var events = List<Event>()
  while @run_until(deadline) is some(event) { events.push(event) }
  events
}

pub fn BothWays.set_device_register(edit self, address: DeviceAddress, word: Word) {
  @plain.set_device_register(address, word)
  @fast.set_device_register(address, word)
}

// This lets the runner go on coasting.
pub fn BothWays.compare_device_register(self, address: DeviceAddress) {
  expect @fast.device_register(address) == @plain.memory.words[address]
}

// Laps are counted only when the runner's kernel catches up with them.
pub fn BothWays.laps_skipped(self) -> Int { @fast.laps_skipped }

pub fn BothWays.catch_up_and_compare(edit self) {
  @fast.catch_up()
  kernel.expect_alike(@fast.kernel(), @plain)
}
