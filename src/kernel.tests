import random
import ./assembler { assemble }
import ./generators { any_wild_images, with_some_in_kernel }
import ./instructions { Status, r, r0, status }
import ./samples { adder, caller, client, endless_caller, server }

const defaults = Policy {}

fn Kernel.events_until(edit self, deadline: Int) -> List<Event> {
  var events = List<Event>()
  while @run_until(deadline) is some(event) { events.push(event) }
  events
}

// Boots a machine that has been idle until that time.
pub fn boot_at(time: Int, images: List<Image>, policy: Policy) -> Kernel {
  var kernel = Kernel.boot(images, policy)
  kernel.ledger.idle_until(time)
  kernel
}

pub fn is_ready(kernel: Kernel, process: ProcessId) -> Bool {
  scheduler.is_ready(kernel.scheduler, process)
}

// Compares all that can change after boot, so a difference shows before it has had any effect.
pub fn expect_alike(one: Kernel, another: Kernel) {
  expect one.ledger == another.ledger and one.round_trips == another.round_trips
  expect one.contexts == another.contexts and one.memory == another.memory
  expect one.cycles_since_trap == another.cycles_since_trap
  expect one.panics == another.panics
  expect one.booted_at == another.booted_at and one.reboots_at == another.reboots_at
  ipc.expect_alike(one.exchange, another.exchange)
  scheduler.expect_alike(one.scheduler, another.scheduler, one.ledger.clock)
  queue.expect_alike(one.alarms, another.alarms)
}

test "one round trip, costed by hand" {
  var kernel = Kernel.boot([adder(2), caller(1)])
  expect kernel.run_until(10_000) == :exited(1)
  expect kernel.contexts[1].get(r0) == 1 and kernel.round_trips == 1

  server_waits = 130 + 70 + 1 + 60 + 10
  client_calls = 130 + 70 + 1 + 60 + 30
  server_answers = 20 + 70 + 2 + 60 + 20 + 10
  client_exits = 20 + 70 + 1 + 60 + 500
  expect kernel.ledger.clock == server_waits + client_calls + server_answers + client_exits
  expect kernel.ledger.times(0, :handoff) == 1 and kernel.ledger.times(1, :handoff) == 1
}

// The server's answer is one step, whose trap starts at cycle 654.
test "a stop in the middle of an answer charges for part of it, and makes no round trip" {
  (cycles, paid, round_trips) = each(
    (0, [0, 0, 0, 0, 0], 0),
    (59, [59, 0, 0, 0, 0], 0),
    (65, [60, 5, 0, 0, 0], 0),
    (85, [60, 20, 5, 0, 0], 0),
    (95, [60, 20, 10, 5, 0], 0),
    (179, [60, 20, 10, 20, 69], 0),
    (180, [60, 20, 10, 20, 70], 1),
  )

  var kernel = Kernel.boot([adder(2), caller(1)])
  kernel.stop_at(654 + cycles)
  expect kernel.ledger.clock == 654 + cycles and kernel.ledger.idle == 0
  expect kernel.round_trips == round_trips and kernel.contexts[1].get(r0) == round_trips
  expect paid == [
    kernel.ledger.cycles(0, :trap) - 60,
    kernel.ledger.cycles(0, :reply),
    kernel.ledger.cycles(0, :receive) - 10,
    kernel.ledger.cycles(1, :handoff),
    kernel.ledger.cycles(1, :space_switch) - 70,
  ]
}

test "a call doesn't hand off to a server that's less urgent than a ready process" {
  // The first call waits for the server to start. By the second, the server has woken the sender.
  twice = client(3, (edit code) => {
    code.call(0)
    code.call(0)
  })

  var kernel = Kernel.boot([adder(1), twice, client(2, (edit code) => code.send(0))])
  expect kernel.events_until(10_000) == [:exited(2), :exited(1)]
  expect kernel.ledger.times(0, :handoff) == 0
}

test "a second answer is refused, and the caller keeps the first" {
  stutterer = server(2, (edit code) => {
    code.receive(0)
    for answer in [7, 8] {
      code.move(r0, answer)
      code.reply()
    }
  })

  var kernel = Kernel.boot([stutterer, caller(1)])
  expect kernel.events_until(10_000) == [:reply_refused(0), :exited(0), :exited(1)]
  expect kernel.contexts[1].get(r0) == 7 and kernel.contexts[1].get(status) == Status.ok.code
}

test "a server that writes its client's memory is killed, and both callers get an error" {
  vandal = server(1, (edit code) => code.serve(0, (edit request) => request.store(64, 9)))
  var kernel = Kernel.boot([vandal, caller(2), caller(2)])
  expect kernel.events_until(10_000) == [:killed(0, :bad_write(64), 2), :exited(1), :exited(2)]
  expect kernel.memory.words[64] == 0
  expect kernel.contexts[each(1, 2)].get(status) == Status.driver_dead.code
}

test "an endpoint can only be used in the role that was granted" {
  syscall = each(Syscall.receive(0), :reply_and_receive(0), :call(1), :send(1))
  var kernel = Kernel.boot([adder(2), Image { ..caller(1), program: [:trap(syscall)] }])
  expect kernel.run_until(10_000) is some(:killed(1, :bad_endpoint(_), 0))
}

test "a pair that hand off to each other still share the processor with an equal" {
  counter = client(1, (edit code) => code.forever((edit again) => again.add(r(4), 1)))
  var kernel = Kernel.boot([adder(1), endless_caller(1), counter])
  expect kernel.run_until(6 * defaults.time_slice) is none
  expect kernel.round_trips > 100 and kernel.contexts[2].get(r(4)) > defaults.time_slice
}

test "a boot needs room for every process, and one server at most for each endpoint" {
  expect Kernel.boot(List.filled(16, caller(1))).images.size == 16
  expect Kernel.boot(List.filled(17, caller(1))) fails :too_many_processes
  expect Kernel.boot([adder(1), adder(2)]) fails :two_servers(0)
}

test "a sleeper wakes on time, and the wait is idle" {
  sleeper = client(1, (edit code) => {
    code.move(r0, 5000)
    code.sleep_until(r0)
    code.sleep_until(r0)  // That time has passed, so this doesn't wait.
    code.read_clock(r0)
  })

  var kernel = Kernel.boot([sleeper])
  expect kernel.run_until(10_000) == :exited(0)
  expect kernel.ledger.idle == 5000 - (130 + 70 + 2 + 60)
  expect kernel.contexts[0].get(r0) == 5000 + 80 + 130 + 1 + 60 + 1
}

test "the watchdog kills a server that spins, and wakes its caller" {
  spinner = server(2, (edit code) => {
    code.serve(0, (edit request) => request.forever((edit spin) => spin.add(r0, 1)))
  })

  var kernel = Kernel.boot([spinner, caller(1)])
  expect kernel.events_until(defaults.restart_delay) == [:killed(0, :hung, 1), :exited(1)]
  expect kernel.ledger.times(0, :instruction) == 1 + defaults.watchdog_limit
  expect kernel.contexts[1].get(status) == Status.driver_dead.code
}

test "a killed server starts again with clean registers and its old memory" {
  // It answers with how often it has started, and faults if that's once.
  flaky = server(2, (edit code) => {
    code.load(r(5), 0)
    code.add(r(4), r(5))
    code.add(r(4), 1)
    code.store(0, r(4))
    code.serve(0, (edit request) => {
      request.move(r0, r(4))
      request.divide(r0, r(5))
    })
  })

  persistent = client(1, (edit code) => {
    code.repeat_while(r0, :equal, 0, (edit again) => again.call(0))
  })

  var kernel = Kernel.boot([flaky, persistent])
  expect kernel.run_until(10_000) == :killed(0, :divide_by_zero, 1)
  expect kernel.run_until(kernel.ledger.clock + defaults.restart_delay) is none
  expect kernel.events_until(2 * defaults.restart_delay) == [:restarted(0), :exited(1)]
  expect kernel.contexts[1].get(r0) == 2
}

test "a process that exits isn't restarted" {
  var kernel = Kernel.boot([server(2, (edit code) => code.receive(0)), caller(1)])
  expect kernel.events_until(3 * defaults.restart_delay) == [:exited(0), :exited(1)]
  expect kernel.contexts[1].get(status) == Status.driver_dead.code
}

test "a process that asks to wake at the top of the clock's range can't crash the kernel" {
  sleeper = client(1, (edit code) => {
    code.move(r0, 1 << 30)
    code.multiply(r0, r0)
    code.multiply(r0, 8)
    code.subtract(r0, each(1, 2, 1000))
    code.sleep_until(r0)
  })

  var kernel = Kernel.boot([sleeper])
  expect kernel.run_until(Int.max_value()) is none
  expect kernel.ledger.times(0, :instruction) == 5
}

test "one round trip to a server in the kernel, costed by hand" {
  var kernel = Kernel.boot([adder(2).in_kernel(), caller(1)])
  expect kernel.run_until(10_000) == :exited(1) and kernel.contexts[1].get(r0) == 1

  server_waits = 130 + 1 + 10
  client_calls = 130 + 70 + 1 + 60 + 30
  server_answers = 20 + 2 + 20 + 10
  client_exits = 20 + 1 + 60 + 500
  expect kernel.ledger.clock == server_waits + client_calls + server_answers + client_exits
}

test "a driver in the kernel may touch any page" {
  address = each(0, 64, 1536, 2047)
  stray = server(1, (edit code) => {
    code.store(address, 9)
    code.load(r0, address)
  })

  var kernel = Kernel.boot([stray.in_kernel()])
  expect kernel.run_until(10_000) == :exited(0)
  expect kernel.memory.words[address] == 9 and kernel.contexts[0].get(r0) == 9
}

test "the watchdog counts the system calls of a driver in the kernel" {
  poller = server(1, (edit code) => code.forever((edit again) => again.sleep_until(r0)))
  var kernel = Kernel.boot([poller.in_kernel()])
  expect kernel.run_until(3 * defaults.watchdog_limit) is none
}

test "whatever would kill a driver in the kernel panics the machine" {
  (instruction, fault) = each(
    (Instruction.load(r0, :constant(2048)), Fault.bad_read(2048)),
    (:store(:constant(-1), :constant(0)), :bad_write(-1)),
    (:trap(:call(0)), :bad_endpoint(0)),
    (:divide(r0, :constant(0)), :divide_by_zero),
    (:jump(9), :past_the_end),
    (:jump(0), :hung),
  )

  var kernel = Kernel.boot([Image { ..adder(2), program: [instruction] }.in_kernel(), caller(1)])
  expect kernel.events_until(defaults.reboot_delay) == [:panicked(0, fault)]
  expect kernel.ledger.times(0, :trap) == 0 and kernel.ledger.times(1, :instruction) == 0
}

test "an isolated process is killed alone, though its server is in the kernel" {
  var kernel =
    Kernel.boot([adder(2).in_kernel(), client(1, (edit code) => code.store(0, 9)), caller(1)])
  expect kernel.events_until(10_000) == [:killed(1, :bad_write(0), 0), :exited(2)]
  expect kernel.contexts[2].get(r0) == 1
}

test "a panic ends the living, wakes nobody, and is followed by a reboot of everyone" {
  // By the time the server faults, one has exited, one has been killed, and one is asleep.
  quitter = client(3, (edit code) => code.store(64, 7))
  stray = client(3, (edit code) => code.store(0, 7))
  sleeper = client(3, (edit code) => {
    code.move(r0, 50_000)
    code.sleep_until(r0)
  })

  faulty = server(1, (edit code) => code.serve(0, (edit request) => request.divide(r0, 0)))
  var kernel = Kernel.boot([faulty.in_kernel(), quitter, stray, sleeper, caller(2), caller(2)])
  kernel.set_device_register(2047, 5)
  expect kernel.events_until(10_000)
    == [:exited(1), :killed(2, :bad_write(0), 0), :panicked(0, :divide_by_zero)]
  expect kernel.memory == Memory.new()

  busy = kernel.ledger.clock - kernel.ledger.idle
  expect kernel.run_until(Int.max_value()) == :rebooted
  expect kernel.ledger.idle == defaults.reboot_delay
  expect kernel.ledger.clock == busy + defaults.reboot_delay + 6 * 20_000
  expect [Cost.teardown, :restart, :timer].map(cost => kernel.ledger.times(each(0..6), cost))
    == [1, 1, 0]
}

// Boots with a driver that panics the machine the first time, and returns it just after the reboot.
pub fn rebooted(take images: List<Image>, time: Int = 0) -> Kernel {
  fuse = assemble((edit code) => {
    code.load(r0, 2047)
    code.when(r0, :not_equal, 0, (edit blown) => blown.divide(r0, 0))
  })

  images.push(Image { name: "fuse", priority: 9, grants: Grants(), program: fuse }.in_kernel())
  var kernel = boot_at(time, images, defaults)
  kernel.set_device_register(2047, 1)
  expect kernel.run_until(Int.max_value()) == :panicked(images.size - 1, :divide_by_zero)
  expect kernel.run_until(Int.max_value()) == :rebooted
  expect kernel.run_until(Int.max_value()) == :exited(images.size - 1)
  kernel
}

test "after a reboot, programs read and sleep by a clock that counts from 0" {
  sleeper = client(1, (edit code) => {
    code.move(r0, 5000)
    code.sleep_until(r0)
    code.read_clock(r0)
  })

  var kernel = rebooted([sleeper])
  expect kernel.run_until(Int.max_value()) == :exited(0)
  expect kernel.contexts[0].get(r0) == 5000 + 80 + 130 + 1
  expect kernel.ledger.idle > defaults.reboot_delay
}

test "after a reboot, an alarm that's too late for the machine's clock never rings" {
  sleeper = client(1, (edit code) => {
    code.move(r0, -1)
    code.move(r(1), 1 << 30)
    code.multiply(r(1), r(1))
    code.multiply(r(1), each(1, 8))
    code.add(r0, r(1))
    code.sleep_until(r0)
  })

  var kernel = rebooted([sleeper], time: 8_500_000_000_000_000_000)
  expect kernel.run_until(Int.max_value()) is none and kernel.ledger.clock == end_of_time
  expect kernel.is_idle()
}

test "a rebooted machine runs just as a new one does, whatever came before" (seed: u64) {
  var rng = random.new(seed)
  drawn = any_wild_images(edit rng)
  images = with_some_in_kernel(edit rng, drawn)
  var used = Kernel.boot(images), fresh = Kernel.boot(images)
  for address in 1536..2048 { used.set_device_register(address, rng.below(3)) }
  loop {
    event = used.run_until(if used.panics == 0 { 500_000 } else { Int.max_value() }) else return
    if event is :rebooted { break }
  }

  start = used.ledger.clock
  for deadline in 0..=300_000 by 10_000 {
    expect used.events_until(start + deadline) == fresh.events_until(deadline)
    expect used.ledger.clock == start + fresh.ledger.clock and used.memory == fresh.memory
    expect used.contexts == fresh.contexts
  }
}
