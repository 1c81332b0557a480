// Runs the same programs on a plain kernel, and by a runner that skips laps. Nothing else may
// differ.
import random { Rng }
import ./assembler { Assembler, assemble }
import ./both_ways { BothWays, run_both_ways }
import ./generators { sensor, wake_time }
import ./grants { Grants }
import ./instructions { Instruction, r, r0, reply_object }
import ./kernel { Event, Image, Kernel, boot_at, rebooted }
import ./ledger { end_of_time }
import ./memory { first_device_page, start_of }
import ./policy { Policy }
import ./process { max_processes }
import ./processor { Fault }
import ./runner { Runner }

// Random programs

// The machine is booted at that time. Returns how many laps were skipped.
pub fn compare_skipping(edit rng: Rng, images: List<Image>, from: Int) -> Int {
  policy = generators.any_slower_policy(edit rng)
  var both = BothWays(boot_at(from, images, policy)), deadline = from
  for _ in 0..16 {
    deadline += [rng.below(1500), rng.below(100_000), 50_000][rng.below(3)]
    _ = both.events_until(deadline)

    // Mostly it's just the sensors that are set, a few times, so the runner can go on coasting.
    for _ in 0..[0, 1, 1, 2, 3, 20][rng.below(6)] {
      (address, word) = (sensor + rng.below(if rng.chance(0.9) { 2 } else { 4 }), rng.below(4))
      both.set_device_register(address, word)
    }

    for address in sensor..sensor + 4 { both.compare_device_register(address) }
    if rng.chance(0.2) { both.catch_up_and_compare() }
  }

  both.catch_up_and_compare()
  both.laps_skipped()
}

// Returns how many laps were skipped.
fn compare_skipping_isolated(seed: u64) -> Int {
  var rng = random.new(seed)
  images = if rng.chance(0.8) {
    generators.any_looping_images(edit rng)
  } else {
    generators.any_wild_images(edit rng)
  }

  compare_skipping(edit rng, images, from: 0)
}

test "skipping laps changes nothing in random programs" (seed: u64) {
  _ = compare_skipping_isolated(seed)
}

test "most of the random programs have laps that are skipped" {
  set_time_limit(120s)
  expect List.filled_by(400, seed => compare_skipping_isolated(u64(seed))).count(laps => laps > 20)
    > 200
}

// Some are in the kernel, and one more panics the machine if it finds a sensor set. Returns how
// many laps were skipped.
pub fn compare_skipping_with_panics(edit rng: Rng, images: [Image], from: Int) -> Int {
  program = timed_loop(period: [4000, 100_000][rng.below(2)], (edit code) => {
    code.load(r0, sensor)
    code.when(r0, :equal, 3, (edit blown) => blown.divide(r0, 0))
  })

  fuse = Image { name: "fuse", priority: 3, grants: Grants(), program }.in_kernel()
  moved = generators.with_some_in_kernel(edit rng, images)
  compare_skipping(edit rng, moved + [fuse], from)
}

fn compare_skipping_in_kernel(seed: u64) -> Int {
  var rng = random.new(seed)
  images = generators.any_looping_images(edit rng)
  compare_skipping_with_panics(edit rng, images, from: 0)
}

test "skipping laps changes nothing, across panics" (seed: u64) {
  _ = compare_skipping_in_kernel(seed)
}

test "many of the random programs with drivers in the kernel have laps that are skipped" {
  expect List.filled_by(100, seed => compare_skipping_in_kernel(u64(seed))).count(laps => laps > 20)
    > 30
}

// Programs that are written for one case

fn alone(program: List<Instruction>, grants: Grants = Grants()) -> List<Image> {
  [Image { name: "alone", priority: 1, grants, program }]
}

// Runs the body once in each period, and sleeps for the rest of it.
fn timed_loop(period: Int = 400, body: fn(edit Assembler)) -> List<Instruction> {
  assemble((edit start) => start.forever((edit code) => {
    body(edit code)
    code.add(wake_time, period)
    code.sleep_until(wake_time)
  }))
}

// Runs the body once every 400 cycles, with a device to itself.
fn timed_driver(body: fn(edit Assembler)) -> Kernel {
  Kernel.boot(alone(timed_loop(body), Grants(writes: [first_device_page])))
}

// Runs both ways to each deadline in turn, and sets the sensor to 1 at the first.
fn events_of(images: List<Image>, deadlines: [Int], policy: Policy = Policy {}) -> List<Event> {
  var both = BothWays(Kernel.boot(images, policy)), events = List<Event>()
  for deadline in deadlines {
    events += both.events_until(deadline)
    both.set_device_register(sensor, 1)
  }

  both.catch_up_and_compare()
  expect both.laps_skipped() > 20
  events
}

// Runs both ways to each deadline in turn, and only looks at the device until the last.
fn watch_device(booted: Kernel, deadlines: [Int]) {
  var both = BothWays(booted)
  for deadline in deadlines {
    expect both.run_until(deadline) is none
    both.compare_device_register(sensor)
  }

  both.catch_up_and_compare()
  expect both.laps_skipped() > 20
}

test "a loop that faults after a billion laps does so on time" {
  program = assemble((edit start) => {
    start.move(r0, 1_000_000_000)
    start.forever((edit code) => {
      code.add(wake_time, 1000)
      code.sleep_until(wake_time)
      code.subtract(r0, 1)
      code.when(r0, :equal, 0, (edit last) => last.store(0, r0))
    })
  })

  var runner = Runner(Kernel.boot(alone(program)))
  expect runner.run_until(Int.max_value()) == :killed(0, :bad_write(0), 0)
  expect runner.kernel().ledger.clock == 1_000_000_000 * 1000 + 80 + 130 + 3 + 60 + 500
}

// A lap of this takes 400 cycles, so the deadlines fall on every cycle of one in turn.
test "a sensor can change between any two instructions, while the runner coasts" {
  meter = timed_driver((edit code) => {
    for total in [r0, r(1)] {
      code.load(r(4), sensor)
      code.add(total, r(4))
      code.store(sensor + 1, total)
    }
  })

  var both = BothWays(meter)
  for tick in 1..=450 {
    expect both.run_until(tick * 2001) is none
    both.compare_device_register(sensor + 1)
    both.set_device_register(sensor, tick * tick)
  }

  // The kernel hasn't had to catch up since the loop was found.
  expect both.laps_skipped() == 0
  both.catch_up_and_compare()
  expect both.laps_skipped() > 2200
}

test "a deadline may fall in the lap that ends the loop" {
  program = timed_loop((edit code) => {
    code.when(wake_time, :equal, 40_000, (edit last) => last.exit())
  })

  // The timer and the ready queue take 210 cycles, and the jump and the test take one each.
  past = each(0, 1, 211, 212, 213, 399)
  expect events_of(alone(program), [40_000 + past]).size == Int(past > 212)
}

// Taking `max_processes` from a reply object gives the one for the same caller's previous call.
test "a reply object that goes bad in the middle of a loop is refused" {
  error = each(1, -1, max_processes, -max_processes)
  spoiler = assemble((edit start) => start.serve(0, (edit code) => {
    code.load(r0, sensor)
    code.multiply(r0, error)
    code.add(reply_object, r0)
  }))

  is_call = each(true, false)
  asker = assemble((edit start) => start.forever((edit code) => {
    if is_call { code.call(0) } else { code.send(0) }
  }))

  server_grants = Grants(reads: [first_device_page], serves: [0])
  images: List<Image> = [
    Image { name: "server", priority: 2, grants: server_grants, program: spoiler },
    Image { name: "client", priority: 1, grants: Grants(calls: [0]), program: asker },
  ]

  expect events_of(images, [100_000, 102_000], Policy { allows_handoff: false }).first()
    == :reply_refused(0)
}

test "an address that leaves its page in the middle of a loop is refused" {
  (edge, error) = each((start_of(1), -1), (start_of(2) - 1, 1))
  is_store = each(true, false)
  program = timed_loop((edit code) => {
    code.load(r0, sensor)
    code.multiply(r0, error)
    code.add(r0, edge)
    if is_store { code.store(r0, 7) } else { code.load(r(1), r0) }
  })

  grants = Grants(reads: [first_device_page], writes: [1])
  fault: Fault = if is_store { :bad_write(edge + error) } else { :bad_read(edge + error) }
  expect events_of(alone(program, grants), [100_000, 102_000]) == [:killed(0, fault, 0)]
}

fn device_counter() -> Kernel {
  timed_driver((edit code) => {
    code.load(r0, sensor)
    code.add(r0, 3)
    code.store(sensor, r0)
  })
}

test "a lap reads back what the last one stored in a device" {
  watch_device(device_counter(), [100_000, 200_300])
}

test "a deadline that has passed doesn't take the machine back" {
  watch_device(device_counter(), [100_300, each(100_300, 100_100, 50_000, 0, Int.min_value())])
}

test "a device shows a word that the same lap goes on to overwrite" {
  flasher = timed_driver((edit code) => {
    code.store(sensor, r0)
    code.store(sensor, 0)
    code.move(r0, wake_time)
  })

  watch_device(flasher, List.filled_by(400, tick => tick * 2001))
}

test "a deadline may fall at any point while a loop is being found and recorded" {
  // Every other lap is longer, so a recording can run into a deadline that it had expected to beat.
  uneven = timed_driver((edit code) => {
    code.multiply(r0, -1)
    code.add(r0, 1)
    code.when(r0, :equal, each(0, 1), (edit slow) => {
      for _ in 0..10 { slow.load(r(1), sensor) }
      slow.add(wake_time, 300)
    })
  })

  for deadline in 0..3000 { expect run_both_ways(uneven, deadline) is none }
}

// With the timer and the ready queue a lap takes 273 cycles, so each gains one on the timetable.
test "a process that's catching up with its timetable sleeps as soon as it's one cycle early" {
  program = assemble((edit start) => {
    start.move(wake_time, -100)
    start.forever((edit code) => {
      code.add(wake_time, 274)
      code.sleep_until(wake_time)
    })
  })

  expect events_of(alone(program), [24_700 + 50 * each(0..10)], Policy { time_slice: 63 })
    .is_empty()
}

test "a loop whose laps take ages doesn't overflow the runner's sums" {
  program = assemble((edit start) => {
    start.move(r0, 1 << 30)
    start.multiply(r0, r0)
    start.multiply(r0, each(1, 2, 3))
    start.forever((edit code) => {
      code.add(wake_time, r0)
      code.when(wake_time, :less, 0, (edit wrapped) => wrapped.exit())
      code.sleep_until(wake_time)
    })
  })

  expect run_both_ways(Kernel.boot(alone(program)), Int.max_value()) == :exited(0)
}

test "a loop that starts far in the future doesn't overflow the runner's sums" {
  program = assemble((edit start) => {
    start.move(wake_time, 1 << 30)
    start.multiply(wake_time, wake_time)
    start.multiply(wake_time, 7)
    start.forever((edit code) => {
      code.sleep_until(wake_time)
      code.add(wake_time, 1000)
    })
  })

  expect run_both_ways(Kernel.boot(alone(program)), (7 << 60) + 1_000_000) is none
}

// The 16th pause would end at 1 << 63, which wraps, so that one and the rest don't wait at all.
test "a pause whose end has wrapped isn't slept through" {
  program = assemble((edit start) => start.forever((edit code) => {
    code.move(r(1), 1 << 30)
    code.multiply(r(1), 1 << 29)
    code.read_clock(wake_time)
    code.add(wake_time, r(1))
    code.sleep_until(wake_time)
    code.add(r0, 1)
    code.when(r0, :equal, 20, (edit last) => last.exit())
  }))

  expect run_both_ways(Kernel.boot(alone(program)), Int.max_value()) == :exited(0)
}

test "laps that are skipped after a reboot go by the new clock, up to the end of time" {
  (time, pause) = each((0, 0), (5 << 60, 0), (end_of_time - (1 << 58) - 1_000_000_000, 1 << 23))
  program = timed_loop(period: 1000, (edit code) => {
    code.read_clock(r0)
    code.move(r(1), pause)
    code.multiply(r(1), 1 << 30)
    code.add(wake_time, r(1))
  })

  booted = rebooted(alone(program), time)
  watch_device(booted, [if pause == 0 { booted.ledger.clock + 100_500 } else { Int.max_value() }])
}
