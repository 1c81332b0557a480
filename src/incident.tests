import random { Rng }
import ./early_stop { cycles_per_millisecond }

fn play_with(chosen: [Emergency], seed: u64 = 1) -> Ending {
  play(10, Policy {}, emergencies.plan(chosen, seed))
}

test "the drivers put out a fire" {
  ending = play_with([])
  expect ending.fire.outcome() == :put_out
  expect ending.story.text.contains("00:00.10  Line 2 opens.\n")
  expect ending.story.text.contains("01:00.00  The crew connects a hydrant.\n")
  expect not ending.story.text.contains("Kernel:")

  // Each pass makes four round trips, and there's one pass to a tick.
  expect ending.kernel.round_trips == 4 * ending.ticks
  expect ending.kernel.ledger.clock == ending.ticks * cycles_per_tick
}

table kernel_news(emergency: Emergency) -> List<Text> {
  :pump_sensor                               => [
    "killed pump, which tried to read a register of the valves, and woke 1 caller with an error.",
    "restarted pump.",
  ]
  :valve_jam                                 => ["killed valves, which had hung, and woke 1 caller with an error.", "restarted valves."]
  :tank_sensor                               => [
    "killed tank, which divided by zero, and woke 1 caller with an error.",
    "restarted tank.",
  ]
  :tank_echo                                 => ["refused an answer from tank, whose reply object was no good."]
  :hose_burst or :hydrant_fails or :flare_up => []
}

test "the engine survives each emergency, and the kernel does just what it should" {
  emergency = each(Emergency.all)
  ending = play_with([emergency], seed: each(u64(1), 2, 3))
  news = ending.story.text.lines().filter_map(line => line.cut_text("Kernel: ").1)
  expect ending.story.text.count("Emergency: ") == 1
  expect news.join("\n") == kernel_news(emergency).join("\n")
  expect ending.fire.outcome() == :put_out

  // The control loop hears of each death, and the panel shows it.
  has_died = news.any(line => line.starts_with("killed"))
  expect (ending.kernel.memory.words[devices.errors_gauge] > 0) == has_died
}

// One pass sees the flow, the next shuts the line, and the story notices at the end of that tick.
test "a burst line is shut, and opened again once it has been replaced" {
  expect play_with([:hose_burst]).story.text.lines().filter(line => line.contains("Line 2")) == [
    "00:00.10  Line 2 opens.",
    "01:32.90  Emergency: Line 2 bursts.",
    "01:33.20  Line 2 shuts.",
    "01:53.20  Line 2 opens.",
  ]
}

test "whenever they come, all the emergencies happen, and the fire ends" (seed: u64) {
  story = play_with(Emergency.all, seed).story.text
  expect story.count("Emergency: ") == 7 and story.count("killed") == 3
  expect story.count("restarted") == 3
}

test "with bad enough luck, the house is lost" {
  expect play_with(Emergency.all, seed: 40).story.text.ends_with("The house is lost.\n")
}

// Goes through every emergency, with and without skipping.
fn expect_skipping_alike(booted: Kernel) {
  incidents = [true, false].map(skips_laps => {
    var incident = Incident { runner: Runner(booted, skips_laps) }
    for emergency in Emergency.all {
      for _ in 0..5 { incident.tick() }
      incident.suffer(emergency)
    }

    for _ in 0..10 { incident.tick() }
    incident.runner.catch_up()
    incident
  })

  expect incidents[0].story.text == incidents[1].story.text
  kernel.expect_alike(incidents[0].kernel(), incidents[1].kernel())
}

// The processor has time to spare at 2,000 passes a second, and none at 5,000. At 3,000 the ticks
// fall in the middle of passes, and at 3,900 it can only just keep up with handoffs.
test "skipping laps changes nothing, through every emergency" {
  set_time_limit(120s)
  (rate, allows_handoff) = (each(70, 2000, 3000, 3900, 5000), each(true, false))
  expect_skipping_alike(Kernel.boot(drivers.images(rate), Policy { allows_handoff }))
}

// Each reboot takes three ticks here, and not a hundred.
test "skipping laps changes nothing, through every emergency, with drivers in the kernel" {
  set_time_limit(120s)
  in_kernel = each(Device.all.map(device => List.filled(1, device)) + [Device.all])
  (rate, allows_handoff) = each((70, true), (3000, false), (9000, true))
  policy = Policy { allows_handoff, reboot_delay: 3 * cycles_per_tick }
  expect_skipping_alike(Kernel.boot(drivers.images(rate, in_kernel), policy))
}

test "a fire may end while the machine is down" {
  plan = emergencies.plan([:pump_sensor], seed: 1)
    + [Planned { tick: 1720, happening: :emergency(:tank_sensor) }]
  ending = play(10, Policy {}, plan, in_kernel: [:pump, :tank])
  expect ending.story.text.contains("02:52.00  Kernel: panicked, because tank divided by zero.\n")
  expect not ending.story.text.contains("rebooted") and ending.fire.outcome() == :building_lost
  expect ending.kernel.ledger.clock == ending.ticks * cycles_per_tick
}

test "laps are skipped again soon after a reboot" {
  (rate, allows_handoff) = (each(1000, 10_000), each(true, false))
  plan = emergencies.plan([:valve_jam, :tank_sensor], seed: 1)
  ending = play(rate, Policy { allows_handoff }, plan, in_kernel: Device.all)
  passes = ending.kernel.round_trips / 4
  expect ending.kernel.panics == 2 and ending.laps_skipped > passes * 99 / 100
}

// The story without its last line.
fn Ending.news(self) -> Text {
  lines = @story.text.lines()
  lines[..lines.size - 1].join("\n")
}

test "up to the stop, a run tells what it would have" (
  seed: u64,
  in_kernel: List<Device>,
  time: Milliseconds,
) {
  plan = emergencies.plan(Emergency.all, seed)
  whole = play(7, Policy {}, plan, in_kernel)
  lasted = 100 * whole.ticks
  for stop_after in [time, 1 + time % lasted, 100 + time % whole.ticks * 100, lasted - 1, lasted] {
    stopped = play(7, Policy {}, plan, in_kernel, stop_after)
    if stop_after >= lasted {
      expect stopped.story.text == whole.story.text
      kernel.expect_alike(stopped.kernel, whole.kernel)
      continue
    }

    expect stopped.kernel.ledger.clock == 10_000 * stop_after
    expect whole.story.text.starts_with(stopped.news())

    // The first line that it leaves out is no earlier than the stop.
    lines = stopped.story.text.lines()
    last = lines.size - 1
    expect lines[last].contains("The run is stopped")
    expect lines[last][..8] <= whole.story.text.lines()[last][..8]
  }
}

// For each line of the story's first few ticks, the time by which it has happened. That's the end
// of its step for the kernel's news, and its tick for the rest.
fn times_of_lines(booted: Kernel, plan: [Planned], ticks: Int) -> List<Int> {
  var incident = Incident { runner: Runner(booted) }, times = List<Int>()
  for tick in 1..=ticks {
    incident.runner.catch_up()
    var scout = Runner(incident.kernel())
    devices.update_sensors(edit scout, incident.engine)
    while scout.run_until(tick * cycles_per_tick) is not none {
      times.push(scout.kernel().ledger.clock)
    }

    incident.tick()
    for planned in plan {
      if planned.tick == tick { incident.undergo(planned.happening) }
    }

    times.grow_to(incident.story.text.count("\n"), tick * cycles_per_tick)
  }

  [0] + times  // The engine's arrival comes first.
}

fn just_under_ticks(edit rng: Rng, by_up_to: Int) -> Int {
  (1 + rng.below(2)) * cycles_per_tick - rng.below(by_up_to)
}

test "a stopped story ends just before the first line that hadn't happened by then" (seed: u64) {
  // With these rates and delays, steps that have news are often under way at a tick.
  var rng = random.new(seed)
  rate = [3, 6, 10, 30, 70][rng.below(5)]
  policy = Policy {
    watchdog_limit: just_under_ticks(edit rng, 3000),
    restart_delay: just_under_ticks(edit rng, 25_000),
    reboot_delay: just_under_ticks(edit rng, 100_000),
  }

  in_kernel = Device.all.filter(_ => rng.chance(0.3))
  plan = Emergency.all.map(emergency => {
    Planned { tick: 1 + rng.below(12), happening: :emergency(emergency) }
  })

  whole = play(rate, policy, plan, in_kernel).story.text.lines()
  times = times_of_lines(Kernel.boot(drivers.images(rate, in_kernel), policy), plan, ticks: 25)
  for time in times.filter(time => 0 < time < 24 * cycles_per_tick) {
    near = time / cycles_per_millisecond
    for stop_after in [near / 100 * 100, near - 1, near, near + 1].filter(ms => ms > 0) {
      stopped = play(rate, policy, plan, in_kernel, stop_after)
      told = times.find_where(later => later > stop_after * cycles_per_millisecond) else times.size
      expect stopped.news() == whole[..told].join("\n")
      expect stopped.story.kills == stopped.story.text.count("killed")
      expect stopped.story.panics == stopped.story.text.count("panicked")
      expect stopped.story.panics == stopped.kernel.panics
    }
  }
}

test "a busy machine stops on time, with what it had charged by then" {
  (rate, stop_after) = (each(3000, 3900, 10_000_000), each(1, 99, 100, 101, 257))
  stopped = play(rate, Policy {}, [], stop_after: stop_after)

  // This skips no laps, and never goes past the stop.
  var plain = Incident { runner: Runner(Kernel.boot(drivers.images(rate)), skips_laps: false) }
  for _ in 0..(stop_after - 1) / 100 { plain.tick() }
  devices.update_sensors(edit plain.runner, plain.engine)
  var expected = copy plain.kernel()
  expected.stop_at(10_000 * stop_after)

  expect stopped.kernel.ledger.clock == 10_000 * stop_after
  kernel.expect_alike(stopped.kernel, expected)
}

test "a fire that ends at the stop lets a busy machine finish its step" {
  plan = emergencies.plan([], seed: 1)
  whole = play(5000, Policy {}, plan)
  expect whole.kernel.ledger.clock > whole.ticks * cycles_per_tick

  stopped = play(5000, Policy {}, plan, stop_after: 100 * whole.ticks)
  expect stopped.story.text == whole.story.text
  kernel.expect_alike(stopped.kernel, whole.kernel)
}

fn early(emergency: Emergency) -> List<Planned> {
  [Planned { tick: 1, happening: :emergency(emergency) }]
}

// The tank's driver dies just after 100 ms, so its restart takes from just after 350 ms to 352.
test "a restart is told only once it's over" {
  (stop_after, restarts) = each((351, 0), (352, 0), (353, 1))
  stopped = play(10, Policy {}, early(:tank_sensor), stop_after: stop_after)
  expect stopped.story.kills == 1 and stopped.story.text.count("restarted") == restarts
  expect stopped.kernel.ledger.times(Int(Device.tank), :restart) == restarts
  expect stopped.kernel.ledger.clock == 10_000 * stop_after
}

test "a reboot is told only once it's over, and its restarts are charged in turn" {
  (stop_after, restarts) = each((10_100, 0), (10_103, 1), (10_110, 4), (10_111, 5))
  stopped = play(10, Policy {}, early(:tank_sensor), [:tank], stop_after)
  expect stopped.story.panics == 1 and stopped.story.text.contains("rebooted") == (restarts == 5)
  expect stopped.kernel.ledger.clock == 10_000 * stop_after
  for process in 0..5 {
    expect stopped.kernel.ledger.times(process, :restart) == Int(process < restarts)
  }
}

// The reboot takes from just after 295 ms to 305, and the third tick's news comes after it.
test "a tick is left out from the news of a step that's cut short, and the clock stops on time" {
  stop_after = each(300, 301, 305, 306)
  policy = Policy { reboot_delay: 195 * cycles_per_millisecond }
  plan = early(:tank_sensor) + [Planned { tick: 3, happening: :hydrant_connected }]
  stopped = play(10, policy, plan, [:tank], stop_after)
  expect stopped.news().ends_with(
    if stop_after <= 305 {
      "00:00.20  Line 2 shuts."
    } else {
      "00:00.30  Kernel: rebooted.\n00:00.30  The crew connects a hydrant."
    }
  )

  expect play(10, policy, plan, [:tank]).story.text.starts_with(stopped.news())
  expect stopped.kernel.ledger.clock == 10_000 * stop_after

  // The tick moves the fire all the same.
  expect stopped.fire == play(10, policy, plan, [:tank], stop_after: 399).fire
}

test "a tick is told in full, if the step that's cut short has no news" {
  plan: List<Planned> = [Planned { tick: 1, happening: :hydrant_connected }]
  var busy = Incident { runner: Runner(Kernel.boot(drivers.images(5000))) }
  busy.tick()
  expect busy.kernel().ledger.clock > cycles_per_tick
  expect play(5000, Policy {}, plan, stop_after: 100)
    .news()
    .ends_with("00:00.10  Line 2 opens.\n00:00.10  The crew connects a hydrant.")
}

// The house is lost at 177.6 s, and the reboot takes from 5 ms before that to 5 ms after.
test "a fire that's lost at the stop still tells of the step that's under way" {
  plan = emergencies.plan([:pump_sensor], seed: 1)
    + [Planned { tick: 1720, happening: :emergency(:tank_sensor) }]
  policy = Policy { reboot_delay: 5595 * cycles_per_millisecond }
  whole = play(10, policy, plan, [:pump, :tank])
  expect whole.story.text.ends_with("02:57.60  Kernel: rebooted.\n02:57.60  The house is lost.\n")

  stopped = play(10, policy, plan, [:pump, :tank], each(177_600, 177_601))
  expect stopped.story == whole.story
  kernel.expect_alike(stopped.kernel, whole.kernel)
}

test "a part of a tick doesn't move the water or the fire" {
  plays = [500, 599, 600].map(stop_after => play(10, Policy {}, [], stop_after: stop_after))
  expect plays[1].fire == plays[0].fire and plays[1].engine == plays[0].engine
  expect plays[2].fire != plays[1].fire and plays[2].engine != plays[1].engine
}
