fn play_with(chosen: [Emergency], seed: u64 = 1) -> Incident {
  play(10, Policy {}, emergencies.plan(chosen, seed))
}

test "the drivers put out a fire" {
  incident = play_with([])
  expect incident.fire.outcome() == :put_out
  expect incident.story.text.contains("00:00.10  Line 2 opens.\n")
  expect incident.story.text.contains("01:00.00  The crew connects a hydrant.\n")
  expect not incident.story.text.contains("Kernel:")

  // Each pass makes four round trips, and there's one pass to a tick.
  expect incident.kernel().round_trips == 4 * incident.ticks
  expect incident.kernel().ledger.clock == incident.ticks * cycles_per_tick
}

table kernel_news(emergency: Emergency) -> List<Text> {
  :pump_sensor                               => [
    "killed pump, which tried to read a register of the valves, and woke 1 caller with an error.",
    "restarted pump.",
  ]
  :valve_jam                                 => ["killed valves, which had hung, and woke 1 caller with an error.", "restarted valves."]
  :tank_sensor                               => [
    "killed tank, which divided by zero, and woke 1 caller with an error.",
    "restarted tank.",
  ]
  :tank_echo                                 => ["refused an answer from tank, whose reply object was no good."]
  :hose_burst or :hydrant_fails or :flare_up => []
}

test "the engine survives each emergency, and the kernel does just what it should" {
  emergency = each(Emergency.all)
  incident = play_with([emergency], seed: each(u64(1), 2, 3))
  news = incident.story.text.lines().filter_map(line => line.cut_text("Kernel: ").1)
  expect incident.story.text.count("Emergency: ") == 1
  expect news.join("\n") == kernel_news(emergency).join("\n")
  expect incident.fire.outcome() == :put_out

  // The control loop hears of each death, and the panel shows it.
  has_died = news.any(line => line.starts_with("killed"))
  expect (incident.kernel().memory.words[devices.errors_gauge] > 0) == has_died
}

// One pass sees the flow, the next shuts the line, and the story notices at the end of that tick.
test "a burst line is shut, and opened again once it has been replaced" {
  expect play_with([:hose_burst]).story.text.lines().filter(line => line.contains("Line 2")) == [
    "00:00.10  Line 2 opens.",
    "01:32.90  Emergency: Line 2 bursts.",
    "01:33.20  Line 2 shuts.",
    "01:53.20  Line 2 opens.",
  ]
}

test "whenever they come, all the emergencies happen, and the fire ends" (seed: u64) {
  story = play_with(Emergency.all, seed).story.text
  expect story.count("Emergency: ") == 7 and story.count("killed") == 3
  expect story.count("restarted") == 3
}

test "with bad enough luck, the house is lost" {
  expect play_with(Emergency.all, seed: 40).story.text.ends_with("The house is lost.\n")
}

// Goes through every emergency, with and without skipping.
fn expect_skipping_alike(booted: Kernel) {
  incidents = [true, false].map(skips_laps => {
    var incident = Incident { runner: Runner(booted, skips_laps) }
    for emergency in Emergency.all {
      for _ in 0..5 { incident.tick() }
      incident.suffer(emergency)
    }

    for _ in 0..10 { incident.tick() }
    incident.runner.catch_up()
    incident
  })

  expect incidents[0].story.text == incidents[1].story.text
  kernel.expect_alike(incidents[0].kernel(), incidents[1].kernel())
}

// The processor has time to spare at 2,000 passes a second, and none at 5,000. At 3,000 the ticks
// fall in the middle of passes, and at 3,900 it can only just keep up with handoffs.
test "skipping laps changes nothing, through every emergency" {
  set_time_limit(120s)
  (rate, allows_handoff) = (each(70, 2000, 3000, 3900, 5000), each(true, false))
  expect_skipping_alike(Kernel.boot(drivers.images(rate), Policy { allows_handoff }))
}

// Each reboot takes three ticks here, and not a hundred.
test "nor does it with drivers in the kernel" {
  set_time_limit(120s)
  in_kernel = each(Device.all.map(device => List.filled(1, device)) + [Device.all])
  (rate, allows_handoff) = each((70, true), (3000, false), (9000, true))
  policy = Policy { allows_handoff, reboot_delay: 3 * cycles_per_tick }
  expect_skipping_alike(Kernel.boot(drivers.images(rate, in_kernel), policy))
}

test "a fire may end while the machine is down" {
  plan = emergencies.plan([:pump_sensor], seed: 1)
    + [Planned { tick: 1720, happening: :emergency(:tank_sensor) }]
  incident = play(10, Policy {}, plan, in_kernel: [:pump, :tank])
  expect incident.story.text.contains("02:52.00  Kernel: panicked, because tank divided by zero.\n")
  expect not incident.story.text.contains("rebooted") and incident.fire.outcome() == :building_lost
  expect incident.kernel().ledger.clock == incident.ticks * cycles_per_tick
}

test "laps are skipped again soon after a reboot" {
  (rate, allows_handoff) = (each(1000, 10_000), each(true, false))
  plan = emergencies.plan([:valve_jam, :tank_sensor], seed: 1)
  incident = play(rate, Policy { allows_handoff }, plan, in_kernel: Device.all)
  passes = incident.kernel().round_trips / 4
  expect incident.kernel().panics == 2 and incident.runner.laps_skipped > passes * 99 / 100
}
