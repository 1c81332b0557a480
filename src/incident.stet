// Plays out a fire. The machine runs for a tenth of a second, the water and the fire catch up, and
// so on until the fire is over or the run is stopped.
import ./devices { Device, cycles_per_tick }
import ./drivers { Rate }
import ./early_stop { EarlyStop, Milliseconds }
import ./emergencies { Emergency, Happening, Planned }
import ./engine { Conditions, Controls, Engine, line_count, ticks_per_second }
import ./fire { Fire, Outcome }
import ./kernel { Kernel }
import ./policy { Policy }
import ./runner { Runner }
import ./story { Story }

const wild_offset = 65_000  // With this, the pump driver's bucket is in the valves' page.
const ticks_between_gauges = 20 * ticks_per_second

// A fire that's being played.
type Incident {
  runner: Runner,
  stop: EarlyStop? = none,
  ticks: Int = 0,
  engine: Engine = Engine.new(),
  controls: Controls = Controls {},
  conditions: Conditions = Conditions {},
  fire: Fire = Fire.new(),
  story: Story = Story.new(),
}

// How things stood when the fire was over, or the run was stopped.
pub data Ending {
  kernel: Kernel,
  fire: Fire,
  story: Story,

  // No report shows these, but tests check them.
  ticks: Int,
  engine: Engine,
  laps_skipped: Int,
}

pub fn play(
  rate: Rate,
  policy: Policy,
  plan: [Planned],
  in_kernel: [Device] = [],
  stop_after: Milliseconds? = none,
) -> Ending {
  kernel = Kernel.boot(drivers.images(rate, in_kernel), policy) catch _ {
    panic("the drivers fit, and each serves its own endpoint")
  }

  var incident = Incident { runner: Runner(kernel), stop: stop_after.map(EarlyStop.after) }
  incident.tell("The engine arrives at a house fire, with a full tank.")
  while incident.has_time_for_a_tick() {
    incident.tick()
    for planned in plan {
      if planned.tick == incident.ticks { incident.undergo(planned.happening) }
    }

    if incident.fire.outcome() is some(outcome) { return incident.finish(outcome) }
  }

  incident.stop_early()
}

fn Incident.kernel(self) -> read Kernel { @runner.kernel() }

fn Incident.has_time_for_a_tick(self) -> Bool {
  not (@stop is some(stop) and stop.is_within_a_tick_of(@ticks * cycles_per_tick))
}

fn Incident.tell(edit self, news: Str) {
  @runner.catch_up()
  @story.tell(@kernel(), news)
}

// Runs the machine until the next tick, or the stop if that's sooner, and tells the kernel's news.
inline fn Incident.run_machine(edit self) {
  devices.update_sensors(edit @runner, @engine)
  var deadline = (@ticks + 1) * cycles_per_tick
  if edit @stop is some(stop) {
    deadline = min(deadline, stop.time)
    stop.before_running(edit @runner, deadline)
  }

  while @runner.run_until(deadline) is some(event) {
    if edit @stop is some(stop) { stop.before_news(@runner.kernel(), @story) }
    @story.tell_event(@kernel(), event)
  }
}

fn Incident.tick(edit self) {
  @run_machine()
  @ticks += 1
  @take_controls()
  @fire.advance(@engine.advance(@controls, @conditions))
  if @ticks % ticks_between_gauges == 0 {
    @runner.catch_up()
    @story.show_gauges(@kernel(), @fire)
  }
}

fn Incident.undergo(edit self, happening: Happening) {
  match happening {
    :emergency(emergency) => @suffer(emergency)
    :hydrant_connected => {
      @conditions.has_hydrant = true
      @tell("The crew connects a hydrant.")
    }
    :main_repaired => {
      @conditions.has_hydrant = true
      @tell("The hydrant has water again.")
    }
    :hose_replaced => {
      @conditions.is_burst[1] = false
      @tell("The crew replaces the burst hose.")
    }
  }
}

fn Incident.suffer(edit self, emergency: Emergency) {
  @tell("Emergency: {emergency.news}")
  match emergency {
    :hose_burst => @conditions.is_burst[1] = true
    :hydrant_fails => @conditions.has_hydrant = false
    :flare_up => @fire.flare_up()
    :pump_sensor => @runner.set_device_register(devices.pressure_offset, wild_offset)
    :valve_jam => @runner.set_device_register(devices.valves_busy, 1)
    :tank_sensor => @runner.set_device_register(devices.level_scale, 0)
    :tank_echo => @runner.set_device_register(devices.level_repeated, 1)
  }
}

fn Incident.take_controls(edit self) {
  before = replace(edit @controls, devices.read_controls(@runner))
  for line in 0..line_count {
    is_open = @controls.is_line_open[line]
    if is_open != before.is_line_open[line] {
      @tell("Line {line + 1} {if is_open { "opens" } else { "shuts" }}.")
    }
  }
}

fn Incident.finish(edit self, outcome: Outcome) -> Ending {
  @tell(match outcome {
    :put_out => "The fire is out, with {@fire.percent_saved()}% of the house saved."
    :building_lost => "The house is lost."
  })

  @ending(@kernel())
}

// The part of a tick that's left doesn't move the water or the fire.
fn Incident.stop_early(edit self) -> Ending {
  @run_machine()
  stop = @stop.take() else panic("only a stop leaves no time for a tick")
  kernel = stop.go_back(edit @story)
  @story.tell(kernel, "The run is stopped, with {@fire.percent_saved()}% of the house left.")
  @ending(kernel)
}

fn Incident.ending(self, take kernel: Kernel) -> Ending {
  Ending {
    kernel,
    fire: @fire,
    story: @story,
    ticks: @ticks,
    engine: @engine,
    laps_skipped: @runner.laps_skipped,
  }
}
