// Plays out a fire. The machine runs for a tenth of a second, the water and the fire catch up, and
// so on until the fire is over.
import ./devices { Device }
import ./drivers { Rate }
import ./emergencies { Emergency, Happening, Planned }
import ./engine { Conditions, Controls, Engine, line_count, ticks_per_second }
import ./fire { Fire, Outcome }
import ./kernel { Kernel }
import ./ledger { cycles_per_second }
import ./policy { Policy }
import ./runner { Runner }
import ./story { Story }

const cycles_per_tick = cycles_per_second / ticks_per_second
const wild_offset = 65_000  // With this, the pump driver's bucket is in the valves' page.
const ticks_between_gauges = 20 * ticks_per_second

pub type Incident {
  pub readonly fire: Fire = Fire.new(),
  pub readonly story: Story = Story.new(),
  pub readonly kills: Int = 0,
  runner: Runner,
  engine: Engine = Engine.new(),
  controls: Controls = Controls {},
  conditions: Conditions = Conditions {},
  ticks: Int = 0,
}

pub fn play(rate: Rate, policy: Policy, plan: [Planned], in_kernel: [Device] = []) -> Incident {
  kernel = Kernel.boot(drivers.images(rate, in_kernel), policy) catch _ {
    panic("the drivers fit, and each serves its own endpoint")
  }

  var incident = Incident { runner: Runner(kernel) }
  incident.tell("The engine arrives at a house fire, with a full tank.")
  loop {
    incident.tick()
    for planned in plan {
      if planned.tick == incident.ticks { incident.undergo(planned.happening) }
    }

    if incident.fire.outcome() is some(outcome) {
      incident.finish(outcome)
      return incident
    }
  }
}

pub fn Incident.kernel(self) -> read Kernel { @runner.kernel() }

fn Incident.tell(edit self, news: Str) {
  @runner.catch_up()
  @story.tell(@kernel(), news)
}

fn Incident.tick(edit self) {
  devices.update_sensors(edit @runner, @engine)
  @ticks += 1
  while @runner.run_until(@ticks * cycles_per_tick) is some(event) {
    if event is :killed(_, _, _) { @kills += 1 }
    @story.tell_event(@kernel(), event)
  }

  @take_controls()
  @fire.advance(@engine.advance(@controls, @conditions))
  if @ticks % ticks_between_gauges == 0 {
    @runner.catch_up()
    @story.show_gauges(@kernel(), @fire)
  }
}

fn Incident.undergo(edit self, happening: Happening) {
  match happening {
    :emergency(emergency) => @suffer(emergency)
    :hydrant_connected => {
      @conditions.has_hydrant = true
      @tell("The crew connects a hydrant.")
    }
    :main_repaired => {
      @conditions.has_hydrant = true
      @tell("The hydrant has water again.")
    }
    :hose_replaced => {
      @conditions.is_burst[1] = false
      @tell("The crew replaces the burst hose.")
    }
  }
}

fn Incident.suffer(edit self, emergency: Emergency) {
  @tell("Emergency: {emergency.news}")
  match emergency {
    :hose_burst => @conditions.is_burst[1] = true
    :hydrant_fails => @conditions.has_hydrant = false
    :flare_up => @fire.flare_up()
    :pump_sensor => @runner.set_device_register(devices.pressure_offset, wild_offset)
    :valve_jam => @runner.set_device_register(devices.valves_busy, 1)
    :tank_sensor => @runner.set_device_register(devices.level_scale, 0)
    :tank_echo => @runner.set_device_register(devices.level_repeated, 1)
  }
}

fn Incident.take_controls(edit self) {
  before = replace(edit @controls, devices.read_controls(@runner))
  for line in 0..line_count {
    is_open = @controls.is_line_open[line]
    if is_open != before.is_line_open[line] {
      @tell("Line {line + 1} {if is_open { "opens" } else { "shuts" }}.")
    }
  }
}

fn Incident.finish(edit self, outcome: Outcome) {
  @tell(match outcome {
    :put_out => "The fire is out, with {@fire.percent_saved()}% of the house saved."
    :building_lost => "The house is lost."
  })
}
