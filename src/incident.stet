// Plays out a fire. The machine runs for a tenth of a second, the water and the fire catch up, and
// so on until the fire is over or the run is stopped.
import ./devices { Device }
import ./drivers { Rate }
import ./emergencies { Emergency, Happening, Planned }
import ./engine { Conditions, Controls, Engine, line_count, ticks_per_second }
import ./fire { Fire, Outcome }
import ./kernel { Event, Kernel }
import ./ledger { cycles_per_second, end_of_time }
import ./policy { Policy }
import ./runner { Runner }
import ./story { Story }

const cycles_per_tick = cycles_per_second / ticks_per_second
const cycles_per_millisecond = cycles_per_second / 1000
const wild_offset = 65_000  // With this, the pump driver's bucket is in the valves' page.
const ticks_between_gauges = 20 * ticks_per_second

pub type Milliseconds = Int where 1 <= it <= 3_600_000

pub type Incident {
  pub readonly fire: Fire = Fire.new(),
  pub readonly story: Story = Story.new(),
  runner: Runner,
  engine: Engine = Engine.new(),
  controls: Controls = Controls {},
  conditions: Conditions = Conditions {},
  ticks: Int = 0,
  stops_at: Int = end_of_time,

  // The machine shortly before the stop, which the runner's last step may overshoot. It's boxed so
  // that a run with no stop doesn't pay for its size.
  before_stop: Box<Kernel>? = none,

  // The story just before the news of a step that ended after the stop. It goes back to this,
  // unless the fire turns out to be over in time.
  story_at_stop: Story? = none,
}

pub fn play(
  rate: Rate,
  policy: Policy,
  plan: [Planned],
  in_kernel: [Device] = [],
  stop_after: Milliseconds? = none,
) -> Incident {
  kernel = Kernel.boot(drivers.images(rate, in_kernel), policy) catch _ {
    panic("the drivers fit, and each serves its own endpoint")
  }

  var incident = Incident { runner: Runner(kernel) }
  if stop_after is some(milliseconds) { incident.stops_at = milliseconds * cycles_per_millisecond }
  incident.tell("The engine arrives at a house fire, with a full tank.")
  while incident.ticks < incident.last_tick() {
    incident.tick()
    for planned in plan {
      if planned.tick == incident.ticks { incident.undergo(planned.happening) }
    }

    if incident.fire.outcome() is some(outcome) {
      incident.finish(outcome)
      return incident
    }
  }

  incident.stop()
  incident
}

pub fn Incident.kernel(self) -> read Kernel { @runner.kernel() }

fn Incident.last_tick(self) -> Int { @stops_at / cycles_per_tick }

fn Incident.tell(edit self, news: Str) {
  @runner.catch_up()
  @story.tell(@kernel(), news)
}

fn Incident.tell_event(edit self, event: Event) {
  if @kernel().ledger.clock > @stops_at { @story_at_stop = @story }
  @story.tell_event(@kernel(), event)
}

fn Incident.tick(edit self) {
  devices.update_sensors(edit @runner, @engine)
  @ticks += 1
  if @ticks == @last_tick() { @prepare_to_stop() }
  while @runner.run_until(@ticks * cycles_per_tick) is some(event) { @tell_event(event) }

  @take_controls()
  @fire.advance(@engine.advance(@controls, @conditions))
  if @ticks % ticks_between_gauges == 0 {
    @runner.catch_up()
    @story.show_gauges(@kernel(), @fire)
  }
}

fn Incident.undergo(edit self, happening: Happening) {
  match happening {
    :emergency(emergency) => @suffer(emergency)
    :hydrant_connected => {
      @conditions.has_hydrant = true
      @tell("The crew connects a hydrant.")
    }
    :main_repaired => {
      @conditions.has_hydrant = true
      @tell("The hydrant has water again.")
    }
    :hose_replaced => {
      @conditions.is_burst[1] = false
      @tell("The crew replaces the burst hose.")
    }
  }
}

fn Incident.suffer(edit self, emergency: Emergency) {
  @tell("Emergency: {emergency.news}")
  match emergency {
    :hose_burst => @conditions.is_burst[1] = true
    :hydrant_fails => @conditions.has_hydrant = false
    :flare_up => @fire.flare_up()
    :pump_sensor => @runner.set_device_register(devices.pressure_offset, wild_offset)
    :valve_jam => @runner.set_device_register(devices.valves_busy, 1)
    :tank_sensor => @runner.set_device_register(devices.level_scale, 0)
    :tank_echo => @runner.set_device_register(devices.level_repeated, 1)
  }
}

fn Incident.take_controls(edit self) {
  before = replace(edit @controls, devices.read_controls(@runner))
  for line in 0..line_count {
    is_open = @controls.is_line_open[line]
    if is_open != before.is_line_open[line] {
      @tell("Line {line + 1} {if is_open { "opens" } else { "shuts" }}.")
    }
  }
}

fn Incident.finish(edit self, outcome: Outcome) {
  @tell(match outcome {
    :put_out => "The fire is out, with {@fire.percent_saved()}% of the house saved."
    :building_lost => "The house is lost."
  })
}

fn Incident.prepare_to_stop(edit self) {
  @runner.catch_up()

  // A step that was under way at the last tick may have passed the stop already.
  if @kernel().ledger.clock <= @stops_at { @before_stop = Box.of(@kernel()) }
}

// Runs the part of a tick that's left, which doesn't move the water or the fire.
fn Incident.stop(edit self) {
  devices.update_sensors(edit @runner, @engine)
  @prepare_to_stop()
  while @runner.run_until(@stops_at) is some(event) { @tell_event(event) }
  if @story_at_stop.take() is some(story) { @story = story }

  var kernel = @before_stop.take() else panic("no step is as long as a tick")
  kernel.stop_at(@stops_at)
  @story.tell(kernel, "The run is stopped, with {@fire.percent_saved()}% of the house left.")
  @runner = Runner(kernel)
}
