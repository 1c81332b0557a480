// The engine's devices, and the addresses of their registers.
import ./engine { Controls, Engine, line_count, ticks_per_second }
import ./grants { Page }
import ./ledger { cycles_per_second }
import ./memory { first_device_page, start_of }
import ./runner { Runner }

// The engine reads its controls and sets its sensors once in each tick.
pub const cycles_per_tick = cycles_per_second / ticks_per_second

pub type Device = pump | valves | tank | panel

pub fn Device.page(self) -> Page { first_device_page + Int(self) }

// The pump. Its sensor's reading has to be corrected by adding the offset.
pub const throttle = start_of(Device.pump.page())
pub const pressure = throttle + 1
pub const pressure_offset = throttle + 2

// The valves. Each line has a register that opens it, and one with its flow in liters a minute.
pub const line_open = start_of(Device.valves.page())
pub const line_flow = line_open + line_count
pub const fill_open = line_flow + line_count
pub const valves_busy = fill_open + 1

// The tank. Its sensor's reading has to be divided by the scale to give liters.
pub const level = start_of(Device.tank.page())
pub const level_scale = level + 1
pub const level_repeated = level + 2  // This is set if the sensor reports twice.

// The gauges on the panel.
pub const liters_gauge = start_of(Device.panel.page())
pub const pressure_gauge = liters_gauge + 1
pub const errors_gauge = liters_gauge + 2

pub fn read_controls(runner: Runner) -> Controls {
  Controls {
    throttle: runner.device_register(throttle),
    is_line_open: [
      runner.device_register(line_open) != 0,
      runner.device_register(line_open + 1) != 0,
    ],
    is_fill_open: runner.device_register(fill_open) != 0,
  }
}

pub fn update_sensors(edit runner: Runner, engine: Engine) {
  runner.set_device_register(pressure, engine.pressure)
  runner.set_device_register(level, engine.water)
  for line in 0..line_count {
    runner.set_device_register(line_flow + line, engine.liters_per_minute(line))
  }
}
