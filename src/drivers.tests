import ./engine { Controls }
import ./kernel { Kernel }
import ./runner { Runner }

// Returns the system before its first pass, with the sensors held at these readings.
fn booted(tank_liters: Int, kilopascals: Int = 0) -> Kernel {
  var kernel = Kernel.boot(images(10))
  kernel.set_device_register(devices.level, tank_liters * 1000)
  kernel.set_device_register(devices.pressure, kilopascals)
  kernel
}

fn controls_after(edit kernel: Kernel, seconds: Int) -> Controls {
  expect kernel.run_until(kernel.ledger.clock + seconds * cycles_per_second) is none
  devices.read_controls(Runner(kernel))
}

test "with a full tank, both lines open and the gauges show the sensors" {
  var kernel = booted(1800, kilopascals: 680)
  expect controls_after(edit kernel, 1)
    == Controls { throttle: 760, is_line_open: [true, true], is_fill_open: false }

  expect kernel.memory.words[devices.liters_gauge..=devices.errors_gauge] == [1800, 680, 0]
  expect kernel.memory.words[start_of(pump_ram) + 6] == 10
}

test "every call and answer is a handoff, and the panel's messages aren't" {
  var kernel = booted(1800)
  _ = controls_after(edit kernel, 1)
  expect kernel.round_trips == 40
  expect [0, 1, 2, 3, 4].map(process => kernel.ledger.times(process, :handoff))
    == [20, 10, 20, 0, 30]
}

test "the lines rest when the tank is low, until it has refilled" {
  var kernel = booted(1800)
  for (tank_liters, is_open) in [
    (601, true),
    (150, true),
    (149, false),
    (600, false),
    (601, true),
  ] {
    kernel.set_device_register(devices.level, tank_liters * 1000)
    expect controls_after(edit kernel, 1) == Controls {
      throttle: if is_open { full_throttle } else { 0 },
      is_line_open: [is_open, is_open],
      is_fill_open: true,
    }
  }
}

test "a line with too much flow is shut for 20 seconds" {
  var kernel = booted(1800)
  kernel.set_device_register(devices.line_flow + 1, 651)
  expect controls_after(edit kernel, 1).is_line_open == [true, false]
  kernel.set_device_register(devices.line_flow + 1, 0)
  expect controls_after(edit kernel, 19).is_line_open == [true, false]
  expect controls_after(edit kernel, 2).is_line_open == [true, true]
}

test "the pump stops while it can't learn the tank's level" {
  var kernel = booted(1800)
  expect controls_after(edit kernel, 1).throttle == full_throttle
  kernel.set_device_register(devices.level_scale, 0)
  expect kernel.run_until(2 * cycles_per_second) == :killed(2, :divide_by_zero, 1)
  expect kernel.run_until(kernel.ledger.clock + 10_000) is none
  expect devices.read_controls(Runner(kernel)).throttle == 0
}
