// The programs that run the engine: a driver for each device, and a control loop that has none.
//
//   control ──call──> tank
//           ──call──> valves
//           ──call──> pump ──call──> tank
//           ──send──> panel
//
// A driver is more urgent than its callers, so each call and each answer can be a handoff. The
// panel is the least urgent, so its messages go through the ready queue.
//
// Wherever a driver "trusts" its device, it has a deliberate bug, which an emergency sets off.
import ./assembler { Assembler, assemble }
import ./devices { Device }
import ./engine { full_throttle, line_count }
import ./grants { Endpoint, Grants, Page }
import ./instructions { Register, Status, r, r0, r1, r2, status }
import ./kernel { Image }
import ./ledger { cycles_per_second }
import ./memory { start_of }

// How many times a second the control loop tries to run.
pub type Rate = Int where 1 <= it <= cycles_per_second

// The control loop is always isolated.
pub fn images(rate: Rate, in_kernel: [Device] = []) -> List<Image> {
  drivers = Device.all.map(device => if in_kernel.has(device) {
    driver(device).in_kernel()
  } else {
    driver(device)
  })

  drivers + [control(rate)]
}

fn driver(device: Device) -> Image {
  match device {
    :pump => pump()
    :valves => valves()
    :tank => tank()
    :panel => panel()
  }
}

fn endpoint(device: Device) -> Endpoint { Int(device) }

const pump_ram: Page = 15
const pump_cutoff_liters = 50

// Takes the pressure that's wanted in r0, and answers with the real one.
fn pump() -> Image {
  (wanted, measured, setting, bucket) = (r(4), r(5), r(6), r(7))
  program = assemble((edit start) => {
    start.store(devices.pressure_offset, 0)
    start.serve(endpoint(:pump), (edit code) => {
      // Running dry would wreck the pump, so it stops unless the tank says that there's water.
      code.move(wanted, r0)
      code.call(endpoint(:tank))
      code.when(status, :not_equal, Status.ok.code, (edit unknown) => unknown.move(wanted, 0))
      code.when(r0, :less, pump_cutoff_liters, (edit dry) => dry.move(wanted, 0))

      code.load(measured, devices.pressure)
      code.load(r0, devices.pressure_offset)
      code.add(measured, r0)

      // It counts its readings in buckets of 100 kPa, and trusts that they're in range.
      code.move(bucket, measured)
      code.divide(bucket, 100)
      code.add(bucket, start_of(pump_ram))
      code.load(r0, bucket)
      code.add(r0, 1)
      code.store(bucket, r0)

      // The throttle is set to the pressure that's wanted, plus three times the shortfall.
      code.move(setting, wanted)
      code.subtract(setting, measured)
      code.multiply(setting, 3)
      code.add(setting, wanted)
      code.when(setting, :less, 0, (edit low) => low.move(setting, 0))
      code.when(setting, :greater, full_throttle, (edit high) => high.move(setting, full_throttle))
      code.store(devices.throttle, setting)
      code.move(r0, measured)
    })
  })

  grants = Grants(writes: [Device.pump.page(), pump_ram], calls: [endpoint(:tank)], serves: [
    endpoint(:pump),
  ])

  Image { name: "pump", priority: 3, grants, program }
}

// Takes whether to open each line in r0 and r1, and the fill valve in r2. Answers with the lines'
// flows.
fn valves() -> Image {
  is_busy = r(4)
  program = assemble((edit start) => {
    start.store(devices.valves_busy, 0)
    start.serve(endpoint(:valves), (edit code) => {
      // It waits for the valves, and trusts that they'll soon be ready.
      code.load(is_busy, devices.valves_busy)
      code.repeat_while(
        is_busy,
        :not_equal,
        0,
        (edit wait) => wait.load(is_busy, devices.valves_busy),
      )

      code.store(devices.fill_open, r2)
      for line, register in [r0, r1] {
        code.store(devices.line_open + line, register)
        code.load(register, devices.line_flow + line)
      }
    })
  })

  Image { name: "valves", priority: 3, grants: only(:valves), program }
}

// Answers with the liters in the tank, in r0.
fn tank() -> Image {
  (scale, is_repeated) = (r(4), r(5))
  program = assemble((edit start) => {
    start.store(devices.level_scale, 1000)
    start.serve(endpoint(:tank), (edit code) => {
      code.load(r0, devices.level)
      code.load(scale, devices.level_scale)
      code.divide(r0, scale)  // It trusts that the scale is still set.

      // It answers once for each report, and trusts that there's one report for each call.
      code.load(is_repeated, devices.level_repeated)
      code.when(is_repeated, :not_equal, 0, (edit extra) => {
        extra.store(devices.level_repeated, 0)
        extra.reply()
      })
    })
  })

  Image { name: "tank", priority: 4, grants: only(:tank), program }
}

// Shows r0 to r2 on the gauges.
fn panel() -> Image {
  program = assemble((edit start) => start.serve(endpoint(:panel), (edit code) => {
    code.store(devices.liters_gauge, r0)
    code.store(devices.pressure_gauge, r1)
    code.store(devices.errors_gauge, r2)
  }))

  Image { name: "panel", priority: 1, grants: only(:panel), program }
}

fn only(device: Device) -> Grants { Grants(writes: [device.page()], serves: [endpoint(device)]) }

const working_pressure = 700
const rest_below_liters = 150
const resume_above_liters = 600
const fill_below_liters = 1700
const burst_liters_per_minute = 650
const burst_pause = 20 * cycles_per_second

// The control loop's registers.
const next_pass = r(4)
const now = r(5)
const liters = r(6)
const pressure = r(7)
const has_water = r(8)
const errors = r(9)
const shut_until: [Register; line_count] = [r(10), r(11)]

fn control(rate: Rate) -> Image {
  program = assemble((edit start) => start.forever((edit code) => {
    read_tank(edit code)
    set_valves(edit code)
    set_pump(edit code)

    for i, register in [liters, pressure, errors] { code.move(r(u8(i)), register) }
    code.send(endpoint(:panel))

    code.add(next_pass, cycles_per_second / rate)
    code.sleep_until(next_pass)
  }))

  Image { name: "control", priority: 2, grants: Grants(calls: Device.all.map(endpoint)), program }
}

// The lines rest when the tank is low, until it has enough for a proper attack.
fn read_tank(edit code: Assembler) {
  ask(edit code, :tank, (edit answered) => answered.move(liters, r0))
  code.when(liters, :less, rest_below_liters, (edit low) => low.move(has_water, 0))
  code.when(liters, :greater, resume_above_liters, (edit enough) => enough.move(has_water, 1))
}

// A line with too much flow has burst, and is shut for a while.
fn set_valves(edit code: Assembler) {
  code.read_clock(now)
  for line, register in [r0, r1] {
    code.move(register, has_water)
    code.when(now, :less, shut_until[line], (edit shut) => shut.move(register, 0))
  }

  code.move(r2, 0)
  code.when(liters, :less, fill_below_liters, (edit fill) => fill.move(r2, 1))
  ask(
    edit code,
    :valves,
    (edit answered) => for line, flow in [r0, r1] {
      answered.when(flow, :greater, burst_liters_per_minute, (edit burst) => {
        burst.move(shut_until[line], now)
        burst.add(shut_until[line], burst_pause)
      })
    },
  )
}

fn set_pump(edit code: Assembler) {
  code.move(r0, working_pressure)
  code.multiply(r0, has_water)
  ask(edit code, :pump, (edit answered) => answered.move(pressure, r0))
}

// If the driver is dead, the control loop counts an error and goes on with its last readings.
fn ask(edit code: Assembler, device: Device, on_answer: fn(edit Assembler)) {
  code.call(endpoint(device))
  code.when(status, :not_equal, Status.ok.code, (edit failed) => failed.add(errors, 1))
  code.when(status, :equal, Status.ok.code, on_answer)
}
