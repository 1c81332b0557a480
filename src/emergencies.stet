// What goes wrong during a fire, and when. Nothing here reaches into the kernel. A driver dies
// because its device glitches and it trusted that device too far.
import random
import ./engine { ticks_per_second }

// Each one starts at a random time between `earliest` and `latest`, in seconds.
pub table Emergency | earliest: Int | news: Str {
  hose_burst        | 5             | "Line 2 bursts."
  hydrant_fails     | 65            | "A water main breaks, and the hydrant runs dry."
  flare_up          | 5             | "The roof catches."
  pump_sensor       | 5             | "The pump's pressure sensor goes wild."
  valve_jam         | 5             | "The valves jam, and never say that they're ready."
  tank_sensor       | 5             | "The tank's sensor loses its scale."
  tank_echo         | 5             | "The tank's sensor reports twice."
}

// Even a calm fire lasts longer than this, so no emergency is missed.
const latest = 130

const hydrant_seconds = 60
const hose_repair_seconds = 15
const main_repair_seconds = 70

pub type Happening = hydrant_connected | emergency(Emergency) | hose_replaced | main_repaired

pub data Planned { tick: Int, happening: Happening }

// Leaving out one emergency doesn't move the others.
pub fn plan(chosen: [Emergency], seed: u64) -> List<Planned> {
  var rng = random.new(seed)
  var planned: List<Planned> = [after(0, hydrant_seconds, :hydrant_connected)]
  for emergency in Emergency.all {
    tick = rng.between(emergency.earliest * ticks_per_second, latest * ticks_per_second)
    if not chosen.has(emergency) { continue }

    planned.push(Planned { tick, happening: :emergency(emergency) })
    if emergency is :hose_burst {
      planned.push(after(tick, hose_repair_seconds, :hose_replaced))
    }

    if emergency is :hydrant_fails {
      planned.push(after(tick, main_repair_seconds, :main_repaired))
    }
  }

  planned
}

fn after(tick: Int, seconds: Int, happening: Happening) -> Planned {
  Planned { tick: tick + seconds * ticks_per_second, happening }
}

test "an emergency keeps its time whatever else is chosen" (seed: u64, chosen: List<Emergency>) {
  everything = plan(Emergency.all, seed)
  expect everything.size == 10 and plan(chosen, seed).all(planned => everything.has(planned))
}
