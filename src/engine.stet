// The fire engine's tank, pump and hoses. Water is in milliliters, and pressure in kilopascals.

pub const ticks_per_second = 10
pub const line_count = 2
pub const tank_capacity = 1_800_000
pub const full_throttle = 1000

const hydrant_flow = 2000  // This is for one tick, and comes to 1,200 liters a minute.

// What the drivers have set.
pub data Controls {
  throttle: Int = 0,
  is_line_open: [Bool; line_count] = [false; line_count],
  is_fill_open: Bool = false,
}

// What the engine can't control.
pub data Conditions {
  has_hydrant: Bool = false,
  is_burst: [Bool; line_count] = [false; line_count],
}

pub type Engine {
  pub readonly water: Size = tank_capacity,
  pub readonly pressure: Size = 0,
  pub readonly flows: [Size; line_count] = [0; line_count],  // These are for the last tick.
  speed: Int = 0,
}

pub fn Engine.new() -> Engine { Engine {} }

// Runs for one tick, and returns the water that reached the fire.
pub fn Engine.advance(edit self, controls: Controls, conditions: Conditions) -> Int {
  // A driver can write any word, but the throttle has end stops.
  gap = controls.throttle.clamp(0, full_throttle) - @speed
  @speed += gap.sign() * gap.abs().ceil_div(8)  // Rounding up lets it close the gap.
  @pressure = if @water == 0 { 0 } else { max(@speed - @flows.sum() / 10, 0) }

  var on_the_fire = 0
  for line in 0..line_count {
    outlet = if conditions.is_burst[line] { 60 } else { 30 }
    flow = if controls.is_line_open[line] {
      min((outlet * outlet * @pressure).isqrt(), @water)
    } else {
      0
    }

    @flows[line] = flow
    @water -= flow
    if not conditions.is_burst[line] { on_the_fire += flow }
  }

  if controls.is_fill_open and conditions.has_hydrant {
    @water = min(@water + hydrant_flow, tank_capacity)  // The rest overflows.
  }

  on_the_fire
}

pub fn Engine.liters_per_minute(self, line: Int) -> Int {
  @flows[line] * ticks_per_second * 60 / 1000
}
