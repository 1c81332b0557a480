const both_lines = Controls { throttle: 860, is_line_open: [true, true] }

// Returns the water that reached the fire.
fn Engine.run(edit self, seconds: Int, controls: Controls, conditions: Conditions) -> Int {
  var total = 0
  for _ in 0..seconds * ticks_per_second { total += @advance(controls, conditions) }
  total
}

test "a line gives about 475 liters a minute at 700 kPa" {
  var engine = Engine.new()
  _ = engine.run(10, both_lines, Conditions {})
  expect engine.pressure == 860 - 2 * 794 / 10 and engine.liters_per_minute(1) == 476
}

test "with no hydrant, the fire gets one tank and then the pressure is gone" {
  var engine = Engine.new()
  expect engine.run(200, both_lines, Conditions {}) == tank_capacity
  expect engine.water == 0 and engine.pressure == 0
}

test "the hydrant keeps up with both lines, if the fill valve is open" {
  var engine = Engine.new()
  _ = engine.run(60, both_lines, Conditions { has_hydrant: true })
  expect engine.water < tank_capacity / 2
  _ = engine.run(
    300,
    Controls { ..both_lines, is_fill_open: true },
    Conditions { has_hydrant: true },
  )
  expect engine.water == tank_capacity
}

test "a burst line takes twice the water, and none of it reaches the fire" {
  var engine = Engine.new()
  on_the_fire = engine.run(200, both_lines, Conditions { is_burst: [true, false] })
  expect (on_the_fire - tank_capacity / 3).abs() < 1000
}

test "no setting of the controls makes water from nothing" (steps: List<(Controls, [Bool; 2])>) {
  var engine = Engine.new(), on_the_fire = 0
  for (controls, is_burst) in steps {
    on_the_fire += engine.run(9, controls, Conditions { is_burst })
  }

  expect on_the_fire + engine.water <= tank_capacity
}

test "the pump reaches the speed that's set, and comes to rest" {
  var engine = Engine.new()
  for throttle in [700, 0] {
    _ = engine.run(10, Controls { throttle }, Conditions {})
    expect engine.pressure == throttle
  }
}
