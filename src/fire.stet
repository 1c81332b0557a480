// A burning building. Heat is in watts, and energy in joules.
import ./engine { ticks_per_second }

const fuel = 1_100_000_000

// With no water, the fire doubles in about 140 seconds.
const growth_ticks = 2000
const cooling_per_milliliter = 4

pub type Fire { pub readonly heat: Size = 6_500_000, burned: Int = 0 }

pub type Outcome = put_out | building_lost

pub fn Fire.new() -> Fire { Fire {} }

// Burns for one tick.
pub fn Fire.advance(edit self, milliliters: Int) {
  @burned = min(@burned + @heat.ceil_div(ticks_per_second), fuel)
  @heat = max(@heat + @heat / growth_ticks - milliliters * cooling_per_milliliter, 0)
}

pub fn Fire.flare_up(edit self) { @heat += 1_000_000 }

// This is 0 if the house is lost.
pub fn Fire.percent_saved(self) -> Int { 100 - 100 * @burned / fuel }

// While there's heat, fuel is used up, so every fire ends one way or the other.
pub fn Fire.outcome(self) -> Outcome? {
  if @burned == fuel { :building_lost } else if @heat == 0 { :put_out } else { none }
}

fn fought_with(milliliters: Int) -> Outcome {
  var fire = Fire.new()
  loop {
    if fire.outcome() is some(outcome) { return outcome }
    fire.advance(milliliters)
  }
}

test "it takes both lines to put the fire out" {
  expect fought_with(0) == :building_lost and fought_with(790) == :building_lost
  expect fought_with(2 * 790) == :put_out
}
