// Each quotient here is exactly halfway between two figures, or a cycle to either side of that.

type Figure = Int where 0 <= it < 1000

// The largest bench has 10^15 round trips, and under 6 × 10^17 cycles.
type Scale = Int where 1 <= it <= 500_000_000_000_000

test "a percentage is the nearest, with a half going up" (tenths: Figure, scale: Scale) {
  offset = each(-1, 0, 1)
  nearest = tenths + Int(offset >= 0)
  expect percent((2 * tenths + 1) * scale + offset, 2000 * scale)
    == "{nearest / 10}.{nearest % 10}%"
}

test "the cycles for each round trip are the nearest, with a half going up" (
  cycles: Figure,
  scale: Scale,
) {
  offset = each(-1, 0, 1)
  expect for_each_trip((2 * cycles + 1) * scale + offset, 2 * scale)
    == "{cycles + Int(offset >= 0)}"
}
