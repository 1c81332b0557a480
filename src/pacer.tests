fn Pacer.misses_until_it_gives_up(edit self) -> Int {
  @start_lap(0)
  var misses = 1
  while not @miss() { misses += 1 }
  misses
}

test "the pacer waits twice as long for each landmark, until a lap has been recorded" {
  var pacer = Pacer.new()
  for expected in [17, 33, 65] { expect pacer.misses_until_it_gives_up() == expected }

  pacer.start_lap(0)
  for _ in 0..20 { expect not pacer.miss() }
  pacer.recorded()
  expect pacer.misses_until_it_gives_up() == 41
}

test "each recording that doesn't pay is followed by a longer rest" {
  var pacer = Pacer.new(), now = 0
  for rest in [100, 200, 400] {
    pacer.start_lap(now)
    expect pacer.should_record(now + 100, deadline: 10_000)
    expect not pacer.should_record(now + 200, deadline: 10_000)
    expect pacer.rests_until == now + 200 + rest
    now = pacer.rests_until
  }
}

test "a recording that paid is followed at once by another, if there's time for a lap" {
  var pacer = Pacer.new()
  expect pacer.should_record(100, deadline: 10_000)
  pacer.skipped(recording_cost + coast_cost, 100, now: 1000)
  expect not pacer.should_record(1000, deadline: 1099) and pacer.should_record(1000, deadline: 1100)
}

test "a rest that would outlast the clock lasts for ever" {
  var pacer = Pacer.new()
  expect pacer.should_record(100, deadline: Int.max_value())
  expect not pacer.should_record(7 << 60, deadline: Int.max_value())
  expect pacer.rests_until == Int.max_value()
}

test "coasts that are too short to pay lead to a rest, however much was saved before" {
  var pacer = Pacer.new()
  pacer.skipped(1_000_000, 100, now: 500)
  for _ in 0..14 { pacer.skipped(1, 100, now: 1000) }
  expect pacer.rests_until == 0
  pacer.skipped(1, 100, now: 1000)
  expect pacer.rests_until == 1100
}
