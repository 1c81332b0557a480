test "the drivers put out a fire" {
  incident = play(10, Policy {})
  expect incident.fire.outcome() == :put_out
  expect incident.story.text.contains("00:00.10  Line 2 opens.\n")
  expect incident.story.text.contains("01:00.00  The crew connects a hydrant.\n")
  expect not incident.story.text.contains("Kernel:")

  // Each pass makes four round trips, and there's one pass to a tick.
  expect incident.kernel.round_trips == 4 * incident.ticks
  expect incident.kernel.ledger.clock == incident.ticks * cycles_per_tick
}
