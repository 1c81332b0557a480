// Ends the run at an exact cycle, which may be in the middle of a step.
part of kernel

// Runs until exactly that time, for good, and tells of no events. A step that's under way then is
// charged the cycles that it has had, and has no other effect.
pub fn Kernel.stop_at(edit self, time: Int) {
  require @ledger.clock <= time <= end_of_time
  claim @ledger.clock == time

  // A step's length isn't known until it has been taken, so a copy goes ahead, a step at a time.
  var scout = copy self, last_step_ends = @ledger.clock
  while scout.ledger.clock < time {
    _ = scout.run_a_while(if scout.is_idle() { time } else { scout.ledger.clock + 1 })
    if scout.ledger.clock <= time { last_step_ends = scout.ledger.clock }
  }

  while @ledger.clock < last_step_ends { _ = @run_until(last_step_ends) }
  @ledger.charge_part(scout.ledger, time)
}
