// Ends the running process, when it breaks a rule or exits.
part of kernel

fn Kernel.kill_or_panic(edit self, process: ProcessId, fault: Fault) -> Event {
  proved require @scheduler.running == process and @has_room_on_clock()
  claim never panics
  claim @has_spared_bystanders(old self) and @has_blamed(old self, result)

  if not @is_in_kernel(process) { return @kill(process, fault) }
  @go_down()
  :panicked(process, fault)
}

fn Kernel.kill(edit self, process: ProcessId, fault: Fault) -> Event {
  proved require @scheduler.running == process and @has_room_on_clock()
  claim @has_spared_bystanders(old self)

  // It will be restarted.
  claim @exchange.states[process] is :dead and @alarms.places(process) == 1

  callers_woken = @tear_down(process)
  @alarms.add(process, @uptime() + @policy.restart_delay)
  :killed(process, fault, callers_woken)
}

// Ends the running process, and returns how many were waiting for it.
fn Kernel.tear_down(edit self, process: ProcessId) -> Int {
  proved require @scheduler.running == process and @has_room_on_clock()
  claim @ledger.clock == (old @ledger).clock + Cost.teardown.cycles
  claim @has_spared_bystanders(old self)

  // Everyone who was waiting for it is in the ready queue, with an error.
  claim @exchange.states[process] is :dead and @scheduler.running is none
  claim every other in 0..max_processes {
    if waits_for((old @exchange).states[other], process) {
      @scheduler.places(other) == 1 and @contexts[other].get(status) == Status.driver_dead.code
    }
  }

  @ledger.charge(process, :teardown)
  @scheduler.block()
  is_woken = @exchange.kill(process, edit @contexts)
  @scheduler.wake_all(is_woken, @ledger.clock)
  is_woken.count(woken => woken)
}
