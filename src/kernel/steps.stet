// Runs the machine. A step rings an alarm, gives out the processor, takes it back, waits, or runs
// one process as far as its next trap.
//
// Each step has to make its charges in the order of `order_in_a_step`, in src/ledger.stet. A stop
// in the middle of a step goes by that list to tell which of them had been made.
part of kernel

// Runs until there's an event, or else until the clock reaches the deadline or the end of time. The
// last step may take it a little further.
pub fn Kernel.run_until(edit self, deadline: Int) -> Event? {
  // Nothing that happens after boot uses the heap.
  claim never allocates
  claim never frees

  // No program can crash the kernel, however long it runs.
  claim never panics

  until = min(deadline, end_of_time)
  while @ledger.clock < until {
    if @run_a_while(until) is some(event) { return event }
  }

  none
}

// Takes steps until there's an event, or the deadline, or nobody is running.
pub fn Kernel.run_a_while(edit self, deadline: Int) -> Event? {
  proved require deadline <= end_of_time

  // A lap is recorded a cycle at a time, which is one step.
  spec is_one_step = deadline == (old @ledger).clock + 1
  claim if is_one_step and result is none and @worker_since(old self) is some(process) {
    @was_lawful(old self, process)
  }

  while @ledger.clock < deadline {
    invariant if is_one_step and (old @scheduler).running is not none and @ledger.clock < deadline {
      identical(self, old self)
    }

    if @step(deadline) is some(event) { return event }
    if @scheduler.running is none { break }
  }

  none
}

// Does the one most pressing thing. Which that is never depends on the deadline, so a run goes the
// same way however it's cut into pieces.
inline fn Kernel.step(edit self, deadline: Int) -> Event? {
  proved require @ledger.clock < deadline <= end_of_time
  claim never panics

  // Memory changes only where the running process may write.
  claim if @memory != old @memory {
    (old @scheduler).running is some(process)
      and @images.get(process) is some(image)
      and stays_within(image.grants, old @memory, @memory)
  }

  // Only a driver in the kernel panics the machine, and only an isolated process is killed.
  claim @has_blamed(old self, result)

  // A reboot starts everyone as the first boot did.
  claim if result is some(:rebooted) { @has_just_booted() }

  // Another process's registers change only if it's restarted, or its wait ends or moves on.
  claim @has_spared_bystanders(old self)

  // Every load is checked against the running process's own grants.
  claim before Memory.load(_, grants, _) {
    (old @scheduler).running is some(process)
      and (old @images).get(process) is some(image)
      and grants == image.grants
  }

  // Only the running process sends, receives or answers, and only in a role that it was granted.
  claim before Exchange.send(_, sender, endpoint, _, _) {
    (old @scheduler).running == sender and has_role(old @images, sender, endpoint, :client)
  }

  claim before Exchange.receive(_, server, endpoint, _) {
    (old @scheduler).running == server and has_role(old @images, server, endpoint, :server)
  }

  claim before Exchange.reply(_, server, _) { (old @scheduler).running == server }

  // Whoever was waiting for a message or an answer, and gets it, has the processor at once, unless
  // handoffs are off or someone more urgent can run.
  claim result is some(:killed(_, _, _) | :exited(_)) or @has_handed_off(old self)

  // There's an event if the next instruction breaks a rule.
  claim if result is none and @worker_since(old self) is some(process) {
    @was_lawful(old self, process)
  }

  claim (old @scheduler).running is none or @ledger.clock > (old @ledger).clock

  now = @ledger.clock
  var until = deadline
  if @alarms.first() is some(alarm) {
    if alarm.rank <= @uptime() { return @ring_alarm() }
    until = @booted_at + min(until - @booted_at, alarm.rank)
  }

  process = @scheduler.running else {
    @scheduler.dispatch(edit @ledger)
    return if @scheduler.running is none { @wait(until) } else { none }
  }

  patience = @policy.watchdog_limit - @cycles_since_trap[process]
  if patience <= 0 {
    // `order_in_a_step` has the timer before the teardowns.
    @ledger.charge(process, :timer)
    return @kill_or_panic(process, :hung)
  }

  if now >= @scheduler.turn.ends {
    @ledger.charge(process, :timer)
    @scheduler.preempt(@ledger.clock)
    return none
  }

  @execute(process, min(until, min(@scheduler.turn.ends, now + patience)))
}

// Nobody can run, so the machine is idle until that time, or until it's due to reboot.
fn Kernel.wait(edit self, until: Int) -> Event? {
  proved require @ledger.clock < until <= end_of_time

  var ends = until
  if @reboots_at is some(time) {
    if time <= @ledger.clock { return @reboot() }
    ends = min(ends, time)
  }

  @ledger.idle_until(ends)
  none
}

// Wakes the first sleeper, or restarts it if it's dead. Its memory and its devices are as it left
// them, so a pump keeps turning while its driver is down.
fn Kernel.ring_alarm(edit self) -> Event? {
  proved require @alarms.size > 0 and @has_room_on_clock()
  claim never panics

  process = @alarms.pop() else panic("an alarm is due")
  @ledger.charge(process, :timer)
  if @exchange.states[process] is not :dead {
    @scheduler.wake(process, @ledger.clock)
    return none
  }

  @ledger.charge(process, :restart)  // `order_in_a_step` has this after the timer.
  @start(process)
  :restarted(process)
}

inline fn Kernel.execute(edit self, process: ProcessId, deadline: Int) -> Event? {
  proved require @scheduler.running == process
  proved require @ledger.clock < deadline <= end_of_time
  proved require deadline - @ledger.clock <= @policy.watchdog_limit - @cycles_since_trap[process]
  claim never panics
  claim @ledger.clock > (old @ledger).clock
  claim if result is none { @was_lawful(old self, process) }
  claim @has_blamed(old self, result) and result is not some(:rebooted)
  claim @has_spared_bystanders(old self)
  claim result is some(:killed(_, _, _) | :exited(_)) or @has_handed_off(old self)

  started = @ledger.clock
  image = @images[process]
  stop = processor.run(
    process,
    image.program,
    image.grants,
    edit @contexts[process],
    edit @memory,
    edit @ledger,
    deadline,
    @booted_at,
  )

  // `order_in_a_step` has the trap after the process's own work, and before all that it leads to.
  match stop {
    :deadline => {
      @cycles_since_trap[process] += @ledger.clock - started
      none
    }
    :trap(syscall) => {
      @enter(process)
      @handle(process, syscall)
    }
    :fault(fault) => {
      @enter(process)
      @kill_or_panic(process, fault)
    }
  }
}

// A driver in the kernel is there already, but the watchdog takes it as a sign of life all the
// same.
inline fn Kernel.enter(edit self, process: ProcessId) {
  proved require @scheduler.running == process

  @cycles_since_trap[process] = 0
  if not @is_in_kernel(process) { @ledger.charge(process, :trap) }
}
