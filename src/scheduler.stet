// Decides who has the processor: the most urgent ready process, and equals in turn. The process
// that gets the processor pays for getting it.
import ./ledger { Cost, Ledger }
import ./policy { Policy }
import ./process { Priority, ProcessId, max_processes }
import ./queue { Queue, by_urgency }

pub type Scheduler {
  pub readonly priorities: [Priority; max_processes],
  pub readonly is_in_kernel: [Bool; max_processes],
  pub readonly policy: Policy,
  pub readonly running: ProcessId? = none,
  pub readonly slice_ends: Int = 0,
  ready: Queue = Queue.new(),

  // The process whose grants the processor is enforcing. Being idle doesn't change it, and nor does
  // running a driver that's in the kernel.
  pub readonly loaded: ProcessId? = none,
}
  claim every entry in @ready.waiting() { entry.rank == -Int(@priorities[entry.process]) }

  // Nobody is ready twice, or both running and ready.
  claim every process in 0..max_processes { @places(process) <= 1 }

  // No process runs while a more urgent one is ready.
  claim if @running is some(current) {
    every entry in @ready.waiting() { @priorities[entry.process] <= @priorities[current] }
  }

// How many times the process is running or ready.
pub spec fn Scheduler.places(self, process: Int) -> Int {
  claim result >= Int(@running == process)

  Int(@running == process) + @ready.places(process)
}

// Whether it has everyone that it had before, and the one that was woken, and nobody else.
pub spec fn Scheduler.has_gained(self, before: Scheduler, woken: ProcessId?) -> Bool {
  every process in 0..max_processes {
    @places(process) == before.places(process) + Int(woken == process)
  }
}

pub fn Scheduler.new(
  priorities: [Priority; max_processes],
  is_in_kernel: [Bool; max_processes],
  policy: Policy,
) -> Scheduler {
  Scheduler { priorities, is_in_kernel, policy }
}

pub fn Scheduler.is_idle(self) -> Bool { @running is none and @ready.size == 0 }

// Whether they're the same, apart from the time at which the slice ends.
pub inline fn Scheduler.is_like(self, other: Scheduler) -> Bool {
  @loaded == other.loaded and @running == other.running and @ready.is_like(other.ready)
}

// The running process can't go on.
pub fn Scheduler.block(edit self) {
  claim (old self).has_gained(self, old @running)

  @running = none
}

// Makes a process ready. If it's more urgent than the running one, that one loses the processor.
pub fn Scheduler.wake(edit self, process: ProcessId) {
  proved require @places(process) == 0
  claim @has_gained(old self, process)

  if @running is some(current) and @rank(process) < @rank(current) { @preempt() }
  @ready.add(process, @rank(process))
}

// Wakes a process that has just been given a message. Unless someone more urgent could run, it
// skips the ready queue, and runs on what's left of the sender's time slice.
pub inline fn Scheduler.wake_receiver(edit self, receiver: ProcessId, edit ledger: Ledger) {
  proved require @places(receiver) == 0
  claim @has_gained(old self, receiver)

  // Nobody else pays for it.
  claim every other: ProcessId, cost: Cost {
    other == receiver or ledger.cycles(other, cost) == (old ledger).cycles(other, cost)
  }

  // It's a handoff whenever priorities allow one.
  claim if (old self).may_hand_off_to(receiver) {
    @running == receiver
      and ledger.cycles(receiver, :schedule) == (old ledger).cycles(receiver, :schedule)
  }

  rank = @rank(receiver)
  is_outranked = (@running is some(current) and @rank(current) < rank)
    or (@ready.first() is some(first) and first.rank < rank)

  if is_outranked or not @policy.allows_handoff {
    @wake(receiver)
    return
  }

  @preempt()
  @switch_to(receiver, :handoff, edit ledger)
}

// If the processor is free, gives it to the front of the ready queue.
pub inline fn Scheduler.dispatch(edit self, edit ledger: Ledger) {
  claim @has_gained(old self, none)

  // The processor is left idle only if nobody could run.
  claim if @running is none {
    every process in 0..max_processes { @places(process) == 0 }
  }

  if @running is not none { return }
  next = @ready.pop() else return
  @switch_to(next, :schedule, edit ledger)
  @slice_ends = ledger.clock + @policy.time_slice
}

// Sends the running process to the back of those with its priority.
pub inline fn Scheduler.preempt(edit self) {
  claim @has_gained(old self, none)

  current = @running else return
  @running = none
  @ready.add(current, @rank(current))
}

inline fn Scheduler.switch_to(edit self, process: ProcessId, way: Cost, edit ledger: Ledger) {
  proved require @ready.places(process) == 0
  proved require every entry in @ready.waiting() {
    @priorities[entry.process] <= @priorities[process]
  }

  ledger.charge(process, way)
  if @loaded != process and not @is_in_kernel[process] {
    ledger.charge(process, :space_switch)
    @loaded = process
  }

  @running = process
}

pub spec fn Scheduler.may_hand_off_to(self, receiver: ProcessId) -> Bool {
  @policy.allows_handoff
    and not (@running is some(current) and @priorities[current] > @priorities[receiver])
    and every entry in @ready.waiting() { @priorities[entry.process] <= @priorities[receiver] }
}

fn Scheduler.rank(self, process: ProcessId) -> Int { by_urgency(@priorities[process]) }
