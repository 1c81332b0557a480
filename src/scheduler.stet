// Decides who has the processor: the most urgent ready process, and equals in turn. The process
// that gets the processor pays for getting it.
//
// A turn ends at the earlier of two deadlines:
// - The end of the time slice. Only the ready queue gives a new slice, and a handoff passes it on.
// - The time when the next equal in line is due, after waiting as long as a slice. The slice alone
//   wouldn't do, since a more urgent server may get a new one on every call, and hand it to its
//   client.
import ./ledger { Cost, Cycles, Ledger }
import ./policy { Policy }
import ./process { Priority, ProcessId, max_processes }
import ./queue { Queue, by_urgency }

// The earlier deadline can't change while a process runs, and the kernel needs it at every step. So
// `ends` is worked out once, as the process gets the processor.
pub data Turn { ends: Cycles = 0, slice_ends: Cycles = 0 }

pub type Scheduler {
  pub readonly priorities: [Priority; max_processes],
  pub readonly is_in_kernel: [Bool; max_processes],
  pub readonly policy: Policy,
  pub readonly running: ProcessId? = none,
  pub readonly turn: Turn = Turn {},
  ready: Queue = Queue.new(),

  // When each ready process is due, which is a slice after it joined the queue. It's set again when
  // the process moves up to be next in line among its equals, and ends no turn until then.
  due_at: [Cycles; max_processes] = [0; max_processes],

  // The process whose grants the processor is enforcing. Being idle doesn't change it, and nor does
  // running a driver that's in the kernel.
  pub readonly loaded: ProcessId? = none,
}
  claim every entry in @ready.waiting() { entry.rank == -Int(@priorities[entry.process]) }

  // Nobody is ready twice, or both running and ready.
  claim every process in 0..max_processes { @places(process) <= 1 }

  // No process runs while a more urgent one is ready.
  claim if @running is some(current) {
    every entry in @ready.waiting() { @priorities[entry.process] <= @priorities[current] }
  }

// How many times the process is running or ready.
pub spec fn Scheduler.places(self, process: Int) -> Int {
  claim result >= Int(@running == process)

  Int(@running == process) + @ready.places(process)
}

// Whether it has everyone that it had before, and the one that was woken, and nobody else.
pub spec fn Scheduler.has_gained(self, before: Scheduler, woken: ProcessId?) -> Bool {
  every process in 0..max_processes {
    @places(process) == before.places(process) + Int(woken == process)
  }
}

pub fn Scheduler.new(
  priorities: [Priority; max_processes],
  is_in_kernel: [Bool; max_processes],
  policy: Policy,
) -> Scheduler {
  Scheduler { priorities, is_in_kernel, policy }
}

pub fn Scheduler.is_idle(self) -> Bool { @running is none and @ready.size == 0 }

// Whether this is now as the earlier one was then, apart from when the turn and its slice end.
pub inline fn Scheduler.is_like(self, now: Cycles, earlier: Scheduler, then: Cycles) -> Bool {
  @loaded == earlier.loaded
    and @running == earlier.running
    and @ready.is_like(earlier.ready)
    and @ready.entries[..@ready.size].all(entry => {
      @time_until_due(entry.process, now) == earlier.time_until_due(entry.process, then)
        or @has_no_equal(entry.process)
    })
}

// Such a process ends nobody's turn, however long it waits.
fn Scheduler.has_no_equal(self, process: ProcessId) -> Bool {
  @priorities.count(priority => priority == @priorities[process]) == 1
}

// One that's overdue has the same effect, by however much.
fn Scheduler.time_until_due(self, process: ProcessId, now: Cycles) -> Int {
  max(@due_at[process] - now, 0)
}

// Moves the waits along with the clock, when laps are skipped.
pub fn Scheduler.postpone(edit self, amount: Int) {
  claim @differs_only_in_waits(old self)

  for entry in @ready.entries[..@ready.size] { @due_at[entry.process] += amount }
}

pub spec fn Scheduler.differs_only_in_waits(self, other: Scheduler) -> Bool {
  self == Scheduler { ..other, due_at: @due_at }
}

// The running process can't go on.
pub fn Scheduler.block(edit self) {
  claim (old self).has_gained(self, old @running)

  @running = none
}

// Makes a process ready. If it's more urgent than the running one, that one loses the processor.
pub inline fn Scheduler.wake(edit self, process: ProcessId, now: Cycles) {
  proved require @places(process) == 0
  claim @has_gained(old self, process)

  if @running is some(current) and @rank(process) < @rank(current) { @preempt(now) }
  @make_ready(process, now)
}

// Makes several ready, in order of their ids, while the processor is free.
pub fn Scheduler.wake_all(edit self, is_woken: [Bool; max_processes], now: Cycles) {
  proved require @running is none
  proved require every process, woken in is_woken { not woken or @places(process) == 0 }
  claim @running is none and every process, woken in is_woken {
    @places(process) == (old self).places(process) + Int(woken)
  }

  for process, woken in is_woken {
    invariant @running is none and every other in 0..max_processes {
      @places(other) == (old self).places(other) + Int(other < process and is_woken[other])
    }

    if woken { @wake(process, now) }
  }
}

// Wakes a process that has just been given a message. Unless someone more urgent could run, it
// skips the ready queue, and runs on what's left of the sender's time slice. It does so even if its
// own turn is over, and the kernel's next step then makes it give way.
pub inline fn Scheduler.wake_receiver(edit self, receiver: ProcessId, edit ledger: Ledger) {
  proved require @places(receiver) == 0
  claim @has_gained(old self, receiver)

  // Nobody else pays for it.
  claim every other: ProcessId, cost: Cost {
    other == receiver or ledger.cycles(other, cost) == (old ledger).cycles(other, cost)
  }

  // It's a handoff whenever priorities allow one.
  claim if (old self).may_hand_off_to(receiver) {
    @running == receiver
      and ledger.cycles(receiver, :schedule) == (old ledger).cycles(receiver, :schedule)
  }

  rank = @rank(receiver)
  is_outranked = (@running is some(current) and @rank(current) < rank)
    or (@ready.first() is some(first) and first.rank < rank)

  if is_outranked or not @policy.allows_handoff {
    @wake(receiver, ledger.clock)
    return
  }

  @preempt(ledger.clock)
  @switch_to(receiver, :handoff, edit ledger)
  @turn.ends = if @ready_equal(receiver) is some(equal) {
    min(@turn.slice_ends, @due_at[equal])
  } else {
    @turn.slice_ends
  }
}

// If the processor is free, gives it to the front of the ready queue.
pub inline fn Scheduler.dispatch(edit self, edit ledger: Ledger) {
  claim @has_gained(old self, none)

  // The processor is left idle only if nobody could run.
  claim if @running is none {
    every process in 0..max_processes { @places(process) == 0 }
  }

  if @running is not none { return }
  next = @ready.pop() else return
  @switch_to(next, :schedule, edit ledger)
  slice_ends = ledger.clock + @policy.time_slice
  @turn = Turn { ends: slice_ends, slice_ends }
  if @ready_equal(next) is some(equal) { @due_at[equal] = slice_ends }
}

// Sends the running process to the back of those with its priority.
pub inline fn Scheduler.preempt(edit self, now: Cycles) {
  claim @has_gained(old self, none)

  current = @running else return
  @running = none
  @make_ready(current, now)
}

inline fn Scheduler.make_ready(edit self, process: ProcessId, now: Cycles) {
  proved require @places(process) == 0
  proved require if @running is some(current) { @priorities[process] <= @priorities[current] }

  @ready.add(process, @rank(process))
  @due_at[process] = now + @policy.time_slice
}

inline fn Scheduler.switch_to(edit self, process: ProcessId, way: Cost, edit ledger: Ledger) {
  proved require @ready.places(process) == 0
  proved require every entry in @ready.waiting() {
    @priorities[entry.process] <= @priorities[process]
  }

  // These two have to be in the order of `order_in_a_step`, in src/ledger.stet.
  ledger.charge(process, way)
  if @loaded != process and not @is_in_kernel[process] {
    ledger.charge(process, :space_switch)
    @loaded = process
  }

  @running = process
}

// The first of its equals that are ready, given that nobody more urgent is.
inline fn Scheduler.ready_equal(self, process: ProcessId) -> ProcessId? {
  if @ready.first() is some(first) and first.rank == @rank(process) { first.process } else { none }
}

pub spec fn Scheduler.may_hand_off_to(self, receiver: ProcessId) -> Bool {
  @policy.allows_handoff
    and not (@running is some(current) and @priorities[current] > @priorities[receiver])
    and every entry in @ready.waiting() { @priorities[entry.process] <= @priorities[receiver] }
}

fn Scheduler.rank(self, process: ProcessId) -> Int { by_urgency(@priorities[process]) }
