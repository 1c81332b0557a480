// The microkernel. It runs processes, handles their traps and faults, and charges for all of it.
// It can't be interrupted, so each of its steps is atomic.
//
// This file has the kernel's state, and what always holds of it. Its parts are in src/kernel/:
//
//   boot      starts the processes
//   steps     runs the machine, by doing the most pressing thing each time
//   syscalls  passes messages, and puts processes to sleep
//   deaths    ends one process
//   panics    ends them all, and reboots
//   stopping  ends the run at an exact cycle
//   laps      records a loop, and skips it
//   rules     defines the words that the claims use
part kernel/boot, kernel/steps, kernel/syscalls, kernel/deaths, kernel/panics, kernel/stopping
part kernel/laps, kernel/rules

import ./bounded { Full }
import ./grants { Access, Endpoint, Grants, Role, Word, endpoint_count, page_count }
import ./instructions { Instruction, Status, Syscall, no_reply, reply_object, status }
import ./ipc { Contexts, Exchange, Received, State, waits_for }
import ./ledger { Bill, Cost, Cycles, Ledger, end_of_time }
import ./memory { Address, DeviceAddress, Memory, is_device, may_read, may_write, stays_within }
import ./policy { Policy, longest_span }
import ./process { Priority, ProcessId, max_processes }
import ./processor { Context, Fault, is_granted }
import ./queue { Queue }
import ./recorder { Cells, Recorder, Replay }
import ./recording { Recording }
import ./scheduler { Scheduler }

// All that's needed to start a process. Its position in the list at boot is its id.
pub data Image {
  name: Text,
  priority: Priority,
  grants: Grants,
  program: List<Instruction>,
  is_in_kernel: Bool = false,
} where not is_in_kernel or grants.pages.all(access => access is :read_write)

// The same driver without isolation. It's granted every page, but no more endpoints than it had.
pub fn Image.in_kernel(take self) -> Image {
  claim result.is_in_kernel and result.grants.endpoints == (old self).grants.endpoints

  grants = Grants { ..@grants, pages: [Access.read_write; page_count] }
  Image { ..self, grants, is_in_kernel: true }
}

// Something unusual that the kernel stops to tell of, in place of keeping a log.
pub type Event =
  | exited(ProcessId)
  | killed(ProcessId, Fault, callers_woken: Int)
  | restarted(ProcessId)
  | reply_refused(ProcessId)
  | panicked(ProcessId, Fault)
  | rebooted

pub type Kernel {
  pub readonly images: List<Image>,
  pub readonly contexts: Contexts = [Context {}; max_processes],
  pub readonly memory: Memory = Memory.new(),
  pub readonly ledger: Ledger = Ledger.new(),
  pub readonly round_trips: Int = 0,
  pub readonly panics: Int = 0,
  policy: Policy,
  exchange: Exchange,
  scheduler: Scheduler,

  // Those that are asleep or due to be restarted, ranked by the uptime.
  alarms: Queue = Queue.new(),
  cycles_since_trap: [Cycles; max_processes] = [0; max_processes],

  // When the processes last started, and when they next will if the machine is down after a panic.
  booted_at: Cycles = 0,
  reboots_at: Int? = none,
}
  // Nobody is lost. A process that isn't waiting for a message is running, ready or asleep, and
  // just one of those. One that is waiting is none of them, and a dead one can only be due to
  // restart.
  claim every process in 0..max_processes {
    if @exchange.states[process] is :dead {
      @scheduler.places(process) == 0 and @alarms.places(process) <= 1
    } else {
      @scheduler.places(process) + @alarms.places(process)
        == Int(@exchange.states[process] is :active)
    }
  }

  // A process that wasn't booted never starts, and is never charged.
  claim @images.size <= max_processes and @ledger.charges_only(@images.size)
  claim every process in @images.size..max_processes {
    @exchange.states[process] is :dead and @alarms.places(process) == 0
  }

  // Calls, answers and panics take time, so their counts can't overflow before the clock does.
  claim @round_trips <= @ledger.clock and @panics <= @ledger.clock
  claim @booted_at <= @ledger.clock
  claim every calls in @exchange.calls_made { calls * max_processes <= @ledger.clock }

  // Nobody's grants change, and nor do the settings.
  claim every method { @images == old @images and @policy == old @policy }

  // The scheduler and the endpoints go by those settings, and by the images' own priorities.
  claim @scheduler.policy == @policy and @exchange.priorities == @scheduler.priorities
  claim every process, image in @images {
    @scheduler.priorities[process] == image.priority
      and @scheduler.is_in_kernel[process] == image.is_in_kernel
  }

  // Nothing that the kernel does opens a call again, once it's over. Calls are numbered afresh
  // after a panic, which ends them all.
  claim every method {
    @panics >= old @panics and every caller: ProcessId, number: Int {
      if @panics == old @panics and (old @exchange).is_over(caller, number) {
        @exchange.is_over(caller, number)
      }
    }
  }

  // While the machine is down, it holds nothing from before the panic.
  claim @reboots_at is none or @is_blank()

  // The clock never goes back. `skip` moves it by its lap's length.
  claim every method except [skip] { @ledger.clock >= (old @ledger).clock }

  // An endpoint's messages go to the one process that may serve it.
  claim every endpoint in 0..endpoint_count {
    every process in 0..max_processes {
      (@exchange.servers[endpoint] == process) == has_role(@images, process, endpoint, :server)
    }
  }

  // Whoever is waiting to be received or answered was granted the endpoint that it used.
  claim every process, state in @exchange.states {
    if state is :sending(_) | :calling(_) | :awaiting(_) {
      has_role(@images, process, @exchange.sent_to[process], :client)
    }
  }

// The clock that programs read and sleep by. The ledger's covers the whole run.
pub fn Kernel.uptime(self) -> Int { @ledger.clock - @booted_at }

// This is what its image says. The scheduler's copy is proved the same, and is quicker to read.
inline fn Kernel.is_in_kernel(self, process: ProcessId) -> Bool { @scheduler.is_in_kernel[process] }

pub fn Kernel.is_between_processes(self) -> Bool { @scheduler.running is none }

// Whether nobody is ready, and no alarm is due.
pub fn Kernel.is_idle(self) -> Bool { @scheduler.is_idle() and @alarm_after(0) > @ledger.clock }

// Returns the time of the alarm that has this many ahead of it, by the ledger's clock. One that's
// too late to fit in a word never rings, so it's as good as none.
pub fn Kernel.alarm_after(self, ahead: Size) -> Int {
  uptime = @alarms.rank_after(ahead) else return Int.max_value()
  uptime.checked_add(@booted_at) else Int.max_value()
}

pub fn Kernel.set_device_register(edit self, address: DeviceAddress, word: Word) {
  @memory.set_device_register(address, word)
}
