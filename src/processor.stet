// Runs one process's instructions until it needs the kernel or its time is up.
import ./grants { Endpoint, Grants, Word }
import ./instructions { Instruction, Operand, Register, Syscall, register_count, wrapping_divide }
import ./ledger { Cost, Cycles, Ledger, end_of_time }
import ./memory { Memory, is_device, look_alike, may_read, may_write, stays_within }
import ./policy { longest_span }
import ./process { ProcessId }

pub data Context {
  registers: [Word; register_count] = [0; register_count],
  next_instruction: Int = 0,
}

pub inline fn Context.get(self, register: Register) -> Word { @registers[register.number] }

pub inline fn Context.set(edit self, register: Register, word: Word) {
  @registers[register.number] = word
}

pub inline fn Context.value(self, operand: Operand) -> Word {
  match operand {
    :register(register) => @get(register)
    :constant(word) => word
  }
}

// The reasons for which a process is killed.
pub type Fault =
  | bad_read(address: Word)
  | bad_write(address: Word)
  | bad_endpoint(Endpoint)
  | divide_by_zero
  | past_the_end
  | hung

pub type Stop = deadline | trap(Syscall) | fault(Fault)

// An instruction that starts before the deadline always finishes. One that faults is charged for,
// and changes no register or word of memory. The program's clock counts from `booted_at`.
pub inline fn run(
  process: ProcessId,
  program: [Instruction],
  grants: Grants,
  edit context: Context,
  edit memory: Memory,
  edit ledger: Ledger,
  deadline: Int,
  booted_at: Cycles = 0,
) -> Stop {
  proved require deadline <= end_of_time and deadline - ledger.clock <= longest_span
  proved require booted_at <= min(ledger.clock, deadline)
  claim never panics

  // Whatever the program is, it changes only what it was granted.
  claim stays_within(grants, old memory, memory)

  // It stops at once if its next instruction is a trap, or touches what it wasn't granted.
  claim if (old ledger).clock < deadline
      and program.get((old context).next_instruction) is some(next) {
    if next is :trap(syscall) {
      result == :trap(syscall) and context.registers == (old context).registers
    } else {
      is_granted(next, grants, old context) or result is :fault(_)
    }
  }

  // It stops within one instruction of the deadline.
  claim ledger.clock <= max((old ledger).clock, deadline + Cost.device.cycles)

  // It takes time, and nobody else pays for that.
  claim if (old ledger).clock < deadline { ledger.clock > (old ledger).clock }
  claim every other: ProcessId, cost: Cost {
    other == process or ledger.cycles(other, cost) == (old ledger).cycles(other, cost)
  }

  // The ledger is written once, at the end, so that the loop's counters stay in registers.
  (start, until) = (ledger.clock - booted_at, deadline - booted_at)
  var executed: Size = 0, device_accesses: Size = 0, now = start, stop = Stop.deadline
  while now < until {
    invariant now == start + executed + device_accesses * Cost.device.cycles
    invariant if executed == 0 {
      context == old context and now == start
    } else {
      if program.get((old context).next_instruction) is some(next) {
        next is not :trap(_) and is_granted(next, grants, old context)
      }
    }

    executed += 1
    now += Cost.instruction.cycles
    match execute_next(program, grants, now, edit context, edit memory) {
      :done => {}
      :used_device => {
        device_accesses += 1
        now += Cost.device.cycles
      }
      :stopped(reason) => {
        stop = reason
        break
      }
    }
  }

  // A stop charges an instruction before its device, by `order_in_a_step` in src/ledger.stet.
  ledger.charge(process, :instruction, executed)
  ledger.charge(process, :device, device_accesses)
  stop
}

pub spec fn is_granted(instruction: Instruction, grants: Grants, context: Context) -> Bool {
  match instruction {
    :load(_, address) => may_read(grants, context.value(address))
    :store(address, _) => may_write(grants, context.value(address))
    else => true
  }
}

pub type Effect = done | used_device | stopped(Stop)

inline fn execute_next(
  program: [Instruction],
  grants: Grants,
  now: Int,
  edit context: Context,
  edit memory: Memory,
) -> Effect {
  instruction = program.get(context.next_instruction) else return :stopped(:fault(:past_the_end))
  context.next_instruction += 1

  match instruction {
    :move(to, operand) => context.set(to, context.value(operand))
    :add(to, operand) => context.set(to, context.get(to) +% context.value(operand))
    :subtract(to, operand) => context.set(to, context.get(to) -% context.value(operand))
    :multiply(to, operand) => context.set(to, context.get(to) *% context.value(operand))
    :divide(to, operand) => {
      divisor = context.value(operand)
      if divisor == 0 { return :stopped(:fault(:divide_by_zero)) }
      context.set(to, wrapping_divide(context.get(to), divisor))
    }
    :load(to, operand) => {
      address = context.value(operand)
      word = memory.load(grants, address) else return :stopped(:fault(:bad_read(address)))
      context.set(to, word)
      if is_device(address) { return :used_device }
    }
    :store(operand, from) => {
      address = context.value(operand)
      is_stored = memory.store(grants, address, context.value(from))
      if not is_stored { return :stopped(:fault(:bad_write(address))) }
      if is_device(address) { return :used_device }
    }
    :read_clock(to) => context.set(to, now)
    :jump(target) => context.next_instruction = target
    :jump_unless(left, comparison, right, target) => {
      if not comparison.holds(context.get(left), context.value(right)) {
        context.next_instruction = target
      }
    }
    :trap(syscall) => return :stopped(:trap(syscall))
  }

  :done
}

// No instruction can tell two memories apart by what it wasn't granted.
pub proof fn reads_only_what_is_granted(
  program: [Instruction],
  grants: Grants,
  now: Int,
  context: Context,
  one: Memory,
  another: Memory,
) {
  require look_alike(grants, one, another)

  spec first = after_next(program, grants, now, context, one)
  spec second = after_next(program, grants, now, context, another)
  claim first.effect == second.effect and first.context == second.context
  claim look_alike(grants, first.memory, second.memory)
}

pub data After { effect: Effect, context: Context, memory: Memory }

pub fn after_next(
  program: [Instruction],
  grants: Grants,
  now: Int,
  take context: Context,
  take memory: Memory,
) -> After {
  effect = execute_next(program, grants, now, edit context, edit memory)
  After { effect, context, memory }
}
