// What a process may do, in the words that the kernel's claims use.
part of kernel

spec fn has_role(images: [Image], process: Int, endpoint: Endpoint, role: Role) -> Bool {
  0 <= process < images.size and images[process].grants.endpoints[endpoint] == role
}

spec fn may_use(images: [Image], process: ProcessId, syscall: Syscall) -> Bool {
  match syscall {
    :call(endpoint) | :send(endpoint) => has_role(images, process, endpoint, :client)
    :receive(endpoint) | :reply_and_receive(endpoint) =>
      has_role(images, process, endpoint, :server)
    :reply | :sleep_until(_) | :exit => true
  }
}

spec fn Kernel.next_instruction(self, process: ProcessId) -> Instruction? {
  (try @images.get(process)).program.get(@contexts[process].next_instruction)
}

// The process that was running, if it has run an instruction since.
spec fn Kernel.worker_since(self, before: Kernel) -> ProcessId? {
  process = try before.scheduler.running
  if @ledger.cycles(process, :instruction) == before.ledger.cycles(process, :instruction) {
    none
  } else {
    process
  }
}

// Whether the process's next instruction kept to its grants, and any answer that it gave got
// through.
spec fn Kernel.was_lawful(self, before: Kernel, process: ProcessId) -> Bool {
  if before.next_instruction(process) is some(instruction) {
    is_granted(instruction, before.images[process].grants, before.contexts[process])
      and if instruction is :trap(syscall) { @was_lawful_trap(before, process, syscall) }
  }
}

spec fn Kernel.was_lawful_trap(self, before: Kernel, process: ProcessId, syscall: Syscall) -> Bool {
  name = before.contexts[process].get(reply_object)
  may_use(before.images, process, syscall)
    and if is_answer(syscall, name) { @has_answered(before, process, name) }
}

spec fn is_answer(syscall: Syscall, name: Word) -> Bool {
  syscall is :reply or (syscall is :reply_and_receive(_) and name != no_reply)
}

spec fn Kernel.has_answered(self, before: Kernel, server: ProcessId, name: Word) -> Bool {
  caller = name.floor_mod(max_processes)
  before.exchange.states[caller] == :awaiting(server) and @exchange.states[caller] is :active
}

// Whether the process's next instruction would keep to the rules, if the cells held these words. It
// has to keep to its grants, and an answer has to name an open call that this process received.
spec fn Kernel.would_allow(self, process: ProcessId, cells: Cells) -> Bool {
  instruction = @next_instruction(process) else return false
  name = cells.get(:register(process, reply_object))
  match instruction {
    :load(_, address) => may_read(@images[process].grants, cells.value(process, address))
    :store(address, _) => may_write(@images[process].grants, cells.value(process, address))
    :trap(syscall) => may_use(@images, process, syscall)
      and if is_answer(syscall, name) {
        any caller, state in @exchange.states {
          state == :awaiting(process) and name == cells.get(:latest_call(caller))
        }
      }
    else => true
  }
}

spec fn may_be_stored(images: [Image], recording: Recording, address: Address) -> Bool {
  any touched in recording.cells.items() {
    touched.cell == :word(address)
      and touched.writer is some(writer)
      and images.get(writer) is some(image)
      and may_write(image.grants, address)
  }
}

// A step begins before the end of time, and reaches any trap or death well within 1,000 cycles.
spec fn Kernel.has_room_on_clock(self) -> Bool { @ledger.clock <= end_of_time + 1000 }

spec fn Kernel.has_handed_off(self, before: Kernel) -> Bool {
  every process in 0..max_processes {
    if before.exchange.states[process] is :receiving(_) | :awaiting(_)
        and @exchange.states[process] is :active
        and @scheduler.may_hand_off_to(process) {
      @scheduler.running == process
    }
  }
}

spec fn Kernel.has_spared_bystanders(self, before: Kernel) -> Bool {
  every process in 0..max_processes {
    before.scheduler.running == process
      or @exchange.states[process] != before.exchange.states[process]
      or @contexts[process] == before.contexts[process]
  }
}

// Whether a kill or a panic was the running process's doing, and is the right one of the two.
// Nothing else counts as a panic, and a panic leaves every word 0, in the devices too.
spec fn Kernel.has_blamed(self, before: Kernel, event: Event?) -> Bool {
  @panics == before.panics + Int(event is some(:panicked(_, _))) and match event {
    some(:killed(process, _, _)) =>
      before.scheduler.running == process and not @scheduler.is_in_kernel[process]
    some(:panicked(process, _)) => before.scheduler.running == process
      and @scheduler.is_in_kernel[process]
      and @reboots_at is not none
      and every address: Address { @memory.words[address] == 0 }
    else => true
  }
}

// Whether there's no call, reply object, alarm, loaded space or word of RAM. The hardware may have
// set its devices' registers.
spec fn Kernel.has_no_past(self) -> Bool {
  @scheduler.loaded is none
    and (every process in 0..max_processes {
      @exchange.calls_made[process] == 0 and @alarms.places(process) == 0
    })
    and every address: Address { is_device(address) or @memory.words[address] == 0 }
}

spec fn Kernel.is_blank(self) -> Bool {
  @has_no_past() and every process in 0..max_processes { @exchange.states[process] is :dead }
}

// Whether everyone is ready to run its first instruction, with clear registers, at time 0.
spec fn Kernel.has_just_booted(self) -> Bool {
  @has_no_past()
    and @uptime() == 0
    and @reboots_at is none
    and @scheduler.running is none
    and every process in 0..@images.size {
      @exchange.states[process] is :active
        and @contexts[process] == Context {}
        and @cycles_since_trap[process] == 0
    }
}
