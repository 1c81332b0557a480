// What the kernel does for runner.stet, which skips ahead when the machine goes round in a loop.
//
// A landmark is all that the kernel's decisions depend on, apart from the words in registers and
// memory. A lap is what happens between two visits to one. It's recorded once, along with guards on
// those words, and every later lap that keeps to the guards is known to go the same way.
part of kernel

// Recording is slow, and a process that goes this many cycles without a trap has probably hung.
const longest_recorded_stretch = 1000

// A landmark is only taken or visited between processes, so whoever runs next gets a new slice. The
// waits in the ready queue do carry over, and can end a turn. So a visit also compares how soon
// each ready process is due, unless it has no equal, and `clock` is what the landmark's are counted
// from.
pub type Landmark {
  pub readonly is_waking: Bool,
  clock: Cycles,
  uptime: Int,
  next_instructions: [Int; max_processes],
  cycles_since_trap: [Cycles; max_processes],
  exchange: Exchange,
  scheduler: Scheduler,
  alarms: Queue,
}

// What a lap does, apart from what's in its recording.
pub data Lap {
  bill: Bill,
  round_trips: Int,

  // This many alarms ring and are set again in each lap. The others are for some time after it.
  moving_alarms: Size,
} where 0 <= round_trips <= bill.length

pub fn Kernel.landmark(self) -> Landmark {
  proved require @is_between_processes()

  var next_instructions = [0; max_processes]
  for process, context in @contexts { next_instructions[process] = context.next_instruction }
  Landmark {
    is_waking: @is_waking(),
    clock: @ledger.clock,
    uptime: @uptime(),
    next_instructions,
    cycles_since_trap: @cycles_since_trap,
    exchange: @exchange,
    scheduler: @scheduler,
    alarms: @alarms,
  }
}

// Whether an alarm is about to ring, with nobody ready.
pub fn Kernel.is_waking(self) -> Bool {
  @alarms.first() is some(alarm) and alarm.rank == @uptime() and @scheduler.is_idle()
}

// If the machine is at the landmark, returns how many alarms have moved along with the clock.
pub inline fn Kernel.visit(self, landmark: Landmark) -> Size? {
  proved require @is_between_processes()

  // Everyone is at the same instruction, and waiting for the same thing.
  claim if result is not none {
    every process in 0..@images.size {
      @contexts[process].next_instruction == landmark.next_instructions[process]
        and @cycles_since_trap[process] == landmark.cycles_since_trap[process]
        and @exchange.states[process] == landmark.exchange.states[process]
        and @scheduler.places(process) == landmark.scheduler.places(process)
    }
  }

  if not @scheduler.is_like(@ledger.clock, landmark.scheduler, landmark.clock) { return none }
  for process in 0..@images.size {
    if @contexts[process].next_instruction != landmark.next_instructions[process]
        or @cycles_since_trap[process] != landmark.cycles_since_trap[process] {
      return none
    }
  }

  if not @exchange.is_like(landmark.exchange, @images.size) { return none }
  @alarms.count_moved(landmark.alarms, @uptime() - landmark.uptime)
}

// Takes one step, which is one instruction at most, and tells the recorder what it did. It fails if
// the lap has become too long or too intricate to record.
pub fn Kernel.record_step(edit self, edit recorder: Recorder, deadline: Int) -> Event? {
  proved require @ledger.clock < deadline <= end_of_time

  // In every lap that the recording lets be skipped, this instruction keeps to the rules.
  claim if succeeds and result is none and @worker_since(old self) is some(process) {
    every replay: Replay {
      if recorder.covers(replay) {
        (old self).would_allow(process, (old recorder).cells_in(replay))
      }
    }
  }

  if @is_idle() { return @run_a_while(deadline) }
  process = @scheduler.running else return @run_a_while(@ledger.clock + 1)
  if @cycles_since_trap[process] > longest_recorded_stretch { fail Full {} }

  (context, states, now) = (copy @contexts[process], copy @exchange.states, @uptime())
  worked = @ledger.cycles(process, :instruction)
  if @run_a_while(@ledger.clock + 1) is some(event) { return event }
  if @ledger.cycles(process, :instruction) == worked { return none }  // The timer came first.

  instruction = @images[process].program[context.next_instruction]
  recorder.instruction(process, instruction, context, now)
  if instruction is :trap(syscall) {
    @record_trap(edit recorder, process, syscall, context, states)
  }

  none
}

// The context and the states are from before the trap, so the changes show who got a message.
fn Kernel.record_trap(
  self,
  edit recorder: Recorder,
  process: ProcessId,
  syscall: Syscall,
  context: Context,
  states: [State],
) {
  spec name = context.get(reply_object)
  spec named = ProcessId(name.floor_mod(max_processes))
  proved require states.size == max_processes
  proved require if is_answer(syscall, name) {
    states[named] is :awaiting(_) and @exchange.states[named] is :active
  }

  claim every replay: Replay {
    if succeeds and recorder.covers(replay) and syscall is :reply | :reply_and_receive(_) {
      spec before = (old recorder).cells_in(replay)
      before.get(:register(process, reply_object))
        == if is_answer(syscall, name) { before.get(:latest_call(named)) } else { no_reply }
    }
  }

  after = @exchange.states[..@images.size]
  match syscall {
    :call(_) | :send(_) => {
      is_call = syscall is :call(_)
      if after == states[..after.size] { return recorder.call_refused(process) }
      if is_call { recorder.call_made(process) }
      for server in 0..after.size {
        if states[server] is :receiving(_) and after[server] is :active {
          recorder.received(process, server, is_call)
        }
      }
    }
    :receive(_) | :reply | :reply_and_receive(_) => {
      if syscall is :reply_and_receive(_) and context.get(reply_object) == no_reply {
        recorder.had_nobody_to_answer(process)
      }

      spec unanswered = recorder
      for caller in 0..after.size {
        invariant every replay: Replay {
          if recorder.covers(replay) {
            spec before = (old recorder).cells_in(replay)
            unanswered.covers(replay)
              and recorder.cells_in(replay).has_names_of(before)
              and if is_answer(syscall, name) and named < caller {
                before.get(:register(process, reply_object)) == before.get(:latest_call(named))
              }
          }
        }

        if states[caller] is :awaiting(_) and after[caller] is :active {
          recorder.answered(process, caller)
        }
      }

      spec answered = recorder
      for sender in 0..after.size {
        invariant every replay: Replay {
          if recorder.covers(replay) { answered.covers(replay) }
        }

        if states[sender] is :calling(_) | :sending(_) and after[sender] != states[sender] {
          recorder.received(sender, process, is_call: after[sender] is :awaiting(_))
        }
      }
    }
    :sleep_until(time) => recorder.sleep(process, time, context.get(time), @uptime())
    :exit => panic("an exit is an event")
  }
}

// Makes the lap that starts here the recording's current one, apart from its sensors.
pub fn Kernel.load_inputs(self, edit recording: Recording) {
  for touched in recording.cells.items() {
    node = touched.input else continue
    recording.flow.set(node, match touched.cell {
      :clock => @uptime()
      :latest_call(process) => @exchange.latest_reply_object(process)
      :register(process, register) => @contexts[process].get(register)
      :word(address) => @memory.words[address]
    })
  }
}

// Moves on by the laps that the recording has made since `load_inputs`.
pub fn Kernel.skip(edit self, lap: Lap, recording: Recording, laps: Int) {
  require laps > 0, @reboots_at is none
  proved require lap.bill.charges_only(@images.size)

  // It wakes, blocks and kills nobody, and takes as long as the laps did.
  claim @scheduler.differs_only_in_waits(old @scheduler)
  claim @exchange.states == (old @exchange).states
  claim @ledger.clock == (old @ledger).clock + laps * lap.bill.length

  // Memory changes only where the lap's writer may write.
  claim every address: Address {
    @memory.words[address] == (old @memory).words[address]
      or may_be_stored(@images, recording, address)
  }

  @ledger.repeat(lap.bill, laps)
  for touched in recording.cells.items() {
    writer = touched.writer else continue
    word = recording.flow.last_value(touched.term)
    match touched.cell {
      :clock => panic("only the ledger moves the clock")
      :latest_call(process) => {
        if word > @ledger.clock {
          panic("reply objects' names grow more slowly than the clock")
        }

        @exchange.skip_calls(process, latest_reply_object: word)
      }
      :register(process, register) => @contexts[process].set(register, word)
      :word(address) => if not @memory.store(@images[writer].grants, address, word) {
        panic("the same store was allowed when it was recorded")
      }
    }
  }

  @round_trips += laps * lap.round_trips
  @alarms.postpone(lap.moving_alarms, laps * lap.bill.length)
  @scheduler.postpone(laps * lap.bill.length)
}
