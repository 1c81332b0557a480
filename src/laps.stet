// Skips ahead when the machine is going round in a loop, to exactly where it would have got.
//
// A landmark is all that the kernel's decisions depend on, apart from the words in registers and
// memory. A lap is what happens between two visits to one. It's recorded once, along with guards on
// those words, and every later lap that keeps to the guards is known to go the same way.
part of kernel

// Recording is slow, and a process that goes this many cycles without a trap has probably hung.
const longest_recorded_stretch = 1000

// It's only taken or visited while nobody is running, when there's no time slice to allow for.
data Landmark {
  clock: Int,
  next_instructions: [Int; max_processes],
  cycles_since_trap: [Int; max_processes],
  exchange: Exchange,
  scheduler: Scheduler,
  alarms: Queue,
  ends_idling: Bool,
}

data Lap {
  recording: Recording,
  bill: Bill,
  round_trips: Int,

  // This many alarms ring and are set again in each lap. The others are for some time after it.
  moving_alarms: Size,
}

// Watches for a loop, and skips or records laps of it. Recording runs the machine, so it may end in
// an event.
inline fn Kernel.fast_forward(edit self, deadline: Int) -> Event? {
  moving_alarms = @visit() else {
    // A loop is best entered as it wakes, since deadlines mostly fall while it's idle.
    is_better = @is_idling_over() and not (@landmark is some(landmark) and landmark.ends_idling)
    if @pacer.miss() or is_better { @set_landmark() }
    return none
  }

  if @lap is not none and @skip_laps(moving_alarms, deadline) { return none }
  if not @pacer.should_record(@ledger.clock, deadline) { return none }

  event = @record_lap(deadline)
  if @lap is some(lap) { _ = @skip_laps(lap.moving_alarms, deadline) }
  event
}

fn Kernel.is_idling_over(self) -> Bool {
  @alarms.first() is some(alarm) and alarm.rank == @ledger.clock and @scheduler.is_idle()
}

fn Kernel.set_landmark(edit self) {
  @lap = none
  @pacer.start_lap(@ledger.clock)
  @landmark = Landmark {
    clock: @ledger.clock,
    next_instructions: arrays.map(@contexts, context => context.next_instruction),
    cycles_since_trap: @cycles_since_trap,
    exchange: @exchange,
    scheduler: @scheduler,
    alarms: @alarms,
    ends_idling: @is_idling_over(),
  }
}

// If the machine is at the landmark, returns how many alarms have moved along with the clock.
inline fn Kernel.visit(self) -> Size? {
  landmark = try @landmark
  if not @scheduler.is_like(landmark.scheduler) { return none }
  for process in 0..@images.size {
    if @contexts[process].next_instruction != landmark.next_instructions[process]
        or @cycles_since_trap[process] != landmark.cycles_since_trap[process] {
      return none
    }
  }

  if not @exchange.is_like(landmark.exchange, @images.size) { return none }
  @alarms.count_moved(landmark.alarms, @ledger.clock - landmark.clock)
}

// Runs the machine a step at a time until it's back at the landmark. It keeps no lap if it meets an
// event or the deadline first, or loses its way, or the lap is too intricate.
fn Kernel.record_lap(edit self, deadline: Int) -> Event? {
  hint.no_inline()
  @set_landmark()
  (before, round_trips_before) = (copy @ledger, @round_trips)
  var recorder = Recorder.new(before.clock)
  while @ledger.clock < deadline {
    event = @record_step(edit recorder, deadline) catch Full {} { return none }
    if event is not none { return event }
    if @scheduler.running is some(process) {
      if @cycles_since_trap[process] > longest_recorded_stretch { return none }
      continue
    }

    if @visit() is some(moving_alarms) {
      recording = recorder.finish(@ledger.clock) catch Full {} { return none }
      round_trips = @round_trips - round_trips_before
      @lap = Lap { recording, bill: @ledger.bill_since(before), round_trips, moving_alarms }
      return none
    }

    if @pacer.miss() { return none }
  }

  none
}

// Takes one step, which is one instruction at most, and tells the recorder what it did.
fn Kernel.record_step(edit self, edit recorder: Recorder, deadline: Int) -> Event? {
  process = @scheduler.running
    else return @run_a_while(if @scheduler.is_idle() { deadline } else { @ledger.clock + 1 })
  (context, states, now) = (copy @contexts[process], copy @exchange.states, @ledger.clock)
  worked = @ledger.cycles(process, :instruction)
  if @run_a_while(now + 1) is some(event) { return event }
  if @ledger.cycles(process, :instruction) == worked { return none }  // The timer came first.

  instruction = @images[process].program[context.next_instruction]
  recorder.instruction(process, instruction, context, now + Cost.instruction.cycles)
  if instruction is :trap(syscall) {
    @record_trap(edit recorder, process, syscall, context, states)
  }

  none
}

// The context and the states are from before the trap, so the changes show who got a message.
fn Kernel.record_trap(
  self,
  edit recorder: Recorder,
  process: ProcessId,
  syscall: Syscall,
  context: Context,
  states: [State],
) {
  after = @exchange.states[..@images.size]
  match syscall {
    :call(_) | :send(_) => {
      is_call = syscall is :call(_)
      if after == states[..after.size] { return recorder.call_refused(process) }
      if is_call { recorder.call_made(process) }
      for server in 0..after.size {
        if states[server] is :receiving(_) and after[server] is :active {
          recorder.received(process, server, is_call)
        }
      }
    }
    :receive(_) | :reply | :reply_and_receive(_) => {
      if syscall is :reply_and_receive(_) and context.get(reply_object) == no_reply {
        recorder.had_nobody_to_answer(process)
      }

      for caller in 0..after.size {
        if states[caller] is :awaiting(_) and after[caller] is :active {
          recorder.answered(process, caller)
        }
      }

      for sender in 0..after.size {
        if states[sender] is :calling(_) | :sending(_) and after[sender] != states[sender] {
          recorder.received(sender, process, is_call: after[sender] is :awaiting(_))
        }
      }
    }
    :sleep_until(time) => recorder.sleep(process, time, context.get(time), @ledger.clock)
    :exit => panic("an exit is an event")
  }
}

// Skips as many laps as keep to the guards, and end by the deadline and by any alarm that isn't
// part of the loop. Returns false if there was time for a lap, but the machine is going another
// way.
fn Kernel.skip_laps(edit self, moving_alarms: Size, deadline: Int) -> Bool {
  edit lap = @lap else return false
  if moving_alarms != lap.moving_alarms { return false }

  until = min(deadline, @alarms.rank_after(moving_alarms) else deadline)
  if until - @ledger.clock < lap.bill.length { return true }

  edit recording = lap.recording
  edit flow = recording.flow
  if recording.clock is some(node) { flow.set(node, @ledger.clock) }
  for caller in recording.callers.items() {
    flow.set(caller.node, @exchange.latest_reply_object(caller.process))
  }

  for input in recording.register_inputs.items() {
    flow.set(input.node, @contexts[input.process].get(input.register))
  }

  for input in recording.word_inputs.items() { flow.set(input.node, @memory.words[input.address]) }

  laps = flow.repeat(min((until - @ledger.clock) / lap.bill.length, Size.largest()))
  if laps == 0 { return false }

  for caller in recording.callers.items() {
    @exchange.skip_calls(caller.process, laps * caller.calls)
  }

  for output in recording.register_outputs.items() {
    @contexts[output.process].set(output.register, flow.value(output.term))
  }

  for output in recording.word_outputs.items() {
    is_stored =
      @memory.store(@images[output.writer].grants, output.address, flow.value(output.term))
    if not is_stored { panic("the same store was allowed when it was recorded") }
  }

  @ledger.repeat(lap.bill, laps)
  @round_trips += laps * lap.round_trips
  @alarms.postpone(moving_alarms, laps * lap.bill.length)
  @laps_skipped += laps
  @pacer.skipped(laps, @ledger.clock)
  true
}
