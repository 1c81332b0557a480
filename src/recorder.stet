// Follows one lap of the machine, and writes down what it does to registers and memory, as a
// dataflow. Wherever a value decides what happens next, it adds a guard, so any lap that starts
// from the same place and keeps to the guards takes the same path, at the same pace.
//
// Its times are by the clock that programs read, which is the kernel's uptime.
part replays

import ./bounded { Bounded, Full }
import ./dataflow { Operator, Term, Values, constant }
import ./grants { Grants, Word }
import ./instructions {
  Comparison, Instruction, Operand, Register, Status, message_size, no_reply, r, register_count,
  reply_object, status,
}
import ./ledger { Cost }
import ./memory { Address, Memory, is_device, word_count }
import ./process { ProcessId, max_processes }
import ./processor { Context, after_next }
import ./recording { Cell, Load, Recording, Store, Touched, max_device_accesses }

const first_register_cell = 1 + max_processes
const first_word_cell = first_register_cell + max_processes * register_count
const cell_count = first_word_cell + word_count

fn number_of(cell: Cell) -> Int {
  match cell {
    :clock => 0
    :latest_call(process) => 1 + process
    :register(process, register) => first_register_cell + process * register_count + register.number
    :word(address) => first_word_cell + address
  }
}

pub type Recorder {
  pub readonly recording: Recording = Recording.new(),
  started: Int,
  loads: Bounded<Load, max_device_accesses> = Bounded(Load {}),

  // Where each cell is in the recording's list, counting from 1.
  positions: [u8; cell_count] = [0; cell_count],
}
  claim every number, position in @positions {
    position == 0
      or (position <= @recording.cells.size
        and number_of(@recording.cells.items()[position - 1].cell) == number)
  }

  // A lap that has been ruled out stays ruled out.
  claim every method except [playback, touched] {
    @started == old @started and every replay: Replay {
      if @covers(replay) { (old self).covers(replay) }
    }
  }

  claim every method except [playback, touched, instruction, load] { @loads == old @loads }

pub fn Recorder.new(now: Int) -> Recorder { Recorder { started: now } }

pub inline fn Recorder.playback(self) -> edit Recording { @recording }

// Records an instruction that didn't fault. The context is as it was before, and the time is when
// the instruction began.
pub fn Recorder.instruction(
  edit self,
  process: ProcessId,
  instruction: Instruction,
  context: Context,
  now: Int,
) {
  // Every lap that can be skipped goes the same way here, and has the right words afterward.
  claim every replay: Replay {
    if succeeds and @covers(replay) {
      spec before = (old self).cells_in(replay)
      before.goes_like(process, instruction, context)
        and if @has_steady_sensors(replay) {
          @cells_in(replay)
            == before.after(process, instruction, now + Cost.instruction.cycles - @started)
        }
    }
  }

  match instruction {
    :move(to, operand) => @set(process, to, @operand(process, operand))
    :add(to, operand) => @arithmetic(process, to, :add, operand)
    :subtract(to, operand) => @arithmetic(process, to, :subtract, operand)
    :multiply(to, operand) => @arithmetic(process, to, :multiply, operand)
    :divide(to, operand) => @arithmetic(process, to, :divide, operand)
    :load(to, operand) => @set(process, to, @load(@address(process, operand, context), now))
    :store(operand, from) =>
      @store(process, @address(process, operand, context), @operand(process, from), now)
    :read_clock(to) => @set(process, to, @time(now + Cost.instruction.cycles))
    :jump_unless(left, comparison, right, _) => {
      outcome = outcome_of(context.get(left), comparison, context.value(right))
      @recording.flow.guard(@get(process, left), outcome, @operand(process, right))
    }
    :jump(_) | :trap(_) => {}
  }
}

// A sleep has to be as long in every lap, unless it's over before it starts.
pub fn Recorder.sleep(edit self, process: ProcessId, register: Register, time: Word, now: Int) {
  // In every lap that can be skipped, the kernel would choose to wait just if it did in this one.
  claim every replay: Replay {
    if succeeds and @covers(replay) {
      spec before = (old self).cells_in(replay)
      spec wakes = before.get(:register(process, register))
      spec sleeps = wakes > before.time(now - @started)
      @cells_in(replay) == before
        and sleeps == (time > now)
        and if sleeps { wakes == before.time(time - @started) }
    }
  }

  wake_time = @get(process, register)
  if time > now {
    // The second guard doesn't imply the first, since both of its sides can wrap.
    @recording.flow.guard(wake_time, :greater, @time(now))
    @recording.flow.guard(wake_time, :equal, @time(time))
  } else {
    @recording.flow.guard(wake_time, :less_or_equal, @time(now))
  }
}

pub fn Recorder.call_made(edit self, caller: ProcessId) {
  // In every lap, each call has the caller's next reply object.
  claim every replay: Replay {
    if succeeds and @covers(replay) {
      spec before = (old self).cells_in(replay)
      spec latest = Cell.latest_call(caller)
      @cells_in(replay) == before.with_word(latest, before.get(latest) +% max_processes)
    }
  }

  @write(:latest_call(caller), caller, @read(:latest_call(caller)).plus(max_processes))
}

pub fn Recorder.call_refused(edit self, caller: ProcessId) {
  claim every replay: Replay {
    if succeeds and @covers(replay) {
      spec before = (old self).cells_in(replay)
      @cells_in(replay) == before.with_word(:register(caller, status), Status.driver_dead.code)
    }
  }

  @set(caller, status, constant(Status.driver_dead.code))
}

pub fn Recorder.received(edit self, sender: ProcessId, server: ProcessId, is_call: Bool) {
  claim every replay: Replay {
    if succeeds and @covers(replay) {
      spec before = (old self).cells_in(replay)
      spec name = if is_call { before.get(:latest_call(sender)) } else { no_reply }
      @cells_in(replay)
        == before.after_message(sender, server).with_word(:register(server, reply_object), name)
    }
  }

  @copy_message(sender, server)
  @set(server, reply_object, if is_call { @read(:latest_call(sender)) } else { constant(no_reply) })
}

pub fn Recorder.answered(edit self, server: ProcessId, caller: ProcessId) {
  // No lap is skipped unless its answer names the caller's latest call.
  claim every replay: Replay {
    if succeeds and @covers(replay) {
      spec before = (old self).cells_in(replay)
      before.get(:register(server, reply_object)) == before.get(:latest_call(caller))
        and @cells_in(replay) == before.after_message(server, caller)
    }
  }

  @recording.flow.guard(@get(server, reply_object), :equal, @read(:latest_call(caller)))
  @copy_message(server, caller)
}

pub fn Recorder.had_nobody_to_answer(edit self, server: ProcessId) {
  // No lap is skipped in which the server would have tried to answer.
  claim every replay: Replay {
    if succeeds and @covers(replay) {
      (old self).cells_in(replay).get(:register(server, reply_object)) == no_reply
    }
  }

  @recording.flow.guard(@get(server, reply_object), :equal, constant(no_reply))
}

// Ends the lap, so that what it leaves in each cell is the next one's input.
pub fn Recorder.finish(edit self, now: Int) {
  if @current(:clock) is some(start) { @touched(:clock).term = start.plus(now - @started) }

  // A device's register that the lap goes on to store to is an input like any other.
  for i in 0..@loads.size {
    load = @loads.items()[i]
    if @current(:word(load.address)) is some(term) {
      @recording.cells.push(Touched { cell: :word(load.address), input: load.node, term })
    } else {
      @recording.sensor_loads.push(load)
    }
  }

  edit flow = @recording.flow
  for touched in @recording.cells.items() { flow.keep(touched.term) }
  for touched in @recording.cells.items() {
    if touched.input is some(node) and touched.term != Term { node } {
      flow.carry(node, touched.term)
    }
  }

  flow.seal()
}

// A device may change its register at any time, so each load of one is a new input.
fn Recorder.load(edit self, address: Address, now: Int) -> Term {
  claim every replay: Replay {
    if succeeds and @covers(replay) {
      spec before = (old self).cells_in(replay)
      @cells_in(replay) == before
        and if @has_steady_sensors(replay) {
          result.at(replay.values) == before.get(:word(address))
        }
    }
  }

  if not is_device(address) or @current(:word(address)) is not none { return @read(:word(address)) }

  node = @recording.flow.input()
  @loads.push(Load { address, time: now - @started, node })
  Term { node }
}

fn Recorder.store(edit self, process: ProcessId, address: Address, term: Term, now: Int) {
  claim every replay: Replay {
    if succeeds {
      @cells_in(replay)
        == (old self).cells_in(replay).with_word(:word(address), term.at(replay.values))
    }
  }

  @write(:word(address), process, term)
  if is_device(address) {
    @recording.add_store(Store { address, time: now - @started, term })
  }
}

fn Recorder.copy_message(edit self, from: ProcessId, to: ProcessId) {
  claim every replay: Replay {
    if succeeds and @covers(replay) {
      @cells_in(replay) == (old self).cells_in(replay).after_message(from, to)
    }
  }

  for i in 0..message_size { @set(to, r(u8(i)), @get(from, r(u8(i)))) }

  for process in [from, to] { @set(process, status, constant(Status.ok.code)) }
}

fn Recorder.arithmetic(
  edit self,
  process: ProcessId,
  to: Register,
  operator: Operator,
  operand: Operand,
) {
  claim every replay: Replay {
    if succeeds and @covers(replay) {
      spec before = (old self).cells_in(replay)
      @cells_in(replay) == before.after_arithmetic(process, to, operator, operand)
        and (operator is not :divide or before.value(process, operand) != 0)
    }
  }

  (left, right) = (@get(process, to), @operand(process, operand))
  @set(process, to, @recording.flow.combine(left, operator, right))
}

// Every lap has to use the same address, so it has the same grant and takes as long.
fn Recorder.address(edit self, process: ProcessId, operand: Operand, context: Context) -> Address {
  claim if succeeds { result == context.value(operand) }
  claim every replay: Replay {
    if succeeds and @covers(replay) {
      spec before = (old self).cells_in(replay)
      @cells_in(replay) == before and before.value(process, operand) == result
    }
  }

  address = context.value(operand)
  @recording.flow.guard(@operand(process, operand), :equal, constant(address))
  address
}

// Returns a comparison that holds, and that tells which way the given one goes.
fn outcome_of(left: Word, comparison: Comparison, right: Word) -> Comparison {
  match comparison {
    :less | :greater_or_equal => if left < right { :less } else { :greater_or_equal }
    :greater | :less_or_equal => if left > right { :greater } else { :less_or_equal }
    :equal | :not_equal => if left < right {
      :less
    } else if left > right {
      :greater
    } else {
      :equal
    }
  }
}

// The clock's cell holds the time at which the lap began.
fn Recorder.time(edit self, now: Int) -> Term { @read(:clock).plus(now - @started) }

fn Recorder.operand(edit self, process: ProcessId, operand: Operand) -> Term {
  claim every replay: Replay {
    if succeeds and @covers(replay) {
      spec before = (old self).cells_in(replay)
      @cells_in(replay) == before and result.at(replay.values) == before.value(process, operand)
    }
  }

  match operand {
    :register(register) => @get(process, register)
    :constant(word) => constant(word)
  }
}

fn Recorder.get(edit self, process: ProcessId, register: Register) -> Term {
  @read(:register(process, register))
}

fn Recorder.set(edit self, process: ProcessId, register: Register, term: Term) {
  @write(:register(process, register), process, term)
}

fn Recorder.current(self, cell: Cell) -> Term? {
  position = @positions[number_of(cell)]
  if position == 0 { none } else { @recording.cells.items()[position - 1].term }
}

fn Recorder.read(edit self, cell: Cell) -> Term {
  claim every replay: Replay {
    if succeeds and @covers(replay) {
      spec before = (old self).cells_in(replay)
      @cells_in(replay) == before and result.at(replay.values) == before.get(cell)
    }
  }

  if @current(cell) is some(term) { return term }

  node = @recording.flow.input()
  @touch(Touched { cell, input: node, term: Term { node } })
  Term { node }
}

fn Recorder.write(edit self, cell: Cell, writer: ProcessId, term: Term) {
  claim every replay: Replay {
    if succeeds {
      @cells_in(replay) == (old self).cells_in(replay).with_word(cell, term.at(replay.values))
    }
  }

  if @positions[number_of(cell)] == 0 { return @touch(Touched { cell, writer, term }) }

  edit touched = @touched(cell)
  touched.writer = writer
  touched.term = term
}

fn Recorder.touched(self, cell: Cell) -> edit Touched {
  @recording.cells.items()[@positions[number_of(cell)] - 1]
}

fn Recorder.touch(edit self, touched: Touched) {
  @recording.cells.push(touched)
  @positions[number_of(touched.cell)] = u8(@recording.cells.size)
}
