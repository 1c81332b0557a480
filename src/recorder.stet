// Follows one lap of the machine, and writes down what it does to registers and memory, as a
// dataflow. Wherever a value decides what happens next, it adds a guard, so any lap that starts
// from the same place and keeps to the guards takes the same path, at the same pace.
import ./bounded { Bounded, Full }
import ./dataflow { Dataflow, Node, Operator, Term, constant }
import ./grants { Word }
import ./instructions {
  Comparison, Instruction, Operand, Register, Status, message_size, no_reply, r, register_count,
  reply_object, status,
}
import ./memory { Address, word_count }
import ./process { ProcessId, max_processes }
import ./processor { Context }

// Something that holds a word.
pub type Cell =
  | clock
  | latest_call(ProcessId)  // The reply object of the last call that the process made.
  | register(ProcessId, Register)
  | word(Address)

const first_register_cell = 1 + max_processes
const first_word_cell = first_register_cell + max_processes * register_count

fn Cell.number(self) -> Int {
  match self {
    :clock => 0
    :latest_call(process) => 1 + process
    :register(process, register) => first_register_cell + process * register_count + register.number
    :word(address) => first_word_cell + address
  }
}

// A lap that touches more cells than this isn't skipped.
const max_cells = 96

pub data Input { cell: Cell = :clock, node: Node = 0 }
pub data Output { cell: Cell = :clock, writer: ProcessId = 0, term: Term = Term {} }

pub type Recording {
  pub flow: Dataflow = Dataflow.new(),

  // The cells that are read before they're written, and those that may end up changed.
  pub readonly inputs: Bounded<Input, max_cells> = Bounded(Input {}),
  pub readonly outputs: Bounded<Output, max_cells> = Bounded(Output {}),
}

pub fn Recording.new() -> Recording { Recording {} }

pub unique type Recorder {
  started: Int,
  recording: Recording = Recording {},

  // What each cell that has been touched holds now, and where that is in the list, counting from 1.
  touched: Bounded<Output, max_cells> = Bounded(Output {}),
  positions: [u8; first_word_cell + word_count] = [0; first_word_cell + word_count],
}

pub fn Recorder.new(now: Int) -> Recorder { Recorder { started: now } }

// Records an instruction that didn't fault. The context is as it was before, and the time is when
// the instruction ended.
pub fn Recorder.instruction(
  edit self,
  process: ProcessId,
  instruction: Instruction,
  context: Context,
  now: Int,
) {
  match instruction {
    :move(to, operand) => @set(process, to, @operand(process, operand))
    :add(to, operand) => @arithmetic(process, to, :add, operand)
    :subtract(to, operand) => @arithmetic(process, to, :subtract, operand)
    :multiply(to, operand) => @arithmetic(process, to, :multiply, operand)
    :divide(to, operand) => @arithmetic(process, to, :divide, operand)
    :load(to, operand) => @set(process, to, @read(@word_at(process, operand, context)))
    :store(operand, from) =>
      @write(@word_at(process, operand, context), process, @operand(process, from))
    :read_clock(to) => @set(process, to, @time(now))
    :jump_unless(left, comparison, right, _) => {
      outcome = outcome_of(context.get(left), comparison, context.value(right))
      @guard(@get(process, left), outcome, @operand(process, right))
    }
    :jump(_) | :trap(_) => {}
  }
}

// A sleep has to be as long in every lap, unless it's over before it starts.
pub fn Recorder.sleep(edit self, process: ProcessId, register: Register, time: Word, now: Int) {
  if time > now {
    @guard(@get(process, register), :equal, @time(time))
  } else {
    @guard(@get(process, register), :less_or_equal, @time(now))
  }
}

pub fn Recorder.call_made(edit self, caller: ProcessId) {
  @write(:latest_call(caller), caller, @read(:latest_call(caller)).plus(max_processes))
}

pub fn Recorder.call_refused(edit self, caller: ProcessId) {
  @set(caller, status, constant(Status.driver_dead.code))
}

pub fn Recorder.received(edit self, sender: ProcessId, server: ProcessId, is_call: Bool) {
  @copy_message(sender, server)
  @set(server, reply_object, if is_call { @read(:latest_call(sender)) } else { constant(no_reply) })
}

pub fn Recorder.answered(edit self, server: ProcessId, caller: ProcessId) {
  @guard(@get(server, reply_object), :equal, @read(:latest_call(caller)))
  @copy_message(server, caller)
}

pub fn Recorder.had_nobody_to_answer(edit self, server: ProcessId) {
  @guard(@get(server, reply_object), :equal, constant(no_reply))
}

// Ends the lap, so that what it leaves in each cell is the next one's input.
pub fn Recorder.finish(take self, now: Int) -> Recording {
  for touched in @touched.items() {
    if touched.cell is :clock { continue }
    input = @recording.inputs.items().first_where(input => input.cell == touched.cell)
    if input is some(read_first) {
      if touched.term == Term { node: read_first.node } { continue }
      @recording.flow.carry(read_first.node, touched.term)
    }

    @recording.outputs.push(touched)
  }

  if @positions[Cell.clock.number()] != 0 { @recording.flow.carry(@time(now).node, @time(now)) }
  @recording
}

fn Recorder.copy_message(edit self, from: ProcessId, to: ProcessId) {
  for i in 0..message_size { @set(to, r(u8(i)), @get(from, r(u8(i)))) }
  for process in [from, to] { @set(process, status, constant(Status.ok.code)) }
}

fn Recorder.arithmetic(
  edit self,
  process: ProcessId,
  to: Register,
  operator: Operator,
  operand: Operand,
) {
  (left, right) = (@get(process, to), @operand(process, operand))
  @set(process, to, @recording.flow.combine(left, operator, right))
}

// Every lap has to use the same address, so it has the same grant and takes as long.
fn Recorder.word_at(edit self, process: ProcessId, operand: Operand, context: Context) -> Cell {
  address = context.value(operand)
  @guard(@operand(process, operand), :equal, constant(address))
  :word(address)
}

// Returns a comparison that holds, and that tells which way the given one goes.
fn outcome_of(left: Word, comparison: Comparison, right: Word) -> Comparison {
  match comparison {
    :less | :greater_or_equal => if left < right { :less } else { :greater_or_equal }
    :greater | :less_or_equal => if left > right { :greater } else { :less_or_equal }
    :equal | :not_equal => if left < right {
      :less
    } else if left > right {
      :greater
    } else {
      :equal
    }
  }
}

fn Recorder.guard(edit self, left: Term, comparison: Comparison, right: Term) {
  @recording.flow.guard(left, comparison, right)
}

// The clock's cell holds the time at which the lap began.
fn Recorder.time(edit self, now: Int) -> Term { @read(:clock).plus(now - @started) }

fn Recorder.operand(edit self, process: ProcessId, operand: Operand) -> Term {
  match operand {
    :register(register) => @get(process, register)
    :constant(word) => constant(word)
  }
}

fn Recorder.get(edit self, process: ProcessId, register: Register) -> Term {
  @read(:register(process, register))
}

fn Recorder.set(edit self, process: ProcessId, register: Register, term: Term) {
  @write(:register(process, register), process, term)
}

fn Recorder.read(edit self, cell: Cell) -> Term {
  position = @positions[cell.number()]
  if position != 0 { return @touched.items()[position - 1].term }

  node = @recording.flow.input()
  @recording.inputs.push(Input { cell, node })
  @write(cell, 0, Term { node })
  Term { node }
}

fn Recorder.write(edit self, cell: Cell, writer: ProcessId, term: Term) {
  edit position = @positions[cell.number()]
  if position == 0 {
    @touched.push(Output { cell, writer, term })
    position = u8(@touched.size)
  } else {
    @touched.items()[position - 1] = Output { cell, writer, term }
  }
}
