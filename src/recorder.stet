// Follows one lap of the machine, and writes down what it does to registers and memory, as a
// dataflow. Wherever a value decides what happens next, it adds a guard, so any lap that starts
// from the same place and keeps to the guards takes the same path, at the same pace.
import ./bounded { Bounded, Full }
import ./dataflow { Dataflow, Node, Operator, Term, constant }
import ./grants { Word }
import ./instructions {
  Comparison, Instruction, Operand, Register, Status, message_size, no_reply, r, r0, register_count,
  reply_object, status,
}
import ./memory { Address, word_count }
import ./process { ProcessId, max_processes }
import ./processor { Context }

// Something that holds a word.
type Cell =
  | clock
  | latest_call(ProcessId)  // The reply object of the last call that the process made.
  | register(ProcessId, Register)
  | word(Address)

const first_register_cell = 1 + max_processes
const first_word_cell = first_register_cell + max_processes * register_count

fn Cell.number(self) -> Int {
  match self {
    :clock => 0
    :latest_call(process) => 1 + process
    :register(process, register) => first_register_cell + process * register_count + register.number
    :word(address) => first_word_cell + address
  }
}

// A lap that touches more cells than this isn't skipped.
const max_cells = 96

// A lap's inputs are the cells that it reads before it writes them, and its outputs are those that
// it may leave changed. Each kind has its own list, so that going through them takes no branches.
pub data RegisterInput { process: ProcessId = 0, register: Register = r0, node: Node = 0 }
pub data RegisterOutput { process: ProcessId = 0, register: Register = r0, term: Term = Term {} }
pub data WordInput { address: Address = 0, node: Node = 0 }
pub data WordOutput { address: Address = 0, writer: ProcessId = 0, term: Term = Term {} }

// A process's latest reply object, which is an input, and how many calls it makes in a lap.
pub data Caller { process: ProcessId = 0, node: Node = 0, calls: Size = 0 }

pub data Recording {
  flow: Dataflow = Dataflow.new(),
  clock: Node? = none,
  callers: Bounded<Caller, max_processes> = Bounded(Caller {}),
  register_inputs: Bounded<RegisterInput, 48> = Bounded(RegisterInput {}),
  register_outputs: Bounded<RegisterOutput, max_cells> = Bounded(RegisterOutput {}),
  word_inputs: Bounded<WordInput, 32> = Bounded(WordInput {}),
  word_outputs: Bounded<WordOutput, 32> = Bounded(WordOutput {}),
}

data Touched {
  cell: Cell = :clock,
  input: Node? = none,
  writer: ProcessId = 0,
  term: Term = Term {},
}

pub unique type Recorder {
  started: Int,
  flow: Dataflow = Dataflow.new(),

  // What each cell that has been touched holds now, and where that is in the list, counting from 1.
  touched: Bounded<Touched, max_cells> = Bounded(Touched {}),
  positions: [u8; first_word_cell + word_count] = [0; first_word_cell + word_count],
}

pub fn Recorder.new(now: Int) -> Recorder { Recorder { started: now } }

// Records an instruction that didn't fault. The context is as it was before, and the time is when
// the instruction ended.
pub fn Recorder.instruction(
  edit self,
  process: ProcessId,
  instruction: Instruction,
  context: Context,
  now: Int,
) {
  match instruction {
    :move(to, operand) => @set(process, to, @operand(process, operand))
    :add(to, operand) => @arithmetic(process, to, :add, operand)
    :subtract(to, operand) => @arithmetic(process, to, :subtract, operand)
    :multiply(to, operand) => @arithmetic(process, to, :multiply, operand)
    :divide(to, operand) => @arithmetic(process, to, :divide, operand)
    :load(to, operand) => @set(process, to, @read(@word_at(process, operand, context)))
    :store(operand, from) =>
      @write(@word_at(process, operand, context), process, @operand(process, from))
    :read_clock(to) => @set(process, to, @time(now))
    :jump_unless(left, comparison, right, _) => {
      outcome = outcome_of(context.get(left), comparison, context.value(right))
      @flow.guard(@get(process, left), outcome, @operand(process, right))
    }
    :jump(_) | :trap(_) => {}
  }
}

// A sleep has to be as long in every lap, unless it's over before it starts.
pub fn Recorder.sleep(edit self, process: ProcessId, register: Register, time: Word, now: Int) {
  if time > now {
    @flow.guard(@get(process, register), :equal, @time(time))
  } else {
    @flow.guard(@get(process, register), :less_or_equal, @time(now))
  }
}

pub fn Recorder.call_made(edit self, caller: ProcessId) {
  @write(:latest_call(caller), caller, @read(:latest_call(caller)).plus(max_processes))
}

pub fn Recorder.call_refused(edit self, caller: ProcessId) {
  @set(caller, status, constant(Status.driver_dead.code))
}

pub fn Recorder.received(edit self, sender: ProcessId, server: ProcessId, is_call: Bool) {
  @copy_message(sender, server)
  @set(server, reply_object, if is_call { @read(:latest_call(sender)) } else { constant(no_reply) })
}

pub fn Recorder.answered(edit self, server: ProcessId, caller: ProcessId) {
  @flow.guard(@get(server, reply_object), :equal, @read(:latest_call(caller)))
  @copy_message(server, caller)
}

pub fn Recorder.had_nobody_to_answer(edit self, server: ProcessId) {
  @flow.guard(@get(server, reply_object), :equal, constant(no_reply))
}

// Ends the lap, so that what it leaves in each cell is the next one's input.
pub fn Recorder.finish(take self, now: Int) -> Recording {
  var recording = Recording { flow: @flow }
  for touched in @touched.items() {
    term = if touched.cell is :clock { touched.term.plus(now - @started) } else { touched.term }
    if touched.input is some(node) {
      recording.add_input(touched.cell, node, term)
      if term == Term { node } { continue }
      recording.flow.carry(node, term)
    }

    match touched.cell {
      :register(process, register) =>
        recording.register_outputs.push(RegisterOutput { process, register, term })
      :word(address) =>
        recording.word_outputs.push(WordOutput { address, writer: touched.writer, term })
      :clock | :latest_call(_) => {}  // The ledger and the exchange count these for themselves.
    }
  }

  recording.flow.seal()
  recording
}

fn Recording.add_input(edit self, cell: Cell, node: Node, last: Term) {
  match cell {
    :clock => @clock = node
    :latest_call(process) =>
      @callers.push(Caller { process, node, calls: last.offset / max_processes })
    :register(process, register) => @register_inputs.push(RegisterInput { process, register, node })
    :word(address) => @word_inputs.push(WordInput { address, node })
  }
}

fn Recorder.copy_message(edit self, from: ProcessId, to: ProcessId) {
  for i in 0..message_size { @set(to, r(u8(i)), @get(from, r(u8(i)))) }
  for process in [from, to] { @set(process, status, constant(Status.ok.code)) }
}

fn Recorder.arithmetic(
  edit self,
  process: ProcessId,
  to: Register,
  operator: Operator,
  operand: Operand,
) {
  (left, right) = (@get(process, to), @operand(process, operand))
  @set(process, to, @flow.combine(left, operator, right))
}

// Every lap has to use the same address, so it has the same grant and takes as long.
fn Recorder.word_at(edit self, process: ProcessId, operand: Operand, context: Context) -> Cell {
  address = context.value(operand)
  @flow.guard(@operand(process, operand), :equal, constant(address))
  :word(address)
}

// Returns a comparison that holds, and that tells which way the given one goes.
fn outcome_of(left: Word, comparison: Comparison, right: Word) -> Comparison {
  match comparison {
    :less | :greater_or_equal => if left < right { :less } else { :greater_or_equal }
    :greater | :less_or_equal => if left > right { :greater } else { :less_or_equal }
    :equal | :not_equal => if left < right {
      :less
    } else if left > right {
      :greater
    } else {
      :equal
    }
  }
}

// The clock's cell holds the time at which the lap began.
fn Recorder.time(edit self, now: Int) -> Term { @read(:clock).plus(now - @started) }

fn Recorder.operand(edit self, process: ProcessId, operand: Operand) -> Term {
  match operand {
    :register(register) => @get(process, register)
    :constant(word) => constant(word)
  }
}

fn Recorder.get(edit self, process: ProcessId, register: Register) -> Term {
  @read(:register(process, register))
}

fn Recorder.set(edit self, process: ProcessId, register: Register, term: Term) {
  @write(:register(process, register), process, term)
}

fn Recorder.read(edit self, cell: Cell) -> Term {
  position = @positions[cell.number()]
  if position != 0 { return @touched.items()[position - 1].term }

  node = @flow.input()
  @touch(Touched { cell, input: node, term: Term { node } })
  Term { node }
}

fn Recorder.write(edit self, cell: Cell, writer: ProcessId, term: Term) {
  position = @positions[cell.number()]
  if position == 0 { return @touch(Touched { cell, writer, term }) }

  edit touched = @touched.items()[position - 1]
  touched.writer = writer
  touched.term = term
}

fn Recorder.touch(edit self, touched: Touched) {
  @touched.push(touched)
  @positions[touched.cell.number()] = u8(@touched.size)
}
