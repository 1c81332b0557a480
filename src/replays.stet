// What a recording says about the other laps that it stands for. Only claims use this.
part of recorder

// The word in every cell of the machine.
pub data Cells { words: [Word; cell_count] }

pub spec fn Cells.get(self, cell: Cell) -> Word { @words[number_of(cell)] }

pub spec fn Cells.with_word(self, cell: Cell, word: Word) -> Cells {
  Cells { words: @words.with_item_at(number_of(cell), word) }
}

pub spec fn Cells.value(self, process: ProcessId, operand: Operand) -> Word {
  match operand {
    :register(register) => @get(:register(process, register))
    :constant(word) => word
  }
}

// Whether every reply object, and every process's latest call, is the same in both.
pub spec fn Cells.has_names_of(self, other: Cells) -> Bool {
  every process: ProcessId {
    @get(:latest_call(process)) == other.get(:latest_call(process))
      and @get(:register(process, reply_object)) == other.get(:register(process, reply_object))
  }
}

// Another lap, as what the cells held when it began, and the values that its dataflow has.
pub data Replay { start: Cells, values: Values }

// Whether that lap got its inputs from those cells, and has kept to every guard so far.
pub spec fn Recorder.covers(self, replay: Replay) -> Bool {
  @recording.flow.plan().allows(replay.values) and reads_start(@recording.cells.items(), replay)
}

spec fn reads_start(cells: [Touched], replay: Replay) -> Bool {
  every touched in cells {
    if touched.input is some(node) { replay.values[node] == replay.start.get(touched.cell) }
  }
}

// What the cells hold in that lap, at the point that the recording has reached.
pub spec fn Recorder.cells_in(self, replay: Replay) -> Cells {
  replayed(@recording.cells.items(), @positions, replay)
}

spec fn replayed(cells: [Touched], positions: [u8; cell_count], replay: Replay) -> Cells {
  opaque

  claim every number in 0..cell_count {
    result.words[number] == word_in(cells.get(Int(positions[number]) - 1), number, replay)
  }

  Cells {
    words: range_list(0, cell_count)
      .map(number => word_in(cells.get(Int(positions[number]) - 1), number, replay)),
  }
}

spec fn word_in(touched: Touched?, number: Int, replay: Replay) -> Word {
  require 0 <= number < cell_count

  if touched is some(known) { known.term.at(replay.values) } else { replay.start.words[number] }
}

// Whether each load of a device in that lap has read what was there when the lap began.
pub spec fn Recorder.has_steady_sensors(self, replay: Replay) -> Bool {
  every load in @loads.items() {
    replay.values[load.node] == replay.start.get(:word(load.address))
  }
}

// Whether the instruction goes the same way on these cells as it did in the recorded context.
pub spec fn Cells.goes_like(
  self,
  process: ProcessId,
  instruction: Instruction,
  context: Context,
) -> Bool {
  match instruction {
    :divide(_, divisor) => @value(process, divisor) != 0
    :load(_, address) | :store(address, _) => @value(process, address) == context.value(address)
    :jump_unless(left, comparison, right, _) => comparison.holds(
      @get(:register(process, left)),
      @value(process, right),
    ) == comparison.holds(context.get(left), context.value(right))
    :move(_, _)
      | :add(_, _)
      | :subtract(_, _)
      | :multiply(_, _)
      | :read_clock(_)
      | :jump(_)
      | :trap(_) => true
  }
}

// The cells after an instruction that ends this far into the lap.
pub spec fn Cells.after(self, process: ProcessId, instruction: Instruction, elapsed: Int) -> Cells {
  match instruction {
    :move(to, operand) => @with_word(:register(process, to), @value(process, operand))
    :add(to, operand) => @after_arithmetic(process, to, :add, operand)
    :subtract(to, operand) => @after_arithmetic(process, to, :subtract, operand)
    :multiply(to, operand) => @after_arithmetic(process, to, :multiply, operand)
    :divide(to, operand) => @after_arithmetic(process, to, :divide, operand)
    :load(to, operand) => {
      address = Address.of(@value(process, operand)) else return self
      @with_word(:register(process, to), @get(:word(address)))
    }
    :store(operand, from) => {
      address = Address.of(@value(process, operand)) else return self
      @with_word(:word(address), @value(process, from))
    }
    :read_clock(to) => @with_word(:register(process, to), @time(elapsed))
    :jump(_) | :jump_unless(_, _, _, _) | :trap(_) => self
  }
}

spec fn Cells.after_arithmetic(
  self,
  process: ProcessId,
  to: Register,
  operator: Operator,
  operand: Operand,
) -> Cells {
  word = operator.apply(@get(:register(process, to)), @value(process, operand)) else return self
  @with_word(:register(process, to), word)
}

// The cells after a message has crossed.
pub spec fn Cells.after_message(self, from: ProcessId, to: ProcessId) -> Cells {
  claim result.has_names_of(self)

  @after_copying(from, to, message_size)
    .with_word(:register(from, status), Status.ok.code)
    .with_word(:register(to, status), Status.ok.code)
}

spec fn Cells.after_copying(self, from: ProcessId, to: ProcessId, count: Int) -> Cells {
  require 0 <= count <= message_size
  claim result.has_names_of(self)

  if count == 0 { return self }
  (last, cells) = (r(u8(count - 1)), @after_copying(from, to, count - 1))
  cells.with_word(:register(to, last), cells.get(:register(from, last)))
}

spec fn Cells.time(self, elapsed: Int) -> Word { @get(:clock) +% Int.wrap(elapsed) }

spec fn Cells.describe(self, process: ProcessId, context: Context, memory: Memory) -> Bool {
  (every register: Register { @get(:register(process, register)) == context.get(register) })
    and every address: Address { @get(:word(address)) == memory.words[address] }
}

// `Cells.after` is what the processor does, so the recorder and the processor can't drift apart.
pub proof fn after_matches_processor(
  cells: Cells,
  process: ProcessId,
  program: [Instruction],
  grants: Grants,
  context: Context,
  memory: Memory,
  elapsed: Int,
) {
  require cells.describe(process, context, memory), 0 <= context.next_instruction < program.size

  spec real = after_next(program, grants, cells.time(elapsed), context, memory)
  spec after = cells.after(process, program[context.next_instruction], elapsed)
  claim real.effect is :stopped(:fault(_)) or after.describe(process, real.context, real.memory)
}
