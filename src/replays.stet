// What a recording says about the other laps that it stands for. Only claims use this.
part of recorder

// The word in every cell of the machine.
pub data Cells { words: [Word; cell_count] }

pub spec fn Cells.get(self, cell: Cell) -> Word { @words[number_of(cell)] }

pub spec fn Cells.with_word(self, cell: Cell, word: Word) -> Cells {
  Cells { words: @words.with_item_at(number_of(cell), word) }
}

pub spec fn Cells.value(self, process: ProcessId, operand: Operand) -> Word {
  match operand {
    :register(register) => @get(:register(process, register))
    :constant(word) => word
  }
}

// Another lap, as what the cells held when it began, and the values that its dataflow has.
pub data Replay { start: Cells, values: Values }

// Whether that lap got its inputs from those cells, and has kept to every guard so far.
pub spec fn Recorder.covers(self, replay: Replay) -> Bool {
  @recording.flow.plan().allows(replay.values) and reads_start(@recording.cells.items(), replay)
}

spec fn reads_start(cells: [Touched], replay: Replay) -> Bool {
  every touched in cells {
    if touched.input is some(node) { replay.values[node] == replay.start.get(touched.cell) }
  }
}

// What the cells hold in that lap, at the point that the recording has reached.
pub spec fn Recorder.cells_in(self, replay: Replay) -> Cells {
  replayed(@recording.cells.items(), @positions, replay)
}

spec fn replayed(cells: [Touched], positions: [u8; cell_count], replay: Replay) -> Cells {
  opaque

  claim every number in 0..cell_count {
    result.words[number] == word_in(cells.get(Int(positions[number]) - 1), number, replay)
  }

  Cells {
    words: range_list(0, cell_count)
      .map(number => word_in(cells.get(Int(positions[number]) - 1), number, replay)),
  }
}

spec fn word_in(touched: Touched?, number: Int, replay: Replay) -> Word {
  require 0 <= number < cell_count

  if touched is some(known) { known.term.at(replay.values) } else { replay.start.words[number] }
}
