import ./instructions { r0, r1 }
import ./recording { max_cells }

// Ends the lap at that time, and repeats it from inputs that hold the given words. Returns the laps
// that it made, and what they left in each cell that they wrote.
fn repeat(edit recorder: Recorder, now: Int, start: [(Cell, Word)]) -> (Int, List<(Cell, Word)>) {
  recorder.finish(now)
  cells = copy recorder.recording.cells.items()
  inputs = cells.filter_map(touched => touched.input.map(node => (touched.cell, node)))
  expect inputs.map(((cell, _)) => cell) == start.map(((cell, _)) => cell)

  edit flow = recorder.playback().flow
  for i, (_, word) in start { flow.set(inputs[i].1, word) }
  laps = flow.repeat(1000).passes
  written = cells.filter(touched => touched.writer is not none)
  (laps, written.map(touched => (touched.cell, flow.last_value(touched.term))))
}

test "a lap is repeated for as long as its branch goes the same way" {
  var recorder = Recorder.new(0)
  for instruction in [
    Instruction.jump_unless(r0, :not_equal, :constant(50), 0),
    :add(r0, :constant(2)),
    :store(:constant(7), :register(r0)),
  ] {
    recorder.instruction(3, instruction, Context {}, 0)
  }

  expect repeat(edit recorder, 3, [(:register(3, r0), 10)])
    == (20, [(:register(3, r0), 50), (:word(7), 50)])
}

test "a lap that uses another address isn't repeated" {
  var recorder = Recorder.new(0)
  recorder.instruction(0, :load(r1, :register(r0)), Context {}, 1)
  (address, laps) = each((0, 1000), (1, 0))
  expect repeat(edit recorder, 1, [(:register(0, r0), address), (:word(0), 9)]).0 == laps
}

test "the clock moves on by the length of the lap, and a sleep has to keep pace with it" {
  var recorder = Recorder.new(500)
  (period, laps, last_reading) = each((i32(100), 1000, 101_901), (i32(101), 1, 2001))
  recorder.instruction(0, :read_clock(r1), Context {}, 500)
  recorder.instruction(0, :add(r0, :constant(period)), Context {}, 501)
  recorder.sleep(0, r0, time: 600, now: 563)
  expect repeat(edit recorder, 600, [(:clock, 2000), (:register(0, r0), 2100 - period)])
    == (laps, [(:register(0, r1), last_reading), (:register(0, r0), 2100 + period * (laps - 1))])
}

test "each call has a new reply object, and its answer comes back" {
  var recorder = Recorder.new(0)
  recorder.call_made(1)
  recorder.received(1, 0, is_call: true)
  recorder.instruction(0, :add(r0, :constant(1)), Context {}, 0)
  recorder.answered(0, 1)

  message = List.filled_by(message_size, i => (Cell.register(1, r(u8(i))), 0))
  (laps, outputs) = repeat(edit recorder, 0, [(Cell.latest_call(1), 1)] + message)
  expect laps == 1000 and outputs.has((:register(1, r0), 1000))
  expect outputs.has((:register(0, reply_object), 1000 * max_processes + 1))
}

test "a lap that touches too many cells is refused" {
  var recorder = Recorder.new(0)
  for address in 0..max_cells {
    recorder.instruction(0, :store(:constant(i32(address)), :constant(0)), Context {}, 0)
  }

  expect recorder.instruction(0, :move(r0, :constant(0)), Context {}, 0) fails Full {}
}
