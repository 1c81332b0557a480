import ./instructions { Comparison, r0, r1 }
import ./memory { first_device_page, start_of }

data Outcome { stop: Stop, context: Context, memory: Memory, ledger: Ledger }

// The process may write page 0, and read the first device.
fn run_alone(program: [Instruction], first: Word = 0, deadline: Int = 1000) -> Outcome {
  var context = Context {}, memory = Memory.new(), ledger = Ledger.new()
  context.set(r0, first)
  grants = Grants(reads: [first_device_page], writes: [0])
  stop = run(0, program, grants, edit context, edit memory, edit ledger, deadline)
  Outcome { stop, context, memory, ledger }
}

fn result_of(instruction: Instruction, first: Word) -> Word {
  run_alone([instruction], first).context.get(r0)
}

test "arithmetic wraps, and division rounds toward zero" {
  expect result_of(:add(r0, :constant(1)), Int.max_value()) == Int.min_value()
  expect result_of(:subtract(r0, :constant(9)), 4) == -5
  expect result_of(:multiply(r0, :register(r0)), (1 << 32) + 1) == (1 << 33) + 1
  expect result_of(:divide(r0, :constant(2)), -7) == -3
  expect result_of(:divide(r0, :constant(-1)), 7) == -7
  expect result_of(:divide(r0, :constant(-1)), Int.min_value()) == Int.min_value()
}

test "each comparison is right for a lower, an equal and a higher word" {
  outcomes = Comparison.all.map(comparison => [-1, 0, 1].map(word => comparison.holds(word, 0)))
  expect outcomes.map(row => row.map(holds => if holds { "y" } else { "n" }).join(""))
    == ["nyn", "yny", "ynn", "yyn", "nny", "nyy"]
}

test "a loop runs until its trap" {
  outcome = run_alone(
    [
      :add(r1, :constant(10)),
      :subtract(r0, :constant(1)),
      :jump_unless(r0, :equal, :constant(0), 0),
      :trap(:exit),
    ],
    first: 3,
  )

  expect outcome.stop == :trap(:exit) and outcome.context.get(r1) == 30
  expect outcome.ledger.clock == 10 and outcome.context.next_instruction == 4
}

test "an endless loop stops at the deadline" {
  outcome = run_alone([:jump(0)], deadline: 77)
  expect outcome.stop == :deadline and outcome.ledger.clock == 77
}

test "a device is slower than RAM, and the clock shows it" {
  sensor = i32(start_of(first_device_page))
  outcome = run_alone([
    :store(:constant(3), :constant(5)),
    :load(r0, :constant(sensor)),
    :load(r0, :constant(3)),
    :read_clock(r1),
    :trap(:exit),
  ])

  expect outcome.context.get(r0) == 5 and outcome.context.get(r1) == 24
  expect outcome.ledger.cycles(0, :instruction) == 5 and outcome.ledger.cycles(0, :device) == 20
}

test "a bad address, a division by zero and a program's end each stop with their own fault" {
  sensor = start_of(first_device_page)
  expect run_alone([:load(r0, :constant(64))]).stop == :fault(:bad_read(64))
  expect run_alone([:store(:register(r0), :constant(1))], sensor).stop == :fault(:bad_write(sensor))
  expect run_alone([:divide(r0, :register(r1))]).stop == :fault(:divide_by_zero)
  expect run_alone([:jump(9)]).stop == :fault(:past_the_end)
  expect run_alone([]).stop == :fault(:past_the_end)
}

test "no program can tell what's in a device that it wasn't granted" (
  program: List<Instruction>,
  secret: Word,
) {
  hidden = start_of(first_device_page + 1)
  var context = Context {}, memory = Memory.new(), ledger = Ledger.new()
  context.set(r0, hidden)
  memory.set_device_register(hidden, secret)
  grants = Grants(reads: [first_device_page], writes: [0])
  stop = run(0, program, grants, edit context, edit memory, edit ledger, 1000)

  without_secret = run_alone(program, first: hidden)
  expect stop == without_secret.stop and context == without_secret.context
  expect memory.words[..hidden] == without_secret.memory.words[..hidden]
  expect memory.words[hidden] == secret
}
