// Runs random programs side by side, on the kernel and on a plain model of it.
import random { Rng }
import ./grants { Endpoint, Grants }
import ./instructions { Comparison, Instruction, Operand, Register, r, reply_object }
import ./kernel { Event, Image, Kernel }
import ./ledger { Cost }
import ./model { Model }
import ./policy { Policy }

fn any_register(edit rng: Rng) -> Register { r([u8(0), 1, 3, 4, 14, 15][rng.below(6)]) }

fn any_operand(edit rng: Rng) -> Operand {
  if rng.chance(0.5) {
    :register(any_register(edit rng))
  } else {
    :constant(i32(rng.below(40) - 2))
  }
}

// Process p serves endpoint p, and may write pages p and 24 + p % 8. Most instructions keep to
// that, so that a process lives long enough to meet the others. So that most runs don't deadlock,
// the first half of the processes mostly answer, and the rest mostly ask.
fn any_instruction(edit rng: Rng, process: Int, processes: Int) -> Instruction {
  other = rng.below(if rng.chance(0.97) { processes / 2 } else { processes })
  asks = rng.chance(if process < processes / 2 { 0.05 } else { 0.97 })
  page = [process, process, 24 + process % 8, 24 + process % 8, other][rng.below(5)]
  address = Operand.constant(i32(64 * page + 63 * rng.below(2)))
  (to, operand) = (any_register(edit rng), any_operand(edit rng))
  match rng.below(40) {
    0..=14 => :trap(if asks { :call(other) } else { :reply_and_receive(process) })
    15..=20 => :trap(if asks { :send(other) } else { :receive(process) })
    21..=23 => :trap(:reply)
    24 => :trap(:sleep_until(to))
    25 => :trap(if rng.chance(0.3) { :exit } else { :receive(other) })
    26 => :move(r(4), :register(reply_object))
    27 => :move(reply_object, :register(r(4)))
    28 => :move(to, operand)
    29 | 30 => :add(to, operand)
    31 => :subtract(to, :constant(-3000))
    32 => :multiply(to, operand)
    33 => :divide(to, operand)
    34 | 35 => :load(to, if rng.chance(0.8) { address } else { operand })
    36 | 37 => :store(address, operand)
    38 => :read_clock(to)
    else => :jump_unless(to, Comparison.all[rng.below(6)], operand, u32(rng.below(8)))
  }
}

pub fn any_images(edit rng: Rng) -> List<Image> {
  processes = [2, 3, 3, 4, 5, 16][rng.below(6)]
  List.filled_by(processes, process => {
    var program =
      List.filled_by(1 + rng.below(9), _ => any_instruction(edit rng, process, processes))
    program.push(:jump(0))
    grants = Grants(
      reads: [0],
      writes: [process, 24 + process % 8],
      calls: List.filled_by(processes, i => Endpoint(i)).filter(_ => rng.chance(0.95)),
      serves: [process],
    )

    Image { name: "p{process}", priority: u8(rng.below(3)), grants, program }
  })
}

pub fn with_some_in_kernel(edit rng: Rng, images: [Image]) -> List<Image> {
  share = [0.1, 0.4, 1.0][rng.below(3)]
  images.map(image => if rng.chance(share) { image.in_kernel() } else { image })
}

// Returns the kernel as it ended, for the caller to see what the run covered.
fn compare(seed: u64) -> Kernel {
  var rng = random.new(seed)
  images = any_images(edit rng)
  compare_runs(edit rng, images)
}

pub fn any_policy(edit rng: Rng) -> Policy {
  Policy {
    allows_handoff: rng.chance(0.8),
    time_slice: 1 + rng.below(2000),
    watchdog_limit: 1 + rng.below(1000),
    restart_delay: 1 + rng.below(30_000),
    reboot_delay: 1 + rng.below(30_000),
  }
}

pub fn compare_runs(edit rng: Rng, images: List<Image>, run_cycles: Int = 100_000) -> Kernel {
  policy = any_policy(edit rng)
  var model = Model.new(images, policy)
  model.run_until(run_cycles)

  // Only the kernel's run is cut into pieces, which mustn't change it.
  var kernel = Kernel.boot(images, policy), events = List<(Int, Event)>()
  while kernel.ledger.clock < run_cycles {
    deadline = min(kernel.ledger.clock + 1 + rng.below(5000), run_cycles)
    if kernel.run_until(deadline) is some(event) { events.push((kernel.ledger.clock, event)) }
  }

  expect events == model.events
  expect kernel.ledger.clock == model.clock and kernel.memory.words[..] == model.words[..]
  for process, thread in model.threads {
    expect kernel.contexts[process].registers == thread.registers
    for cost in Cost.all {
      expect kernel.ledger.cycles(process, cost) == (model.charges.get((process, cost)) else 0)
    }
  }

  kernel
}

test "the kernel agrees with the model" (seed: u64) { _ = compare(seed) }

test "the random programs make round trips, and meet every kind of cost" {
  var round_trips = 0, costs = Set<Cost>()
  for seed in 0..300 {
    kernel = compare(u64(seed))
    round_trips += kernel.round_trips
    costs.extend(Cost.all.filter(cost => kernel.ledger.cycles(0, cost) > 0))
  }

  expect round_trips > 5000 and costs.size == Cost.all.size
}

// The run is longer, since a reboot takes 20,000 cycles for each process.
fn compare_in_kernel(seed: u64) -> Kernel {
  var rng = random.new(seed)
  images = any_images(edit rng)
  moved = with_some_in_kernel(edit rng, images)
  compare_runs(edit rng, moved, run_cycles: 400_000)
}

test "it agrees with drivers in the kernel too" (seed: u64) { _ = compare_in_kernel(seed) }

test "many of those runs panic more than once" {
  expect List
      .filled_by(100, seed => compare_in_kernel(u64(seed)))
      .count(kernel => kernel.panics > 1)
    > 15
}

test "wherever it's stopped, it has charged for just the cycles until then" (seed: u64) {
  var rng = random.new(seed)
  isolated = any_images(edit rng)
  images = with_some_in_kernel(edit rng, isolated)
  policy = any_policy(edit rng)
  for longest in [1000, 2000, 4000, 8000, 16_000, 200_000] {
    time = rng.below(longest)
    var model = Model { ..Model.new(images, policy), stops_at: time }
    model.run_until(time)

    var kernel = Kernel.boot(images, policy)
    kernel.stop_at(time)
    expect kernel.ledger.clock == time
    for process in 0..images.size {
      for cost in Cost.all {
        expect kernel.ledger.cycles(process, cost) == (model.charges.get((process, cost)) else 0)
      }
    }
  }
}
