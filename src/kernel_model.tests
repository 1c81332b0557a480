// Runs random programs side by side, on the kernel and on a plain model of it.
import random { Rng }
import ./generators { any_policy, any_wild_images, with_some_in_kernel }
import ./kernel { Event, Image, Kernel }
import ./ledger { Cost }
import ./model { Model }

// Returns the kernel as it ended, for the caller to see what the run covered.
fn compare_isolated_with_model(seed: u64) -> Kernel {
  var rng = random.new(seed)
  images = any_wild_images(edit rng)
  compare_with_model(edit rng, images)
}

pub fn compare_with_model(edit rng: Rng, images: List<Image>, run_cycles: Int = 100_000) -> Kernel {
  policy = any_policy(edit rng)
  var model = Model.new(images, policy)
  model.run_until(run_cycles)

  // Only the kernel's run is cut into pieces, which mustn't change it.
  var kernel = Kernel.boot(images, policy), events = List<(Int, Event)>()
  while kernel.ledger.clock < run_cycles {
    deadline = min(kernel.ledger.clock + 1 + rng.below(5000), run_cycles)
    if kernel.run_until(deadline) is some(event) { events.push((kernel.ledger.clock, event)) }
  }

  expect events == model.events
  expect kernel.ledger.clock == model.clock and kernel.memory.words[..] == model.words[..]
  for process, thread in model.threads {
    expect kernel.contexts[process].registers == thread.registers
    for cost in Cost.all {
      expect kernel.ledger.cycles(process, cost) == (model.charges.get((process, cost)) else 0)
    }
  }

  kernel
}

test "the kernel agrees with the model on wild programs" (seed: u64) {
  _ = compare_isolated_with_model(seed)
}

test "the wild programs make round trips, and meet every kind of cost" {
  var round_trips = 0, costs = Set<Cost>()
  for seed in 0..300 {
    kernel = compare_isolated_with_model(u64(seed))
    round_trips += kernel.round_trips
    costs.extend(Cost.all.filter(cost => kernel.ledger.cycles(0, cost) > 0))
  }

  expect round_trips > 5000 and costs.size == Cost.all.size
}

// The run is longer, since a reboot takes 20,000 cycles for each process.
fn compare_in_kernel_with_model(seed: u64) -> Kernel {
  var rng = random.new(seed)
  images = any_wild_images(edit rng)
  moved = with_some_in_kernel(edit rng, images)
  compare_with_model(edit rng, moved, run_cycles: 400_000)
}

test "the kernel agrees with the model when some wild programs are in the kernel" (seed: u64) {
  _ = compare_in_kernel_with_model(seed)
}

test "wild programs in the kernel often panic the machine more than once" {
  expect List
      .filled_by(100, seed => compare_in_kernel_with_model(u64(seed)))
      .count(kernel => kernel.panics > 1)
    > 15
}

test "wherever the kernel is stopped, it has charged for just the cycles until then" (seed: u64) {
  var rng = random.new(seed)
  isolated = any_wild_images(edit rng)
  images = with_some_in_kernel(edit rng, isolated)
  policy = any_policy(edit rng)
  for longest in [1000, 2000, 4000, 8000, 16_000, 200_000] {
    time = rng.below(longest)
    var model = Model { ..Model.new(images, policy), stops_at: time }
    model.run_until(time)

    var kernel = Kernel.boot(images, policy)
    kernel.stop_at(time)
    expect kernel.ledger.clock == time
    for process in 0..images.size {
      for cost in Cost.all {
        expect kernel.ledger.cycles(process, cost) == (model.charges.get((process, cost)) else 0)
      }
    }
  }
}
