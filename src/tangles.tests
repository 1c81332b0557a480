// Random systems of shapes that the drivers don't have. A server has two endpoints, whose numbers
// have nothing to do with its own, and may hold one call open while it takes another. Anyone may
// sleep more than once in a pass, and work with words that are about to wrap.
import random { Rng }
import ./assembler { Assembler, assemble }
import ./generators { any_loop_register, any_work, sensor, wake_time, with_some_in_kernel }
import ./grants { Endpoint, Grants, Word, endpoint_count }
import ./instructions { Instruction, Register, no_reply, r, reply_object }
import ./kernel { Image }
import ./kernel_model { compare_with_model }
import ./ledger { end_of_time }
import ./memory { first_device_page }
import ./skipping { compare_skipping, compare_skipping_with_panics }

const scratch = r(7)
const held_call = r(8)
const passes = r(9)

// A constant has only 32 bits, so the word is built in three parts.
fn move_word(edit code: Assembler, to: Register, word: Word) {
  code.move(to, word >> 42)
  for shift in [21, 0] {
    code.multiply(to, 1 << 21)
    code.add(to, (word >> shift).floor_mod(1 << 21))
  }
}

fn any_odd_work(edit rng: Rng, edit code: Assembler, period: Int) {
  match rng.below(12) {
    0 => move_word(
      edit code,
      any_loop_register(edit rng),
      ((rng.below(16) - 8) << 60) +% (rng.below(400) - 200),
    )
    1 => {
      code.read_clock(scratch)
      code.add(scratch, rng.below(period) - 50)
      code.sleep_until(scratch)
    }
    2 => {
      code.move(scratch, 0)
      code.repeat_while(scratch, :less, rng.below(200), (edit spin) => spin.add(scratch, 1))
    }
    3 => {
      code.load(scratch, sensor + rng.below(4))
      code.when(scratch, :greater, rng.below(3), (edit high) => any_work(edit rng, edit high, 0, 0))
    }
    4 => code.store(sensor + rng.below(4), any_loop_register(edit rng))
    else => any_work(edit rng, edit code, 0, 0)
  }
}

fn answer_if_asked(edit code: Assembler) {
  code.when(reply_object, :not_equal, no_reply, (edit asked) => asked.reply())
}

fn any_server(edit rng: Rng, endpoints: [Endpoint], period: Int) -> List<Instruction> {
  holds_a_call = rng.chance(0.6)
  assemble((edit start) => start.forever((edit code) => {
    code.receive(endpoints[0])
    if rng.chance(0.5) { any_odd_work(edit rng, edit code, period) }
    if holds_a_call { code.move(held_call, reply_object) } else { answer_if_asked(edit code) }

    code.receive(endpoints[1])
    if rng.chance(0.5) { any_odd_work(edit rng, edit code, period) }
    answer_if_asked(edit code)
    code.move(reply_object, held_call)
    answer_if_asked(edit code)

    // Some die after a while.
    if rng.chance(0.85) { return }
    code.add(passes, 1)
    code.when(passes, :greater, rng.below(100), (edit last) => {
      if rng.chance(0.5) { last.exit() } else { last.store(-1, 0) }
    })
  }))
}

fn any_client(edit rng: Rng, endpoint: Endpoint, period: Int, from: Int) -> List<Instruction> {
  assemble((edit start) => {
    move_word(edit start, wake_time, from + [0, rng.below(period), rng.below(30_000)][rng.below(3)])
    start.sleep_until(wake_time)
    start.forever(
      (edit code) => for _ in 0..1 + rng.below(2) {
        if rng.chance(0.7) { code.call(endpoint) } else { code.send(endpoint) }
        for _ in 0..rng.below(3) { any_odd_work(edit rng, edit code, period) }
        if rng.chance(0.4) { continue }
        code.add(wake_time, period * [1, 1, 1, 2, 3, 40][rng.below(6)])
        code.sleep_until(wake_time)
      }
    )
  })
}

// The clients' timetables begin at that time. Every endpoint that's served has a client, and an
// extra client may ask at one that isn't.
fn any_tangled_images(edit rng: Rng, from: Int) -> List<Image> {
  var endpoints = List.filled_by(endpoint_count, i => Endpoint(i)), images = List<Image>()
  rng.shuffle(edit endpoints)
  (servers, period) = (1 + rng.below(2), [600, 1500, 3000, 5000][rng.below(4)])
  for server in 0..servers {
    served = endpoints[2 * server..2 * server + 2]
    images.push(Image {
      name: "server",
      priority: u8(rng.below(3)),
      grants: Grants(writes: [0, 1, first_device_page], serves: served),
      program: any_server(edit rng, served, period),
    })
  }

  for client in 0..2 * servers + rng.below(2) {
    endpoint = endpoints[if client < 2 * servers { client } else { rng.below(client + 1) }]
    images.push(Image {
      name: "client",
      priority: u8(rng.below(3)),
      grants: Grants(writes: [0, 1, first_device_page], calls: [endpoint]),
      program: any_client(edit rng, endpoint, period, from),
    })
  }

  rng.shuffle(edit images)
  images
}

// Returns how many laps were skipped.
fn compare_skipping_tangled(seed: u64, from: Int) -> Int {
  var rng = random.new(seed)
  images = any_tangled_images(edit rng, from)
  compare_skipping(edit rng, images, from)
}

// A run lasts about 500,000 cycles, so the later two cross a guard's limit and the clock's.
const starts = [0, (1 << 60) - 300_000, end_of_time - 300_000]

test "the kernel agrees with the model on tangled systems" (seed: u64) {
  var rng = random.new(seed)
  images = any_tangled_images(edit rng, from: 0)
  _ = compare_with_model(edit rng, images)
}

test "skipping laps changes nothing in tangled systems, however late it is" (seed: u64) {
  for from in starts { _ = compare_skipping_tangled(seed, from) }
}

// Past a guard's limit, the only loops that are skipped are those in which nobody sleeps.
test "some tangled systems have laps that are skipped, however late they start" {
  set_time_limit(120s)
  (from, at_least) = each((starts[0], 90), (starts[1], 75), (starts[2], 10))
  laps = List.filled_by(200, seed => compare_skipping_tangled(u64(seed), from))
  expect laps.count(skipped => skipped > 20) >= at_least
}

// After a reboot the clients' timetables begin at that time by the new clock, which may be never.
test "tangled systems in the kernel agree with the model, and with or without skipping" (
  seed: u64,
) {
  var rng = random.new(seed)
  for from in starts {
    images = any_tangled_images(edit rng, from)
    _ = compare_skipping_with_panics(edit rng, images, from)
  }

  images = any_tangled_images(edit rng, from: 0)
  moved = with_some_in_kernel(edit rng, images)
  _ = compare_with_model(edit rng, moved, run_cycles: 400_000)
}
