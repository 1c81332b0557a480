// The random programs and settings that several files of tests share. Some tests count what fixed
// seeds cover, so a change to a range, or to the order of the draws, can move those counts.
import random { Rng }
import ./assembler { Assembler, assemble }
import ./grants { Endpoint, Grants }
import ./instructions { Comparison, Instruction, Operand, Register, r, reply_object }
import ./kernel { Image }
import ./memory { first_device_page, start_of }
import ./policy { Policy }

pub const sensor = start_of(first_device_page)
pub const wake_time = r(5)

// Settings

pub fn any_policy(edit rng: Rng) -> Policy {
  Policy {
    allows_handoff: rng.chance(0.8),
    time_slice: 1 + rng.below(2000),
    watchdog_limit: 1 + rng.below(1000),
    restart_delay: 1 + rng.below(30_000),
    reboot_delay: 1 + rng.below(30_000),
  }
}

// Its times can be longer, which leaves room for a loop to be found and skipped.
pub fn any_slower_policy(edit rng: Rng) -> Policy {
  Policy {
    allows_handoff: rng.chance(0.6),
    time_slice: 1 + rng.below(3000),
    watchdog_limit: 1 + rng.below(3000),
    restart_delay: 1 + rng.below(200_000),
    reboot_delay: 1 + rng.below(100_000),
  }
}

pub fn with_some_in_kernel(edit rng: Rng, images: [Image]) -> List<Image> {
  share = [0.1, 0.4, 1.0][rng.below(3)]
  images.map(image => if rng.chance(share) { image.in_kernel() } else { image })
}

// Wild programs, which often fault or misuse a reply object

fn any_wild_register(edit rng: Rng) -> Register { r([u8(0), 1, 3, 4, 14, 15][rng.below(6)]) }

fn any_operand(edit rng: Rng) -> Operand {
  if rng.chance(0.5) {
    :register(any_wild_register(edit rng))
  } else {
    :constant(i32(rng.below(40) - 2))
  }
}

// Process p serves endpoint p, and may write pages p and 24 + p % 8. Most instructions keep to
// that, so that a process lives long enough to meet the others. So that most runs don't deadlock,
// the first half of the processes mostly answer, and the rest mostly ask.
fn any_instruction(edit rng: Rng, process: Int, processes: Int) -> Instruction {
  other = rng.below(if rng.chance(0.97) { processes / 2 } else { processes })
  asks = rng.chance(if process < processes / 2 { 0.05 } else { 0.97 })
  page = [process, process, 24 + process % 8, 24 + process % 8, other][rng.below(5)]
  address = Operand.constant(i32(64 * page + 63 * rng.below(2)))
  (to, operand) = (any_wild_register(edit rng), any_operand(edit rng))
  match rng.below(40) {
    0..=14 => :trap(if asks { :call(other) } else { :reply_and_receive(process) })
    15..=20 => :trap(if asks { :send(other) } else { :receive(process) })
    21..=23 => :trap(:reply)
    24 => :trap(:sleep_until(to))
    25 => :trap(if rng.chance(0.3) { :exit } else { :receive(other) })
    26 => :move(r(4), :register(reply_object))
    27 => :move(reply_object, :register(r(4)))
    28 => :move(to, operand)
    29 | 30 => :add(to, operand)
    31 => :subtract(to, :constant(-3000))
    32 => :multiply(to, operand)
    33 => :divide(to, operand)
    34 | 35 => :load(to, if rng.chance(0.8) { address } else { operand })
    36 | 37 => :store(address, operand)
    38 => :read_clock(to)
    else => :jump_unless(to, Comparison.all[rng.below(6)], operand, u32(rng.below(8)))
  }
}

// Each program is a few random instructions, in a loop.
pub fn any_wild_images(edit rng: Rng) -> List<Image> {
  processes = [2, 3, 3, 4, 5, 16][rng.below(6)]
  List.filled_by(processes, process => {
    var program =
      List.filled_by(1 + rng.below(9), _ => any_instruction(edit rng, process, processes))
    program.push(:jump(0))
    grants = Grants(
      reads: [0],
      writes: [process, 24 + process % 8],
      calls: List.filled_by(processes, i => Endpoint(i)).filter(_ => rng.chance(0.95)),
      serves: [process],
    )

    Image { name: "p{process}", priority: u8(rng.below(3)), grants, program }
  })
}

// Looping programs, whose laps can mostly be skipped

pub fn any_loop_register(edit rng: Rng) -> Register {
  r([u8(0), 0, 1, 3, 4, 4, 6, 14][rng.below(8)])
}

// Most of these keep a loop steady. The rest bend it, or break it after a while.
pub fn any_work(edit rng: Rng, edit code: Assembler, process: Int, servers: Int) {
  (to, from) = (any_loop_register(edit rng), any_loop_register(edit rng))
  word = 64 * rng.below(2) + rng.below(2)
  match rng.below(32) {
    0..=4 => code.add(to, rng.below(9) - 2)
    5 | 6 => code.move(to, rng.below(9))
    7 | 8 => code.move(to, from)
    9 => code.add(to, from)
    10 => code.subtract(to, from)
    11 => if rng.chance(0.7) {
      code.multiply(to, rng.below(5) - 1)
    } else {
      code.multiply(to, from)
    }
    12 => if rng.chance(0.7) { code.divide(to, 1 + rng.below(40)) } else { code.divide(to, from) }
    13 | 22 | 23 => code.load(to, sensor + rng.below(3))
    24 | 25 => code.store(sensor + 2 + rng.below(2), from)
    14 => code.load(to, word)
    15 => code.store(word, from)
    16 => if rng.chance(0.5) { code.load(to, from) } else { code.store(to, from) }
    17 => code.read_clock(to)
    18 => code.move(to, reply_object)
    19..=21 => {
      comparison = Comparison.all[rng.below(6)]
      if rng.chance(0.3) {
        code.when(
          to,
          comparison,
          from,
          (edit body) => any_work(edit rng, edit body, process, servers),
        )
      } else {
        bound = rng.below([3, 200, 200_000][rng.below(3)])
        code.when(
          to,
          comparison,
          bound,
          (edit body) => any_work(edit rng, edit body, process, servers),
        )
      }
    }
    else => if process > 0 { any_request(edit rng, edit code, min(process, servers)) }
  }
}

fn any_request(edit rng: Rng, edit code: Assembler, servers: Int) {
  if rng.chance(0.7) { code.call(rng.below(servers)) } else { code.send(rng.below(servers)) }
}

// Servers come first, and ask only those before them, so that there's no deadlock. A client runs
// flat out, or to a timetable, or with a pause after each pass.
pub fn any_looping_images(edit rng: Rng) -> List<Image> {
  servers = 1 + rng.below(3)
  List.filled_by(servers + 1 + rng.below(3), process => {
    program = assemble((edit start) => if process < servers {
      if rng.chance(0.7) {
        start.serve(process, (edit code) => {
          for _ in 0..rng.below(4) { any_work(edit rng, edit code, process, servers) }
        })
      } else {
        start.forever((edit code) => {
          code.receive(process)
          any_work(edit rng, edit code, process, servers)
          code.when(reply_object, :not_equal, 0, (edit asked) => asked.reply())
        })
      }
    } else {
      start.forever((edit code) => {
        any_request(edit rng, edit code, servers)
        for _ in 0..rng.below(5) { any_work(edit rng, edit code, process, servers) }
        if rng.chance(0.3) { return }
        if rng.chance(0.3) { code.read_clock(wake_time) }
        code.add(wake_time, [300, 1000, 2000, 4000, 100_000][rng.below(5)])
        code.sleep_until(wake_time)
      })
    })

    grants = Grants(
      writes: [0, 1, first_device_page],
      calls: List.filled_by(servers, i => Endpoint(i)),
      serves: if process < servers { [process] } else { List<Endpoint>() },
    )

    Image { name: "p{process}", priority: u8(rng.below(3)), grants, program }
  })
}
