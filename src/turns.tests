// Ready equals take turns, whatever servers they call.
import random { Rng }
import ./assembler { assemble }
import ./both_ways { run_both_ways }
import ./generators { any_looping_images, any_policy, any_wild_images, with_some_in_kernel }
import ./grants { Grants }
import ./instructions { r0 }
import ./kernel { Image, Kernel, is_ready }
import ./ledger { cycles_per_second }
import ./policy { Policy }
import ./samples { adder, client, endless_caller }

const millisecond = cycles_per_second / 1000

// The servers are more urgent than the clients, which call endpoint 0 forever. Each client may wait
// a turn for each of the others, and a millisecond more for the calls that are under way.
fn expect_even_shares(servers: List<Image>, clients: Int, duration: Int) {
  var kernel = Kernel.boot(List.filled(clients, endless_caller(1)) + servers)
  var calls = List.filled(clients, 0), called_at = List.filled(clients, 0)
  var longest_wait = 0
  while kernel.ledger.clock < duration {
    expect kernel.run_until(kernel.ledger.clock + millisecond / 10) is none
    for process in 0..clients {
      longest_wait = max(longest_wait, kernel.ledger.clock - called_at[process])
      made = kernel.ledger.times(process, :call)
      if made > calls[process] { called_at[process] = kernel.ledger.clock }
      calls[process] = made
    }
  }

  expect longest_wait <= (5 * (clients - 1) + 1) * millisecond

  // Nobody is ahead by more than the calls of a turn.
  one_turn = (calls.sum() * 6 * millisecond).ceil_div(duration)
  expect calls.all(most => calls.all(least => most - least <= one_turn))
}

test "two clients share a server whose calls fit a time slice just so" {
  adds = each(36, 136, 261, 436, 636, 836, 886, 918)
  expect_even_shares([adder(2, adds: adds)], clients: 2, duration: 2 * cycles_per_second)
}

test "two or three clients share a server evenly, whatever it adds, in the kernel or out of it" {
  set_time_limit(120s)
  (clients, is_in_kernel) = (each(2, 3), each(false, true))
  for adds in 0..1000 {
    isolated = adder(2, adds: adds)
    server = if is_in_kernel { isolated.in_kernel() } else { isolated }
    expect_even_shares([server], clients, duration: 25 * millisecond)
  }
}

// Each but the last calls the next, or sends to it.
fn any_servers(edit rng: Rng) -> List<Image> {
  count = 1 + rng.below(3)
  List.filled_by(count, endpoint => {
    program = assemble((edit start) => start.serve(endpoint, (edit code) => {
      for _ in 0..rng.below(300) { code.add(r0, 1) }
      if endpoint + 1 < count {
        if rng.chance(0.5) { code.call(endpoint + 1) } else { code.send(endpoint + 1) }
      }
    }))

    grants = Grants(calls: [endpoint + 1], serves: [endpoint])
    Image { name: "server", priority: u8(2 + rng.below(3)), grants, program }
  })
}

test "clients share a server evenly, though it has servers of its own" (seed: u64) {
  var rng = random.new(seed)
  isolated = any_servers(edit rng)
  servers = with_some_in_kernel(edit rng, isolated)
  expect_even_shares(servers, clients: 2 + rng.below(3), duration: 60 * millisecond)
}

// The logger needs the ready queue on every call, so many laps may fit in a turn.
fn logged_server() -> List<Image> {
  program = assemble((edit code) => code.serve(0, (edit request) => request.send(1)))
  logging = assemble((edit code) => code.serve(1, (edit request) => request.add(r0, 1)))
  [
    Image { name: "server", priority: 2, grants: Grants(calls: [1], serves: [0]), program },
    Image { name: "logger", priority: 3, grants: Grants(serves: [1]), program: logging },
  ]
}

test "a turn is a whole one, though the server gets a new slice on every call" {
  var kernel = Kernel.boot([endless_caller(1), endless_caller(1)] + logged_server())
  expect kernel.run_until(49 * millisecond) is none
  expect kernel.ledger.times(each(0, 1), :schedule) == 5
}

test "skipping laps doesn't skip the end of a turn" {
  booted = Kernel.boot(List.filled(each(1, 2, 3), endless_caller(1)) + logged_server())
  expect run_both_ways(booted, 200 * millisecond) is none
}

test "a client with no equal never goes back to the ready queue for its server's time" {
  var kernel = Kernel.boot([endless_caller(1), endless_caller(0), adder(2, adds: 36)])
  expect kernel.run_until(200 * millisecond) is none
  expect kernel.ledger.times(0, :timer) == 0 and kernel.ledger.times(0, :schedule) == 1
}

test "a receiver keeps the processor, if its equal hasn't waited a whole turn" {
  pause = each(4, 50) * millisecond
  asker = client(3, (edit code) => {
    code.move(r0, pause)
    code.sleep_until(r0)
    code.call(0)
  })

  spinner = client(2, (edit code) => code.forever((edit again) => again.sleep_until(r0)))
  var kernel = Kernel.boot([asker, adder(2, adds: 36), spinner])
  expect kernel.run_until(pause + millisecond) == :exited(0) and kernel.round_trips == 1
}

// What a process has seen since it became ready.
data Wait { turn_began: Int, gone_first: Set<Int> = Set() }

// While a process is ready, each of its equals has one turn at most, of one time slice.
fn expect_turns(images: List<Image>, policy: Policy) {
  var kernel = Kernel.boot(images, policy), waits = Map<Int, Wait>()
  while kernel.ledger.clock < 30_000 {
    before = copy kernel.ledger
    _ = kernel.run_until(before.clock + 1)
    for process, image in images {
      if not is_ready(kernel, process) {
        _ = waits.swap_remove(process)
        continue
      }

      edit wait = waits.get_or_insert(process, Wait { turn_began: kernel.ledger.clock })
      for equal, other in images {
        if other.priority != image.priority { continue }
        if kernel.ledger.cycles(equal, :schedule) > before.cycles(equal, :schedule) {
          expect not wait.gone_first.has(equal)
          wait.gone_first.add(equal)
          wait.turn_began = kernel.ledger.clock
        }

        if kernel.ledger.cycles(equal, :instruction) > before.cycles(equal, :instruction) {
          expect before.clock < wait.turn_began + policy.time_slice
        }
      }
    }
  }
}

test "whatever the programs are, equals take turns" (seed: u64) {
  var rng = random.new(seed)
  for isolated in [any_wild_images(edit rng), any_looping_images(edit rng)] {
    images = with_some_in_kernel(edit rng, isolated)
    expect_turns(images, any_policy(edit rng))
  }
}
