// Ready equals take turns, whatever servers they call.
import ./assembler { assemble }
import ./grants { Grants }
import ./instructions { r0 }
import ./kernel { Image, Kernel }
import ./ledger { cycles_per_second }

const millisecond = cycles_per_second / 1000

fn adder(adds: Int) -> Image {
  program = assemble((edit code) => code.serve(0, (edit request) => {
    for _ in 0..adds { request.add(r0, 1) }
  }))

  Image { name: "server", priority: 2, grants: Grants(serves: [0]), program }
}

fn client() -> Image {
  program = assemble((edit code) => code.forever((edit again) => again.call(0)))
  Image { name: "client", priority: 1, grants: Grants(calls: [0]), program }
}

// The servers are more urgent than the clients, which call endpoint 0 forever. Each client may wait
// a turn for each of the others, and a millisecond more for the calls that are under way.
fn expect_even_shares(servers: List<Image>, clients: Int, duration: Int) {
  var kernel = Kernel.boot(List.filled(clients, client()) + servers)
  var calls = List.filled(clients, 0), called_at = List.filled(clients, 0)
  var longest_wait = 0
  while kernel.ledger.clock < duration {
    expect kernel.run_until(kernel.ledger.clock + millisecond / 10) is none
    for process in 0..clients {
      longest_wait = max(longest_wait, kernel.ledger.clock - called_at[process])
      made = kernel.ledger.times(process, :call)
      if made > calls[process] { called_at[process] = kernel.ledger.clock }
      calls[process] = made
    }
  }

  expect longest_wait <= (5 * (clients - 1) + 1) * millisecond

  // Nobody is ahead by more than the calls of a turn.
  one_turn = (calls.sum() * 6 * millisecond).ceil_div(duration)
  expect calls.all(most => calls.all(least => most - least <= one_turn))
}

test "two clients share a server whose calls fit a time slice just so" {
  adds = each(36, 136, 261, 436, 636, 836, 886, 918)
  expect_even_shares([adder(adds)], clients: 2, duration: 2 * cycles_per_second)
}
