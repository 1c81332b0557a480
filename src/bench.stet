// The smallest system that makes round trips: one client, and a server that adds 1.
import ./assembler { assemble }
import ./grants { Grants }
import ./instructions { r, r0 }
import ./kernel { Image, Kernel }
import ./policy { Policy }
import ./runner { Runner }

// The limit keeps the clock within 64 bits.
pub type RoundTrips = Int where 1 <= it <= 1_000_000_000_000_000

const endpoint = 0
const client_id = 1

pub fn run(round_trips: RoundTrips, policy: Policy, is_server_in_kernel: Bool = false) -> Runner {
  adder = if is_server_in_kernel { server().in_kernel() } else { server() }
  kernel = Kernel.boot([adder, client(round_trips)], policy) catch _ {
    panic("two processes fit, and only one is a server")
  }

  var runner = Runner(kernel)
  if runner.run_until(Int.max_value()) != :exited(client_id) { panic("neither program can fault") }
  runner
}

fn server() -> Image {
  program = assemble((edit code) => code.serve(endpoint, (edit request) => request.add(r0, 1)))
  Image { name: "server", priority: 2, grants: Grants(serves: [endpoint]), program }
}

// It stops when the server has counted to the target, so a lost answer would show.
fn client(round_trips: RoundTrips) -> Image {
  target = r(4)
  program = assemble((edit code) => {
    // A constant has only 32 bits, so the target is built in two parts.
    code.move(target, round_trips / 1_000_000_000)
    code.multiply(target, 1_000_000_000)
    code.add(target, round_trips % 1_000_000_000)
    code.repeat_while(r0, :less, target, (edit again) => again.call(endpoint))
  })

  Image { name: "client", priority: 1, grants: Grants(calls: [endpoint]), program }
}
