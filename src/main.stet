// The command line. Everything else in the program is a pure simulation.
import cli
import io
import ./bench { RoundTrips }
import ./policy { Policy }
import ./report

// Simulates a microkernel, and reports what its crossings cost.
type Command =
  | bench(Bench)  // pass messages between one client and one server

data Bench {
  round_trips: RoundTrips = 1_000_000,  // how many calls to make
  no_handoff: Bool,                     // always go through the ready queue
}

Command is cli.Cli
Bench is cli.Cli { round_trips as "-n --round-trips N" }

fn run(command: Command) -> Text {
  match command {
    :bench(options) => {
      report.costs(bench.run(options.round_trips, Policy {
        allows_handoff: not options.no_handoff,
      }))
    }
  }
}

fn main() -> u8 {
  command = cli.read<Command>("fire-engine") catch e { return cli.report(e) }
  io.write_stdout(run(command)) catch e { return io.report(3, "fire-engine: output was lost: {e}") }
  0
}
