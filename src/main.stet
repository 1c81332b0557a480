// The command line. Everything else in the program is a pure simulation.
import cli
import io
import ./bench { RoundTrips }
import ./drivers { Rate }
import ./incident
import ./policy { Policy }
import ./report

// Simulates a microkernel that runs a fire engine, and reports what its crossings cost.
type Command =
  | run(Run)      // play out a fire
  | bench(Bench)  // pass messages between one client and one server

data Run {
  rate: Rate = 1000,  // passes of the control loop in a second
  no_handoff: Bool,   // always go through the ready queue
}

data Bench {
  round_trips: RoundTrips = 1_000_000,  // how many calls to make
  no_handoff: Bool,                     // always go through the ready queue
}

Command is cli.Cli
Run is cli.Cli { rate as "--rate HZ" }
Bench is cli.Cli { round_trips as "-n --round-trips N" }

fn output(command: Command) -> Text {
  match command {
    :run(options) => {
      played = incident.play(options.rate, Policy { allows_handoff: not options.no_handoff })
      "{played.story.text}\n{report.costs(played.kernel)}"
    }
    :bench(options) => {
      policy = Policy { allows_handoff: not options.no_handoff }
      report.costs(bench.run(options.round_trips, policy))
    }
  }
}

fn main() -> u8 {
  command = cli.read<Command>("fire-engine") catch e { return cli.report(e) }
  io.write_stdout(output(command)) catch e {
    return io.report(3, "fire-engine: output was lost: {e}")
  }

  0
}
