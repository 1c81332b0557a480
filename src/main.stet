// The command line. Everything else in the program is a pure simulation.
import cli
import io
import ./bench { RoundTrips }
import ./devices { Device }
import ./drivers { Rate }
import ./emergencies { Emergency }
import ./incident
import ./policy { Policy }
import ./report

// Simulates a microkernel that runs a fire engine, and reports what its crossings cost.
type Command =
  | run(Run)      // play out a fire
  | bench(Bench)  // pass messages between one client and one server

data Run {
  seed: u64 = 1,             // decides when the emergencies happen
  only: List<Emergency>,     // have this emergency, and not all of them
  calm: Bool,                // have no emergencies
  rate: Rate = 1000,         // passes of the control loop in a second
  no_handoff: Bool,          // always go through the ready queue
  in_kernel: List<Drivers>,  // move this driver into the kernel
} where not calm or only.is_empty(), "--calm can't be used with --only"

type Drivers = pump | valves | tank | panel | all

data Bench {
  round_trips: RoundTrips = 1_000_000,  // how many calls to make
  no_handoff: Bool,                     // always go through the ready queue
  in_kernel: List<BenchDriver>,         // move the server into the kernel
}

type BenchDriver = | server

Command is cli.Cli

Run is cli.Cli {
  only as "--only", rate as "--rate HZ", in_kernel as "--in-kernel"
}

Bench is cli.Cli {
  round_trips as "-n --round-trips N", in_kernel as "--in-kernel"
}

fn Run.chosen_emergencies(self) -> [Emergency] {
  if @calm or not @only.is_empty() { @only } else { Emergency.all }
}

fn Drivers.devices(self) -> List<Device> {
  match self {
    :pump => [:pump]
    :valves => [:valves]
    :tank => [:tank]
    :panel => [:panel]
    :all => Device.all
  }
}

fn output(command: Command) -> Text {
  match command {
    :run(options) => {
      policy = Policy { allows_handoff: not options.no_handoff }
      plan = emergencies.plan(options.chosen_emergencies(), options.seed)
      in_kernel = options.in_kernel.flat_map(named => named.devices())
      played = incident.play(options.rate, policy, plan, in_kernel)
      "{played.story.text}\n{report.costs(played.kernel())}"
    }
    :bench(options) => {
      policy = Policy { allows_handoff: not options.no_handoff }
      report.costs(bench.run(options.round_trips, policy, options.in_kernel.has(:server)).kernel())
    }
  }
}

fn main() -> u8 {
  command = cli.read<Command>("fire-engine") catch e { return cli.report(e) }
  io.write_stdout(output(command)) catch e {
    return io.report(3, "fire-engine: output was lost: {e}")
  }

  0
}
