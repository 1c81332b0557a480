// The command line. Everything else in the program is a pure simulation.
import cli
import io
import ./bench { RoundTrips }
import ./devices { Device }
import ./drivers { Rate }
import ./early_stop { Milliseconds }
import ./emergencies { Emergency }
import ./incident { Ending }
import ./policy { Policy }
import ./report

// Simulates a microkernel that runs a fire engine, and reports what its crossings cost.
type Command =
  | run(Scenario, Placement)  // play out a fire
  | compare(Scenario)         // play the same fire with different drivers in the kernel
  | bench(Bench)              // pass messages between one client and one server

data Scenario {
  seed: u64 = 1,              // decides when the emergencies happen
  only: List<Emergency>,      // have this emergency, and not all of them
  calm: Bool,                 // have no emergencies
  rate: Rate = 1000,          // passes of the control loop in a second
  no_handoff: Bool,           // always go through the ready queue
  stop_after: Milliseconds?,  // stop this many milliseconds after the engine arrives
} where not calm or only.is_empty(), "--calm can't be used with --only"

data Placement {
  in_kernel: List<Drivers>,  // move this driver into the kernel
}

// A Device by its name, or all of them. This can't just hold a Device, since std/cli doesn't allow
// values in the cases of a choice.
type Drivers = pump | valves | tank | panel | all

data Bench {
  round_trips: RoundTrips = 1_000_000,  // how many calls to make
  no_handoff: Bool,                     // always go through the ready queue
  in_kernel: List<BenchDriver>,         // move the server into the kernel
}

type BenchDriver = | server

Command is cli.Cli

Scenario is cli.Cli {
  only as "--only", rate as "--rate HZ", stop_after as "--stop-after MS"
}

Placement is cli.Cli { in_kernel as "--in-kernel" }

Bench is cli.Cli {
  round_trips as "-n --round-trips N", in_kernel as "--in-kernel"
}

fn Scenario.chosen_emergencies(self) -> [Emergency] {
  if @calm or not @only.is_empty() { @only } else { Emergency.all }
}

fn Scenario.play(self, in_kernel: [Device]) -> Ending {
  policy = Policy { allows_handoff: not @no_handoff }
  plan = emergencies.plan(@chosen_emergencies(), @seed)
  incident.play(@rate, policy, plan, in_kernel, @stop_after)
}

fn Drivers.devices(self) -> List<Device> {
  if self is :all { return Device.all }
  [Device.from_name(@name) else panic("each of the others is named for a device")]
}

fn output(command: Command) -> Text {
  match command {
    :run(scenario, placement) => {
      played = scenario.play(placement.in_kernel.flat_map(named => named.devices()))
      "{played.story.text}\n{report.costs(played.kernel)}"
    }
    :compare(scenario) => {
      var plays: List<(Text, Ending)> = [("none", scenario.play([]))]
      for device in Device.all { plays.push((device.name, scenario.play([device]))) }
      plays.push(("all", scenario.play(Device.all)))
      report.comparison(plays)
    }
    :bench(options) => {
      policy = Policy { allows_handoff: not options.no_handoff }
      report.costs(bench.run(options.round_trips, policy, options.in_kernel.has(:server)).kernel())
    }
  }
}

fn print(text: Str) -> u8 {
  io.write_stdout(text) catch e { return io.report(3, "fire-engine: output was lost: {e}") }

  0
}

fn main() -> u8 {
  // It prints only by a write that can tell of lost output, and succeeds only if that write did.
  claim never uses Console except [io.write_stdout]
  claim if result == 0 { io.write_stdout returned _ }

  // `cli.read` would print the help itself.
  words = Env.args()
  command = cli.parse<Command>("fire-engine", words.map(word => word[..])) catch e {
    if e.reason is :help { return print(e.help.map(line => "{line}\n").join("")) }
    return io.report(2, "fire-engine: {e} (see --help)")
  }

  print(output(command))
}
