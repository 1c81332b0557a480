// These tests run the real main on a simulated machine. They're grouped by subject: the command
// line, fires, drivers in the kernel, stops, comparisons and benches.
import server/scenarios { CommandResult, run_command }

const outputs = embed "outputs/"

fn with_tool(scene: fn()) { scenarios.run(main, autostart: false, scene) }

// The command has to succeed, and print just what's in that file of src/outputs/.
fn expect_output(command: Str, file: Str) {
  (_, bytes) = outputs.first_where(((name, _)) => name == file) else panic("no {file}")
  with_tool(() => {
    expect run_command(command) == CommandResult { exit_code: 0, stdout: bytes.utf8_lossy() }
  })
}

fn expect_refusal(command: Str, message: Str) {
  with_tool(() => {
    expect run_command(command)
      == CommandResult { exit_code: 2, stderr: "fire-engine: {message} (see --help)\n" }
  })
}

// Returns the whole numbers in the first line that starts with the title.
fn numbers(output: Str, title: Str) -> List<Int> {
  line = output.lines().first_where(line => line.starts_with("{title} ")) else panic("no {title}")
  line.words().filter_map(word => word.replace(",", "").to_int())
}

// The command line

test "help is printed, however it's asked for" with scenarios {
  expect_output(each("--help", "-h", "help"), "help.txt")
}

test "a command's help lists its options, their limits and their choices" with scenarios {
  expect_output("run --help", "help_run.txt")
}

test "a calm run can't have an emergency" with scenarios {
  expect_refusal(
    "run --calm --only {each("valve-jam", "flare-up")}",
    "--calm can't be used with --only",
  )
}

test "--in-kernel has a name for each device's driver" {
  device = each(Device.all)
  expect Drivers.from_name(device.name).map(named => named.devices()) == [device]
}

test "a run can only move its drivers into the kernel" with scenarios {
  expect_refusal(
    "run --in-kernel {each("control", "server", "none")}",
    "--in-kernel has to be one of pump, valves, tank, panel, all",
  )
}

test "a stop has to be a whole number of milliseconds, up to an hour" with scenarios {
  command = each("run", "compare")
  (time, message) = each(
    ("0", "must be 1 to 3600000"),
    ("-1", "must be 1 to 3600000"),
    ("3600001", "must be 1 to 3600000"),
    ("1.5", "has to be an integer"),
    ("1s", "has to be an integer"),
    ("", "needs a value after it: MS"),
  )

  expect_refusal("{command} --stop-after {time}", "--stop-after {message}")
}

test "a comparison refuses what a run does, and --in-kernel" with scenarios {
  (options, message) = each(
    ("--in-kernel pump", "unknown option --in-kernel"),
    ("--calm --only flare-up", "--calm can't be used with --only"),
    ("--rate 0", "--rate must be 1 to 10000000"),
  )

  expect_refusal("compare {options}", message)
}

test "a bench needs at least one round trip" with scenarios {
  expect_refusal("bench -n 0", "--round-trips must be 1 to 1000000000000000")
}

test "a bench can only move its server into the kernel" with scenarios {
  expect_refusal(
    "bench --in-kernel {each("client", "all", "pump")}",
    "--in-kernel has to be one of server",
  )
}

test "a bench can't be stopped" with scenarios {
  expect_refusal("bench --stop-after 1", "unknown option --stop-after")
}

// Fires

test "a run with no options has every emergency, and puts the fire out" with scenarios {
  expect_output("run", "run.txt")
}

test "a run that loses the house still reports, and exits with 0" with scenarios {
  expect_output("run --seed 40 --rate 10", "run_house_lost.txt")
}

test "a run tells its story, and its table adds up to the clock" with scenarios {
  with_tool(() => {
    output = run_command("run --rate 5").stdout
    expect output.starts_with("00:00.00  The engine arrives") and output.contains("The fire is out")

    [.., charged] = numbers(output, "all") else panic("the row has a total")
    expect numbers(output, "all").sum() == 2 * charged
    expect charged + numbers(output, "idle").sum() == numbers(output, "clock").sum()
  })
}

test "--calm and --only choose the emergencies, and --seed moves them" with scenarios {
  with_tool(() => {
    expect run_command("run --rate 5").stdout.count("Emergency: ") == 7
    expect run_command("run --rate 5 --calm").stdout.count("Emergency: ") == 0
    expect run_command("run --rate 5 --only valve-jam --only flare-up").stdout.count("Emergency: ")
      == 2
    expect run_command("run --rate 5 --seed 2") != run_command("run --rate 5")
  })
}

test "a run rounds up a percentage that's exactly halfway" with scenarios {
  expect_output("run --calm --no-handoff --stop-after 2", "run_halves.txt")
}

// Drivers in the kernel

test "a run can move two drivers into the kernel, and name one of them twice" with scenarios {
  expect_output(
    "run --calm --rate 100 --in-kernel tank --in-kernel panel --in-kernel tank",
    "run_two_in_kernel.txt",
  )
}

test "in the kernel, the pump's stray access goes unnoticed, and the house is lost" with scenarios {
  expect_output("run --only pump-sensor --in-kernel pump", "run_pump_in_kernel.txt")
}

test "with every driver in the kernel, the machine panics twice" with scenarios {
  expect_output("run --in-kernel all", "run_all_in_kernel.txt")
}

test "at one pass a second, a bug waits for the next call before it panics the machine"
    with scenarios {
  expect_output(
    "run --rate 1 --only valve-jam --only tank-echo --in-kernel valves",
    "run_one_pass_a_second.txt",
  )
}

test "a panic drops the restart of a driver that's already dead" with scenarios {
  expect_output(
    "run --seed 242 --only pump-sensor --only tank-sensor --rate 50 --no-handoff --in-kernel tank",
    "run_panic_before_restart.txt",
  )
}

// Stops

test "the first millisecond is the boot and one pass, and the next alarm doesn't ring"
    with scenarios {
  expect_output("run --calm --stop-after 1", "stop_after_one_pass.txt")
}

test "a stop on a tick comes after that tick's news" with scenarios {
  expect_output("run --stop-after 60000", "stop_on_tick.txt")
}

test "a processor that's never idle stops on time, between two ticks" with scenarios {
  expect_output("run --calm --rate 5000 --stop-after 257", "stop_while_busy.txt")
}

test "a run can stop while the machine is down" with scenarios {
  expect_output("run --only tank-sensor --in-kernel tank --stop-after 22950", "stop_while_down.txt")
}

test "a stop after a reboot goes by the story's time" with scenarios {
  expect_output(
    "run --rate 100 --no-handoff --in-kernel all --stop-after 39999",
    "stop_after_reboot.txt",
  )
}

test "a fire that's out at the very moment of the stop isn't stopped" with scenarios {
  expect_output("run --calm --rate 10 --stop-after 150300", "stop_as_fire_ends.txt")
}

test "a stop after the fire is over changes nothing" with scenarios {
  command = each("run --rate 5", "run --rate 5 --in-kernel all", "compare --rate 5")
  with_tool(() => {
    expect run_command("{command} --stop-after 3600000") == run_command(command)
  })
}

test "a restart that's cut short by a stop on a tick isn't told" with scenarios {
  expect_output("run --rate 35 --stop-after 92500", "stop_in_restart.txt")
}

test "a restart that ends just before the stop is told" with scenarios {
  expect_output("run --rate 35 --stop-after 92501", "stop_after_restart.txt")
}

test "a panic that's cut short by the stop isn't told" with scenarios {
  expect_output("run --seed 59 --rate 6 --in-kernel tank --stop-after 126000", "stop_in_panic.txt")
}

test "a reboot that's cut short by a stop just after a tick isn't told" with scenarios {
  expect_output("run --seed 10 --rate 3 --in-kernel all --stop-after 67705", "stop_in_reboot.txt")
}

// Comparisons

test "a comparison has a row for no driver in the kernel, for each, and for all" with scenarios {
  expect_output("compare", "compare.txt")
}

test "a comparison plays every fire with the same rate, handoffs and emergencies" with scenarios {
  expect_output(
    "compare --no-handoff --rate 20 --only valve-jam --only tank-echo",
    "compare_chosen.txt",
  )
}

// Works out a row of the comparison from what a run printed.
fn row_of(name: Str, run: Str) -> Text {
  (clock, idle) = (numbers(run, "clock").sum(), numbers(run, "idle").sum())
  some(verdict) = run.cut_text("Crossings took ").1 else panic("the run has a verdict")
  words = verdict.words().list()
  ending = run.cut_text("The fire is out, with ").1 else run.cut_text("The run is stopped, with ").1
  saved = ending.map(rest => rest.cut(' ').0) else "0%"
  tenths = (2000 * (clock - idle) + clock) / (2 * clock)
  busy = "{tenths / 10}.{tenths % 10}"
  "{name} {busy}% {words[0]} {words[6]} {run.count("killed")} {run.count("panicked")} {saved}"
}

test "each row of a comparison agrees with its run" with scenarios {
  options = each(
    "--rate 40 --seed 40",
    "--rate 1 --calm",
    "--rate 50 --seed 242 --only pump-sensor --only tank-sensor --no-handoff",
    "--rate 10000000 --no-handoff --stop-after 1",
    "--rate 50 --stop-after 32905",
  )
  with_tool(() => {
    rows = run_command("compare {options}").stdout
      .lines()[1..]
      .map(line => line.words().list().join(" "))
    expect rows == ["none", "pump", "valves", "tank", "panel", "all"].map(name => {
      moved = if name == "none" { "" } else { " --in-kernel {name}" }
      row_of(name, run_command("run {options}{moved}").stdout)
    })
  })
}

test "a comparison stops each of its fires" with scenarios {
  expect_output("compare --rate 50 --stop-after 170000", "compare_stopped.txt")
}

test "a comparison doesn't count a panic that's cut short by the stop" with scenarios {
  expect_output("compare --seed 59 --rate 6 --stop-after 126000", "compare_stopped_in_panic.txt")
}

test "a comparison rounds up a percentage that's exactly halfway" with scenarios {
  expect_output("compare --calm --stop-after 2", "compare_halves.txt")
}

// Benches

test "a bench reports two round trips by process, by kind and in all" with scenarios {
  with_tool(() => {
    output = run_command("bench -n 2").stdout
    expect output.starts_with("cycles        server  client    all\n")
    expect numbers(output, "call") == [0, 60, 60] and numbers(output, "reply") == [40, 0, 40]
    expect numbers(output, "handoff") == [40, 40, 80]
      and numbers(output, "all") == [636, 1131, 1767]
    expect output.contains("\ntrap              6           60         20.4%  entering the kernel")
    expect output.ends_with("""
      own work      17   1.0%
      crossings  1,750  99.0%
      idle           0   0.0%
      clock      1,767

      Round trips: 2
      Crossings took 99.0% of the busy cycles, or 875 for each round trip.

      """)
  })
}

test "--no-handoff sends a bench's calls and answers through the ready queue" with scenarios {
  with_tool(() => {
    output = run_command("bench -n 2 --no-handoff").stdout
    expect numbers(output, "handoff") == [0, 0, 0]
      and numbers(output, "schedule") == [390, 390, 780]
  })
}

test "a bench's client pays for the timer and the ready queue once in each slice" with scenarios {
  expect_output("bench -n 20000", "bench_many_slices.txt")
}

test "the largest bench's figures are exact" with scenarios {
  expect_output("bench -n 1000000000000000 --no-handoff", "bench_largest.txt")
}

test "a bench's server pays for no trap or space switch in the kernel" with scenarios {
  expect_output("bench -n 1000 --in-kernel server", "bench_in_kernel.txt")
}

test "a bench makes a trillion round trips to the kernel, without handoffs" with scenarios {
  expect_output(
    "bench -n 1000000000000 --in-kernel server --no-handoff",
    "bench_in_kernel_no_handoff.txt",
  )
}

test "a bench's server may be named twice" with scenarios {
  with_tool(() => {
    expect run_command("bench --in-kernel server --in-kernel server")
      == run_command("bench --in-kernel server")
  })
}
