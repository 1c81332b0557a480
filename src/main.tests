// These tests run the real main on a simulated machine.
import server/scenarios { CommandResult, run_command }

fn with_tool(scene: fn()) { scenarios.run(main, autostart: false, scene) }

// Returns the whole numbers in the first line that starts with the title.
fn numbers(output: Str, title: Str) -> List<Int> {
  line = output.lines().first_where(line => line.starts_with("{title} ")) else panic("no {title}")
  line.words().filter_map(word => word.replace(",", "").to_int())
}

test "the report of two round trips" with scenarios {
  with_tool(() => {
    output = run_command("bench -n 2").stdout
    expect output.starts_with("cycles        server  client    all\n")
    expect numbers(output, "call") == [0, 60, 60] and numbers(output, "reply") == [40, 0, 40]
    expect numbers(output, "handoff") == [40, 40, 80]
      and numbers(output, "all") == [636, 1131, 1767]
    expect output.contains("\ntrap              6           60         20.4%  entering the kernel")
    expect output.ends_with("""
      own work      17   1.0%
      crossings  1,750  99.0%
      idle           0   0.0%
      clock      1,767

      Round trips: 2
      Crossings took 99.0% of the busy cycles, or 875 for each round trip.

      """)
  })
}

test "--no-handoff moves those crossings to the ready queue" with scenarios {
  with_tool(() => {
    output = run_command("bench -n 2 --no-handoff").stdout
    expect numbers(output, "handoff") == [0, 0, 0]
      and numbers(output, "schedule") == [390, 390, 780]
  })
}

test "a number that's out of range is refused" with scenarios {
  with_tool(() => {
    expect run_command("bench -n 0") == CommandResult {
      exit_code: 2,
      stderr: "fire-engine: --round-trips must be 1 to 1000000000000000 (see --help)\n",
    }
  })
}

test "a run tells its story, and its table adds up to the clock" with scenarios {
  with_tool(() => {
    output = run_command("run --rate 5").stdout
    expect output.starts_with("00:00.00  The engine arrives") and output.contains("The fire is out")

    [.., charged] = numbers(output, "all") else panic("the row has a total")
    expect numbers(output, "all").sum() == 2 * charged
    expect charged + numbers(output, "idle").sum() == numbers(output, "clock").sum()
  })
}

test "choosing the emergencies" with scenarios {
  with_tool(() => {
    expect run_command("run --rate 5").stdout.count("Emergency: ") == 7
    expect run_command("run --rate 5 --calm").stdout.count("Emergency: ") == 0
    expect run_command("run --rate 5 --only valve-jam --only flare-up").stdout.count("Emergency: ")
      == 2
    expect run_command("run --rate 5 --seed 2") != run_command("run --rate 5")
    expect run_command("run --calm --only valve-jam") == CommandResult {
      exit_code: 2,
      stderr: "fire-engine: --calm can't be used with --only (see --help)\n",
    }
  })
}
