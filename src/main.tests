// These tests run the real main on a simulated machine.
import server/scenarios { CommandResult, run_command }

fn with_tool(scene: fn()) { scenarios.run(main, autostart: false, scene) }

// Returns the whole numbers in the first line that starts with the title.
fn numbers(output: Str, title: Str) -> List<Int> {
  line = output.lines().first_where(line => line.starts_with("{title} ")) else panic("no {title}")
  line.words().filter_map(word => word.replace(",", "").to_int())
}

test "the report of two round trips" with scenarios {
  with_tool(() => {
    output = run_command("bench -n 2").stdout
    expect output.starts_with("cycles        server  client    all\n")
    expect numbers(output, "call") == [0, 60, 60] and numbers(output, "reply") == [40, 0, 40]
    expect numbers(output, "handoff") == [40, 40, 80]
      and numbers(output, "all") == [636, 1131, 1767]
    expect output.contains("\ntrap              6           60         20.4%  entering the kernel")
    expect output.ends_with("""
      own work      17   1.0%
      crossings  1,750  99.0%
      idle           0   0.0%
      clock      1,767

      Round trips: 2
      Crossings took 99.0% of the busy cycles, or 875 for each round trip.

      """)
  })
}

test "--no-handoff moves those crossings to the ready queue" with scenarios {
  with_tool(() => {
    output = run_command("bench -n 2 --no-handoff").stdout
    expect numbers(output, "handoff") == [0, 0, 0]
      and numbers(output, "schedule") == [390, 390, 780]
  })
}

test "a number that's out of range is refused" with scenarios {
  with_tool(() => {
    expect run_command("bench -n 0") == CommandResult {
      exit_code: 2,
      stderr: "fire-engine: --round-trips must be 1 to 1000000000000000 (see --help)\n",
    }
  })
}

test "a run tells its story, and its table adds up to the clock" with scenarios {
  with_tool(() => {
    output = run_command("run --rate 5").stdout
    expect output.starts_with("00:00.00  The engine arrives") and output.contains("The fire is out")

    [.., charged] = numbers(output, "all") else panic("the row has a total")
    expect numbers(output, "all").sum() == 2 * charged
    expect charged + numbers(output, "idle").sum() == numbers(output, "clock").sum()
  })
}

test "choosing the emergencies" with scenarios {
  with_tool(() => {
    expect run_command("run --rate 5").stdout.count("Emergency: ") == 7
    expect run_command("run --rate 5 --calm").stdout.count("Emergency: ") == 0
    expect run_command("run --rate 5 --only valve-jam --only flare-up").stdout.count("Emergency: ")
      == 2
    expect run_command("run --rate 5 --seed 2") != run_command("run --rate 5")
    expect run_command("run --calm --only valve-jam") == CommandResult {
      exit_code: 2,
      stderr: "fire-engine: --calm can't be used with --only (see --help)\n",
    }
  })
}

fn expect_output(command: Str, stdout: Str) {
  with_tool(() => {
    expect run_command(command) == CommandResult { exit_code: 0, stdout }
  })
}

test "a bench with the server in the kernel" with scenarios {
  expect_output(
    "bench -n 1000 --in-kernel server",
    """
      cycles        server   client      all
      instruction    3,000    3,005    6,005
      device             0        0        0
      trap               0   60,060   60,060
      call               0   30,000   30,000
      send               0        0        0
      receive       10,010        0   10,010
      reply         20,000        0   20,000
      handoff       20,000   20,000   40,000
      schedule         390      260      650
      space switch       0       70       70
      timer            160       80      240
      teardown           0      500      500
      restart            0        0        0
      all           53,560  113,975  167,535

      kind          times  cycles each  of busy time  spent on
      instruction   6,005            1          3.6%  running one instruction
      device            0           20          0.0%  waiting for a device's register
      trap          1,001           60         35.8%  entering the kernel and leaving it
      call          1,000           30         17.9%  passing a message and making a reply object
      send              0           20          0.0%  passing a message that needs no answer
      receive       1,001           10          6.0%  looking at an endpoint's queue
      reply         1,000           20         11.9%  using up a reply object
      handoff       2,000           20         23.9%  going straight to a waiting receiver
      schedule          5          130          0.4%  going through the ready queue
      space switch      1           70          0.0%  changing to another process's grants
      timer             3           80          0.1%  taking a timer interrupt
      teardown          1          500          0.3%  ending a process and waking its callers
      restart           0       20,000          0.0%  starting a dead process again

      own work     6,005   3.6%
      crossings  161,530  96.4%
      idle             0   0.0%
      clock      167,535

      Round trips: 1,000
      Crossings took 96.4% of the busy cycles, or 162 for each round trip.

      """,
  )
}

test "a long one, without handoffs" with scenarios {
  expect_output(
    "bench -n 1000000000000 --in-kernel server --no-handoff",
    """
      cycles                     server               client                  all
      instruction     3,000,000,000,000    3,000,000,000,005    6,000,000,000,005
      device                          0                    0                    0
      trap                            0   60,000,000,000,060   60,000,000,000,060
      call                            0   30,000,000,000,000   30,000,000,000,000
      send                            0                    0                    0
      receive        10,000,000,000,010                    0   10,000,000,000,010
      reply          20,000,000,000,000                    0   20,000,000,000,000
      handoff                         0                    0                    0
      schedule      130,000,000,000,130  130,000,000,000,130  260,000,000,000,260
      space switch                    0                   70                   70
      timer                           0                    0                    0
      teardown                        0                  500                  500
      restart                         0                    0                    0
      all           163,000,000,000,140  223,000,000,000,765  386,000,000,000,905

      kind                      times  cycles each  of busy time  spent on
      instruction   6,000,000,000,005            1          1.6%  running one instruction
      device                        0           20          0.0%  waiting for a device's register
      trap          1,000,000,000,001           60         15.5%  entering the kernel and leaving it
      call          1,000,000,000,000           30          7.8%  passing a message and making a reply object
      send                          0           20          0.0%  passing a message that needs no answer
      receive       1,000,000,000,001           10          2.6%  looking at an endpoint's queue
      reply         1,000,000,000,000           20          5.2%  using up a reply object
      handoff                       0           20          0.0%  going straight to a waiting receiver
      schedule      2,000,000,000,002          130         67.4%  going through the ready queue
      space switch                  1           70          0.0%  changing to another process's grants
      timer                         0           80          0.0%  taking a timer interrupt
      teardown                      1          500          0.0%  ending a process and waking its callers
      restart                       0       20,000          0.0%  starting a dead process again

      own work     6,000,000,000,005   1.6%
      crossings  380,000,000,000,900  98.4%
      idle                         0   0.0%
      clock      386,000,000,000,905

      Round trips: 1,000,000,000,000
      Crossings took 98.4% of the busy cycles, or 380 for each round trip.

      """,
  )
}

test "a bench can only move its server, which may be named twice" with scenarios {
  with_tool(() => {
    expect run_command("bench --in-kernel server --in-kernel server")
      == run_command("bench --in-kernel server")
    expect run_command("bench --in-kernel {each("client", "all", "pump")}") == CommandResult {
      exit_code: 2,
      stderr: "fire-engine: --in-kernel has to be one of server (see --help)\n",
    }
  })
}
