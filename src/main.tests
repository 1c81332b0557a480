// These tests run the real main on a simulated machine.
import server/scenarios { CommandResult, run_command }

fn with_tool(scene: fn()) { scenarios.run(main, autostart: false, scene) }

// Returns the whole numbers in the first line that starts with the title.
fn numbers(output: Str, title: Str) -> List<Int> {
  line = output.lines().first_where(line => line.starts_with("{title} ")) else panic("no {title}")
  line.words().filter_map(word => word.replace(",", "").to_int())
}

test "the report of two round trips" with scenarios {
  with_tool(() => {
    output = run_command("bench -n 2").stdout
    expect output.starts_with("cycles        server  client    all\n")
    expect numbers(output, "call") == [0, 60, 60] and numbers(output, "reply") == [40, 0, 40]
    expect numbers(output, "handoff") == [40, 40, 80]
      and numbers(output, "all") == [636, 1131, 1767]
    expect output.contains("\ntrap              6           60         20.4%  entering the kernel")
    expect output.ends_with("""
      own work      17   1.0%
      crossings  1,750  99.0%
      idle           0   0.0%
      clock      1,767

      Round trips: 2
      Crossings took 99.0% of the busy cycles, or 875 for each round trip.

      """)
  })
}

test "--no-handoff moves those crossings to the ready queue" with scenarios {
  with_tool(() => {
    output = run_command("bench -n 2 --no-handoff").stdout
    expect numbers(output, "handoff") == [0, 0, 0]
      and numbers(output, "schedule") == [390, 390, 780]
  })
}

test "a number that's out of range is refused" with scenarios {
  with_tool(() => {
    expect run_command("bench -n 0") == CommandResult {
      exit_code: 2,
      stderr: "fire-engine: --round-trips must be 1 to 1000000000000000 (see --help)\n",
    }
  })
}

test "a run tells its story, and its table adds up to the clock" with scenarios {
  with_tool(() => {
    output = run_command("run --rate 5").stdout
    expect output.starts_with("00:00.00  The engine arrives") and output.contains("The fire is out")

    [.., charged] = numbers(output, "all") else panic("the row has a total")
    expect numbers(output, "all").sum() == 2 * charged
    expect charged + numbers(output, "idle").sum() == numbers(output, "clock").sum()
  })
}

test "choosing the emergencies" with scenarios {
  with_tool(() => {
    expect run_command("run --rate 5").stdout.count("Emergency: ") == 7
    expect run_command("run --rate 5 --calm").stdout.count("Emergency: ") == 0
    expect run_command("run --rate 5 --only valve-jam --only flare-up").stdout.count("Emergency: ")
      == 2
    expect run_command("run --rate 5 --seed 2") != run_command("run --rate 5")
    expect run_command("run --calm --only valve-jam") == CommandResult {
      exit_code: 2,
      stderr: "fire-engine: --calm can't be used with --only (see --help)\n",
    }
  })
}

fn expect_output(command: Str, stdout: Str) {
  with_tool(() => {
    expect run_command(command) == CommandResult { exit_code: 0, stdout }
  })
}

test "a bench with the server in the kernel" with scenarios {
  expect_output(
    "bench -n 1000 --in-kernel server",
    """
      cycles        server   client      all
      instruction    3,000    3,005    6,005
      device             0        0        0
      trap               0   60,060   60,060
      call               0   30,000   30,000
      send               0        0        0
      receive       10,010        0   10,010
      reply         20,000        0   20,000
      handoff       20,000   20,000   40,000
      schedule         390      260      650
      space switch       0       70       70
      timer            160       80      240
      teardown           0      500      500
      restart            0        0        0
      all           53,560  113,975  167,535

      kind          times  cycles each  of busy time  spent on
      instruction   6,005            1          3.6%  running one instruction
      device            0           20          0.0%  waiting for a device's register
      trap          1,001           60         35.8%  entering the kernel and leaving it
      call          1,000           30         17.9%  passing a message and making a reply object
      send              0           20          0.0%  passing a message that needs no answer
      receive       1,001           10          6.0%  looking at an endpoint's queue
      reply         1,000           20         11.9%  using up a reply object
      handoff       2,000           20         23.9%  going straight to a waiting receiver
      schedule          5          130          0.4%  going through the ready queue
      space switch      1           70          0.0%  changing to another process's grants
      timer             3           80          0.1%  taking a timer interrupt
      teardown          1          500          0.3%  ending a process and waking its callers
      restart           0       20,000          0.0%  starting a dead process again

      own work     6,005   3.6%
      crossings  161,530  96.4%
      idle             0   0.0%
      clock      167,535

      Round trips: 1,000
      Crossings took 96.4% of the busy cycles, or 162 for each round trip.

      """,
  )
}

test "a long one, without handoffs" with scenarios {
  expect_output(
    "bench -n 1000000000000 --in-kernel server --no-handoff",
    """
      cycles                     server               client                  all
      instruction     3,000,000,000,000    3,000,000,000,005    6,000,000,000,005
      device                          0                    0                    0
      trap                            0   60,000,000,000,060   60,000,000,000,060
      call                            0   30,000,000,000,000   30,000,000,000,000
      send                            0                    0                    0
      receive        10,000,000,000,010                    0   10,000,000,000,010
      reply          20,000,000,000,000                    0   20,000,000,000,000
      handoff                         0                    0                    0
      schedule      130,000,000,000,130  130,000,000,000,130  260,000,000,000,260
      space switch                    0                   70                   70
      timer                           0                    0                    0
      teardown                        0                  500                  500
      restart                         0                    0                    0
      all           163,000,000,000,140  223,000,000,000,765  386,000,000,000,905

      kind                      times  cycles each  of busy time  spent on
      instruction   6,000,000,000,005            1          1.6%  running one instruction
      device                        0           20          0.0%  waiting for a device's register
      trap          1,000,000,000,001           60         15.5%  entering the kernel and leaving it
      call          1,000,000,000,000           30          7.8%  passing a message and making a reply object
      send                          0           20          0.0%  passing a message that needs no answer
      receive       1,000,000,000,001           10          2.6%  looking at an endpoint's queue
      reply         1,000,000,000,000           20          5.2%  using up a reply object
      handoff                       0           20          0.0%  going straight to a waiting receiver
      schedule      2,000,000,000,002          130         67.4%  going through the ready queue
      space switch                  1           70          0.0%  changing to another process's grants
      timer                         0           80          0.0%  taking a timer interrupt
      teardown                      1          500          0.0%  ending a process and waking its callers
      restart                       0       20,000          0.0%  starting a dead process again

      own work     6,000,000,000,005   1.6%
      crossings  380,000,000,000,900  98.4%
      idle                         0   0.0%
      clock      386,000,000,000,905

      Round trips: 1,000,000,000,000
      Crossings took 98.4% of the busy cycles, or 380 for each round trip.

      """,
  )
}

test "a bench can only move its server, which may be named twice" with scenarios {
  with_tool(() => {
    expect run_command("bench --in-kernel server --in-kernel server")
      == run_command("bench --in-kernel server")
    expect run_command("bench --in-kernel {each("client", "all", "pump")}") == CommandResult {
      exit_code: 2,
      stderr: "fire-engine: --in-kernel has to be one of server (see --help)\n",
    }
  })
}

test "a calm fire with two drivers in the kernel, one of them named twice" with scenarios {
  expect_output(
    "run --calm --rate 100 --in-kernel tank --in-kernel panel --in-kernel tank",
    """
      00:00.00  The engine arrives at a house fire, with a full tank.
      00:00.10  Line 1 opens.
      00:00.10  Line 2 opens.
      00:20.00  [############            ]  5.9 MW   tank 1,497 L   pump 661 kPa
      00:40.00  [###########             ]  5.2 MW   tank 1,188 L   pump 661 kPa
      01:00.00  [#########               ]  4.5 MW   tank   880 L   pump 661 kPa
      01:00.00  The crew connects a hydrant.
      01:20.00  [########                ]  3.7 MW   tank   969 L   pump 661 kPa
      01:40.00  [######                  ]  2.7 MW   tank 1,061 L   pump 661 kPa
      02:00.00  [####                    ]  1.7 MW   tank 1,153 L   pump 661 kPa
      02:20.00  [##                      ]  0.6 MW   tank 1,244 L   pump 661 kPa
      02:30.30  The fire is out, with 50% of the house saved.

      cycles             pump     valves       tank      panel     control         all
      instruction     345,801    135,271    210,421     75,150     495,309   1,261,952
      device          901,820  1,803,620  1,803,620    901,800           0   5,410,860
      trap          1,803,660    901,860          0          0   4,509,000   7,214,520
      call            450,900          0          0          0   1,352,700   1,803,600
      send                  0          0          0          0     300,600     300,600
      receive         150,310    150,310    300,610    150,310           0     751,540
      reply           300,600    300,600    601,200          0           0   1,202,400
      handoff         601,200    300,600    601,200          0     901,800   2,404,800
      schedule            130        130        130  1,954,030   1,954,030   3,908,450
      space switch  1,052,170  1,052,170          0          0   2,104,270   4,208,610
      timer                 0          0          0          0   1,202,320   1,202,320
      teardown              0          0          0          0           0           0
      restart               0          0          0          0           0           0
      all           5,606,591  4,644,561  3,517,181  3,081,290  12,820,029  29,669,652

      kind              times  cycles each  of busy time  spent on
      instruction   1,261,952            1          4.3%  running one instruction
      device          270,543           20         18.2%  waiting for a device's register
      trap            120,242           60         24.3%  entering the kernel and leaving it
      call             60,120           30          6.1%  passing a message and making a reply object
      send             15,030           20          1.0%  passing a message that needs no answer
      receive          75,154           10          2.5%  looking at an endpoint's queue
      reply            60,120           20          4.1%  using up a reply object
      handoff         120,240           20          8.1%  going straight to a waiting receiver
      schedule         30,065          130         13.2%  going through the ready queue
      space switch     60,123           70         14.2%  changing to another process's grants
      timer            15,029           80          4.1%  taking a timer interrupt
      teardown              0          500          0.0%  ending a process and waking its callers
      restart               0       20,000          0.0%  starting a dead process again

      own work       6,672,812   0.4%
      crossings     22,996,840   1.5%
      idle       1,473,330,348  98.0%
      clock      1,503,000,000

      Round trips: 60,120
      Crossings took 77.5% of the busy cycles, or 383 for each round trip.

      """,
  )
}

test "in the kernel, the pump's stray access goes unnoticed, and the house is lost" with scenarios {
  expect_output(
    "run --only pump-sensor --in-kernel pump",
    """
      00:00.00  The engine arrives at a house fire, with a full tank.
      00:00.10  Line 1 opens.
      00:00.10  Line 2 opens.
      00:20.00  [############            ]  5.9 MW   tank 1,497 L   pump 661 kPa
      00:40.00  [###########             ]  5.2 MW   tank 1,188 L   pump 661 kPa
      00:53.90  Emergency: The pump's pressure sensor goes wild.
      01:00.00  [##########              ]  4.8 MW   tank   955 L   pump 65000 kPa
      01:00.00  The crew connects a hydrant.
      01:20.00  [###########             ]  5.3 MW   tank 1,353 L   pump 65000 kPa
      01:40.00  [############            ]  5.9 MW   tank 1,701 L   pump 65000 kPa
      02:00.00  [#############           ]  6.5 MW   tank 1,701 L   pump 65000 kPa
      02:20.00  [###############         ]  7.1 MW   tank 1,701 L   pump 65000 kPa
      02:40.00  [################        ]  7.9 MW   tank 1,701 L   pump 65000 kPa
      02:57.60  The house is lost.

      cycles              pump      valves        tank       panel      control          all
      instruction    4,209,601   1,598,401   2,486,401     888,000    5,773,699   14,956,102
      device        15,604,020  21,312,020  21,312,020  10,656,000            0   68,884,060
      trap                   0  10,656,060  21,312,060  10,656,060   53,280,000   95,904,180
      call           5,328,000           0           0           0   15,984,000   21,312,000
      send                   0           0           0           0    3,552,000    3,552,000
      receive        1,776,010   1,776,010   3,552,010   1,776,010            0    8,880,040
      reply          3,552,000   3,552,000   7,104,000           0            0   14,208,000
      handoff        7,104,000   3,552,000   7,104,000           0   10,656,000   28,416,000
      schedule             130         130         130  23,088,130   23,088,130   46,176,650
      space switch           0  12,432,070  24,864,070  12,432,070   49,728,070   99,456,280
      timer                  0           0           0           0   14,207,920   14,207,920
      teardown               0           0           0           0            0            0
      restart                0           0           0           0            0            0
      all           37,573,761  54,878,691  87,734,691  59,496,270  176,269,819  415,953,232

      kind               times  cycles each  of busy time  spent on
      instruction   14,956,102            1          3.6%  running one instruction
      device         3,444,203           20         16.6%  waiting for a device's register
      trap           1,598,403           60         23.1%  entering the kernel and leaving it
      call             710,400           30          5.1%  passing a message and making a reply object
      send             177,600           20          0.9%  passing a message that needs no answer
      receive          888,004           10          2.1%  looking at an endpoint's queue
      reply            710,400           20          3.4%  using up a reply object
      handoff        1,420,800           20          6.8%  going straight to a waiting receiver
      schedule         355,205          130         11.1%  going through the ready queue
      space switch   1,420,804           70         23.9%  changing to another process's grants
      timer            177,599           80          3.4%  taking a timer interrupt
      teardown               0          500          0.0%  ending a process and waking its callers
      restart                0       20,000          0.0%  starting a dead process again

      own work      83,840,162   4.7%
      crossings    332,113,070  18.7%
      idle       1,360,046,768  76.6%
      clock      1,776,000,000

      Round trips: 710,400
      Crossings took 79.8% of the busy cycles, or 468 for each round trip.

      """,
  )
}

test "with every driver in the kernel, the machine panics twice" with scenarios {
  expect_output(
    "run --in-kernel all",
    """
      00:00.00  The engine arrives at a house fire, with a full tank.
      00:00.10  Line 1 opens.
      00:00.10  Line 2 opens.
      00:13.80  Emergency: The tank's sensor reports twice.
      00:13.80  Kernel: refused an answer from tank, whose reply object was no good.
      00:20.00  [############            ]  5.9 MW   tank 1,497 L   pump 661 kPa
      00:22.90  Emergency: The tank's sensor loses its scale.
      00:22.90  Kernel: panicked, because tank divided by zero.
      00:23.00  Line 1 shuts.
      00:23.00  Line 2 shuts.
      00:32.91  Kernel: rebooted.
      00:33.00  Line 1 opens.
      00:33.00  Line 2 opens.
      00:40.00  [############            ]  5.9 MW   tank 1,346 L   pump 662 kPa
      00:53.90  Emergency: The pump's pressure sensor goes wild.
      01:00.00  [############            ]  5.5 MW   tank 1,114 L   pump 65000 kPa
      01:00.00  The crew connects a hydrant.
      01:16.80  Emergency: The roof catches.
      01:20.00  [###############         ]  7.1 MW   tank 1,512 L   pump 65000 kPa
      01:32.20  Emergency: The valves jam, and never say that they're ready.
      01:32.22  Kernel: panicked, because valves had hung.
      01:32.30  Line 1 shuts.
      01:32.30  Line 2 shuts.
      01:32.90  Emergency: Line 2 bursts.
      01:38.80  Emergency: A water main breaks, and the hydrant runs dry.
      01:40.00  [################        ]  7.9 MW   tank     0 L   pump   0 kPa
      01:42.23  Kernel: rebooted.
      01:42.30  Line 1 opens.
      01:42.30  Line 2 opens.
      01:42.80  Line 2 shuts.
      01:47.90  The crew replaces the burst hose.
      02:00.00  [#################       ]  8.1 MW   tank 1,559 L   pump 680 kPa
      02:02.80  Line 2 opens.
      02:20.00  [################        ]  7.8 MW   tank 1,272 L   pump 662 kPa
      02:40.00  [###############         ]  7.3 MW   tank   964 L   pump 662 kPa
      02:40.40  The house is lost.

      cycles              pump      valves        tank       panel      control          all
      instruction    3,269,643   1,289,329   1,965,056     701,800    4,642,423   11,868,251
      device         9,953,660  17,017,180  16,843,380   8,421,600            0   52,235,820
      trap                   0           0           0           0   42,108,180   42,108,180
      call           4,210,800           0           0           0   12,632,490   16,843,290
      send                   0           0           0           0    2,807,200    2,807,200
      receive        1,403,630   1,403,630   2,807,240   1,403,630            0    7,018,130
      reply          2,807,200   2,807,200   5,614,440           0            0   11,228,840
      handoff        5,614,400   2,807,220   5,614,440           0    8,421,600   22,457,660
      schedule             390         910         390  18,247,190   18,247,580   36,496,460
      space switch           0           0           0           0          210          210
      timer                  0         400           0           0   11,228,720   11,229,120
      teardown           1,000       1,000       1,000       1,000        1,000        5,000
      restart           40,000      40,000      40,000      40,000       40,000      200,000
      all           27,300,723  25,366,869  32,885,946  28,815,220  100,129,403  214,498,161

      kind               times  cycles each  of busy time  spent on
      instruction   11,868,251            1          5.5%  running one instruction
      device         2,611,791           20         24.4%  waiting for a device's register
      trap             701,803           60         19.6%  entering the kernel and leaving it
      call             561,443           30          7.9%  passing a message and making a reply object
      send             140,360           20          1.3%  passing a message that needs no answer
      receive          701,813           10          3.3%  looking at an endpoint's queue
      reply            561,442           20          5.2%  using up a reply object
      handoff        1,122,883           20         10.5%  going straight to a waiting receiver
      schedule         280,742          130         17.0%  going through the ready queue
      space switch           3           70          0.0%  changing to another process's grants
      timer            140,364           80          5.2%  taking a timer interrupt
      teardown              10          500          0.0%  ending a process and waking its callers
      restart               10       20,000          0.1%  starting a dead process again

      own work      64,104,071   4.0%
      crossings    150,394,090   9.4%
      idle       1,389,501,839  86.6%
      clock      1,604,000,000

      Round trips: 561,441
      Crossings took 70.1% of the busy cycles, or 268 for each round trip.

      """,
  )
}

test "a panic drops the restart of a driver that's already dead" with scenarios {
  expect_output(
    "run --seed 242 --only pump-sensor --only tank-sensor --rate 50 --no-handoff --in-kernel tank",
    """
      00:00.00  The engine arrives at a house fire, with a full tank.
      00:00.10  Line 1 opens.
      00:00.10  Line 2 opens.
      00:11.20  Emergency: The pump's pressure sensor goes wild.
      00:11.20  Kernel: killed pump, which tried to read a register of the valves, and woke 1 caller with an error.
      00:11.30  Emergency: The tank's sensor loses its scale.
      00:11.30  Kernel: panicked, because tank divided by zero.
      00:11.40  Line 1 shuts.
      00:11.40  Line 2 shuts.
      00:20.00  [#############           ]  6.5 MW   tank     0 L   pump   0 kPa
      00:21.31  Kernel: rebooted.
      00:21.40  Line 1 opens.
      00:21.40  Line 2 opens.
      00:40.00  [############            ]  5.9 MW   tank 1,346 L   pump 662 kPa
      01:00.00  [###########             ]  5.3 MW   tank 1,038 L   pump 662 kPa
      01:00.00  The crew connects a hydrant.
      01:20.00  [##########              ]  4.5 MW   tank 1,128 L   pump 662 kPa
      01:40.00  [########                ]  3.7 MW   tank 1,219 L   pump 662 kPa
      02:00.00  [######                  ]  2.8 MW   tank 1,311 L   pump 662 kPa
      02:20.00  [####                    ]  1.8 MW   tank 1,402 L   pump 662 kPa
      02:40.00  [##                      ]  0.7 MW   tank 1,494 L   pump 662 kPa
      02:51.40  The fire is out, with 38% of the house saved.

      cycles             pump     valves       tank      panel     control         all
      instruction     185,619     72,632    112,958     40,350     265,970     677,529
      device          483,980    968,440    968,240    484,200           0   2,904,860
      trap            968,040    484,320          0    484,320   2,421,060   4,357,740
      call            241,980          0          0          0     726,330     968,310
      send                  0          0          0          0     161,400     161,400
      receive          80,670     80,720    161,380     80,720           0     403,490
      reply           161,300    161,400    322,720          0           0     645,420
      handoff               0          0          0          0           0           0
      schedule      2,097,420  1,049,360  2,098,070  1,049,360   4,196,270  10,490,480
      space switch    564,760    565,040          0    565,040   1,694,630   3,389,470
      timer                 0          0          0          0     645,520     645,520
      teardown            500        500        500        500         500       2,500
      restart          20,000     20,000     20,000     20,000      20,000     100,000
      all           4,804,269  3,402,412  3,683,868  2,724,490  10,131,680  24,746,719

      kind            times  cycles each  of busy time  spent on
      instruction   677,529            1          2.7%  running one instruction
      device        145,243           20         11.7%  waiting for a device's register
      trap           72,629           60         17.6%  entering the kernel and leaving it
      call           32,277           30          3.9%  passing a message and making a reply object
      send            8,070           20          0.7%  passing a message that needs no answer
      receive        40,349           10          1.6%  looking at an endpoint's queue
      reply          32,271           20          2.6%  using up a reply object
      handoff             0           20          0.0%  going straight to a waiting receiver
      schedule       80,696          130         42.4%  going through the ready queue
      space switch   48,421           70         13.7%  changing to another process's grants
      timer           8,069           80          2.6%  taking a timer interrupt
      teardown            5          500          0.0%  ending a process and waking its callers
      restart             5       20,000          0.4%  starting a dead process again

      own work       3,582,389   0.2%
      crossings     21,164,330   1.2%
      idle       1,689,253,281  98.6%
      clock      1,714,000,000

      Round trips: 32,271
      Crossings took 85.5% of the busy cycles, or 656 for each round trip.

      """,
  )
}

test "a run can only move its drivers" with scenarios {
  with_tool(() => {
    expect run_command("run --in-kernel {each("control", "server", "none")}") == CommandResult {
      exit_code: 2,
      stderr: "fire-engine: --in-kernel has to be one of pump, valves, tank, panel, all (see --help)\n",
    }
  })
}

test "a comparison" with scenarios {
  expect_output(
    "compare",
    """
      in kernel   busy  crossings  each round trip  kills  panics  house saved
      none       25.7%      82.7%              533      3       0          32%
      pump       23.4%      79.8%              468      2       0           0%
      valves     22.6%      81.3%              483      2       1          28%
      tank       20.7%      79.6%              433      2       1          19%
      panel      23.7%      81.3%              483      3       0          32%
      all        13.4%      70.1%              268      0       2           0%

      """,
  )
}

// Works out a row of the comparison from what a run printed.
fn row_of(name: Str, run: Str) -> Text {
  (clock, idle) = (numbers(run, "clock").sum(), numbers(run, "idle").sum())
  some(verdict) = run.cut_text("Crossings took ").1 else panic("the run has a verdict")
  words = verdict.words().list()
  ending = run.cut_text("The fire is out, with ").1 else run.cut_text("The run is stopped, with ").1
  saved = ending.map(rest => rest.cut(' ').0) else "0%"
  tenths = (2000 * (clock - idle) + clock) / (2 * clock)
  busy = "{tenths / 10}.{tenths % 10}"
  "{name} {busy}% {words[0]} {words[6]} {run.count("killed")} {run.count("panicked")} {saved}"
}

test "each row of a comparison agrees with its run" with scenarios {
  options = each(
    "--rate 40 --seed 40",
    "--rate 1 --calm",
    "--rate 50 --seed 242 --only pump-sensor --only tank-sensor --no-handoff",
    "--rate 10000000 --no-handoff --stop-after 1",
    "--rate 50 --stop-after 32905",
  )
  with_tool(() => {
    rows = run_command("compare {options}").stdout
      .lines()[1..]
      .map(line => line.words().list().join(" "))
    expect rows == ["none", "pump", "valves", "tank", "panel", "all"].map(name => {
      moved = if name == "none" { "" } else { " --in-kernel {name}" }
      row_of(name, run_command("run {options}{moved}").stdout)
    })
  })
}

test "a comparison refuses what a run does, and --in-kernel" with scenarios {
  (options, message) = each(
    ("--in-kernel pump", "unknown option --in-kernel"),
    ("--calm --only flare-up", "--calm can't be used with --only"),
    ("--rate 0", "--rate must be 1 to 10000000"),
  )

  with_tool(() => {
    expect run_command("compare {options}")
      == CommandResult { exit_code: 2, stderr: "fire-engine: {message} (see --help)\n" }
  })
}

test "the first millisecond is the boot and one pass, and the next alarm doesn't ring"
    with scenarios {
  expect_output(
    "run --calm --stop-after 1",
    """
      00:00.00  The engine arrives at a house fire, with a full tank.
      00:00.00  The run is stopped, with 100% of the house left.

      cycles        pump  valves  tank  panel  control    all
      instruction     25      10    15      5       31     86
      device          80     140   140     60        0    420
      trap           180     120   180    120      300    900
      call            30       0     0      0       90    120
      send             0       0     0      0       20     20
      receive         20      20    30     20        0     90
      reply           20      20    40      0        0     80
      handoff         40      20    40      0       60    160
      schedule       130     130   130    260      260    910
      space switch   210     140   210    140      350  1,050
      timer            0       0     0      0        0      0
      teardown         0       0     0      0        0      0
      restart          0       0     0      0        0      0
      all            735     600   785    605    1,111  3,836

      kind          times  cycles each  of busy time  spent on
      instruction      86            1          2.2%  running one instruction
      device           21           20         10.9%  waiting for a device's register
      trap             15           60         23.5%  entering the kernel and leaving it
      call              4           30          3.1%  passing a message and making a reply object
      send              1           20          0.5%  passing a message that needs no answer
      receive           9           10          2.3%  looking at an endpoint's queue
      reply             4           20          2.1%  using up a reply object
      handoff           8           20          4.2%  going straight to a waiting receiver
      schedule          7          130         23.7%  going through the ready queue
      space switch     15           70         27.4%  changing to another process's grants
      timer             0           80          0.0%  taking a timer interrupt
      teardown          0          500          0.0%  ending a process and waking its callers
      restart           0       20,000          0.0%  starting a dead process again

      own work      506   5.1%
      crossings   3,330  33.3%
      idle        6,164  61.6%
      clock      10,000

      Round trips: 4
      Crossings took 86.8% of the busy cycles, or 833 for each round trip.

      """,
  )
}

test "a stop on a tick comes after that tick's news" with scenarios {
  expect_output(
    "run --stop-after 60000",
    """
      00:00.00  The engine arrives at a house fire, with a full tank.
      00:00.10  Line 1 opens.
      00:00.10  Line 2 opens.
      00:13.80  Emergency: The tank's sensor reports twice.
      00:13.80  Kernel: refused an answer from tank, whose reply object was no good.
      00:20.00  [############            ]  5.9 MW   tank 1,497 L   pump 661 kPa
      00:22.90  Emergency: The tank's sensor loses its scale.
      00:22.90  Kernel: killed tank, which divided by zero, and woke 1 caller with an error.
      00:23.15  Kernel: restarted tank.
      00:40.00  [###########             ]  5.2 MW   tank 1,189 L   pump 661 kPa
      00:53.90  Emergency: The pump's pressure sensor goes wild.
      00:53.90  Kernel: killed pump, which tried to read a register of the valves, and woke 1 caller with an error.
      00:54.15  Kernel: restarted pump.
      01:00.00  [#########               ]  4.5 MW   tank   881 L   pump 662 kPa
      01:00.00  The crew connects a hydrant.
      01:00.00  The run is stopped, with 70% of the house left.

      cycles              pump      valves        tank       panel     control          all
      instruction    1,376,092     540,001     834,744     300,000   1,973,199    5,024,036
      device         3,585,020   7,200,020   7,154,980   3,600,000           0   21,540,020
      trap           7,170,120   3,600,060   7,155,120   3,600,060  18,000,000   39,525,360
      call           1,792,500           0           0           0   5,400,000    7,192,500
      send                   0           0           0           0   1,200,000    1,200,000
      receive          597,510     600,010   1,192,500     600,010           0    2,990,030
      reply          1,194,980   1,200,000   2,384,980           0           0    4,779,960
      handoff        2,384,980   1,200,000   2,384,980           0   3,589,940    9,559,900
      schedule             390         130         260   7,800,130   7,800,520   15,601,430
      space switch   8,347,640   4,200,070   8,347,570   4,200,070  16,765,070   41,860,420
      timer                 80           0          80           0   4,799,680    4,799,840
      teardown             500           0         500           0           0        1,000
      restart           20,000           0      20,000           0           0       40,000
      all           26,469,812  18,540,291  29,475,714  20,100,270  59,528,409  154,114,496

      kind              times  cycles each  of busy time  spent on
      instruction   5,024,036            1          3.3%  running one instruction
      device        1,077,001           20         14.0%  waiting for a device's register
      trap            658,756           60         25.6%  entering the kernel and leaving it
      call            239,750           30          4.7%  passing a message and making a reply object
      send             60,000           20          0.8%  passing a message that needs no answer
      receive         299,003           10          1.9%  looking at an endpoint's queue
      reply           238,998           20          3.1%  using up a reply object
      handoff         477,995           20          6.2%  going straight to a waiting receiver
      schedule        120,011          130         10.1%  going through the ready queue
      space switch    598,006           70         27.2%  changing to another process's grants
      timer            59,998           80          3.1%  taking a timer interrupt
      teardown              2          500          0.0%  ending a process and waking its callers
      restart               2       20,000          0.0%  starting a dead process again

      own work    26,564,056   4.4%
      crossings  127,550,440  21.3%
      idle       445,885,504  74.3%
      clock      600,000,000

      Round trips: 238,997
      Crossings took 82.8% of the busy cycles, or 534 for each round trip.

      """,
  )
}

test "a run can stop while the machine is down" with scenarios {
  expect_output(
    "run --only tank-sensor --in-kernel tank --stop-after 22950",
    """
      00:00.00  The engine arrives at a house fire, with a full tank.
      00:00.10  Line 1 opens.
      00:00.10  Line 2 opens.
      00:20.00  [############            ]  5.9 MW   tank 1,497 L   pump 661 kPa
      00:22.90  Emergency: The tank's sensor loses its scale.
      00:22.90  Kernel: panicked, because tank divided by zero.
      00:22.95  The run is stopped, with 88% of the house left.

      cycles             pump     valves       tank      panel     control         all
      instruction     527,801    206,101    320,605    114,500     748,901   1,917,908
      device        1,374,020  2,748,020  2,748,060  1,374,000           0   8,244,100
      trap          2,748,060  1,374,060          0  1,374,060   6,870,060  12,366,240
      call            687,000          0          0          0   2,061,030   2,748,030
      send                  0          0          0          0     458,000     458,000
      receive         229,010    229,010    458,010    229,010           0   1,145,040
      reply           458,000    458,000    916,000          0           0   1,832,000
      handoff         916,000    458,000    916,020          0   1,374,000   3,664,020
      schedule            130        130        130  2,977,130   2,977,260   5,954,780
      space switch  1,603,070  1,603,070          0  1,603,070   4,809,140   9,618,350
      timer                 0          0          0          0   1,832,000   1,832,000
      teardown            500        500        500        500         500       2,500
      restart               0          0          0          0           0           0
      all           8,543,591  7,076,891  5,359,325  7,672,270  21,130,891  49,782,968

      kind              times  cycles each  of busy time  spent on
      instruction   1,917,908            1          3.9%  running one instruction
      device          412,205           20         16.6%  waiting for a device's register
      trap            206,104           60         24.8%  entering the kernel and leaving it
      call             91,601           30          5.5%  passing a message and making a reply object
      send             22,900           20          0.9%  passing a message that needs no answer
      receive         114,504           10          2.3%  looking at an endpoint's queue
      reply            91,600           20          3.7%  using up a reply object
      handoff         183,201           20          7.4%  going straight to a waiting receiver
      schedule         45,806          130         12.0%  going through the ready queue
      space switch    137,405           70         19.3%  changing to another process's grants
      timer            22,900           80          3.7%  taking a timer interrupt
      teardown              5          500          0.0%  ending a process and waking its callers
      restart               0       20,000          0.0%  starting a dead process again

      own work    10,162,008   4.4%
      crossings   39,620,960  17.3%
      idle       179,717,032  78.3%
      clock      229,500,000

      Round trips: 91,600
      Crossings took 79.6% of the busy cycles, or 433 for each round trip.

      """,
  )
}

test "a stop after a reboot goes by the story's time" with scenarios {
  expect_output(
    "run --rate 100 --no-handoff --in-kernel all --stop-after 39999",
    """
      00:00.00  The engine arrives at a house fire, with a full tank.
      00:00.10  Line 1 opens.
      00:00.10  Line 2 opens.
      00:13.80  Emergency: The tank's sensor reports twice.
      00:13.80  Kernel: refused an answer from tank, whose reply object was no good.
      00:20.00  [############            ]  5.9 MW   tank 1,497 L   pump 661 kPa
      00:22.90  Emergency: The tank's sensor loses its scale.
      00:22.90  Kernel: panicked, because tank divided by zero.
      00:23.00  Line 1 shuts.
      00:23.00  Line 2 shuts.
      00:32.91  Kernel: rebooted.
      00:33.00  Line 1 opens.
      00:33.00  Line 2 opens.
      00:39.99  The run is stopped, with 78% of the house left.

      cycles             pump   valves       tank    panel    control        all
      instruction      69,198   26,993     41,994   14,995     98,287    251,467
      device          179,980  359,920    359,980  179,940          0  1,079,820
      trap                  0        0          0        0    899,760    899,760
      call             89,970        0          0        0    269,940    359,910
      send                  0        0          0        0     59,980     59,980
      receive          30,010   30,010     60,000   30,010          0    150,030
      reply            59,980   59,980    119,980        0          0    239,940
      handoff               0        0          0        0          0          0
      schedule        780,000  390,130    780,130  390,130  1,559,870  3,900,260
      space switch          0        0          0        0        140        140
      timer                 0        0          0        0    239,840    239,840
      teardown            500      500        500      500        500      2,500
      restart          20,000   20,000     20,000   20,000     20,000    100,000
      all           1,229,638  887,533  1,382,584  635,575  3,148,317  7,283,647

      kind            times  cycles each  of busy time  spent on
      instruction   251,467            1          3.5%  running one instruction
      device         53,991           20         14.8%  waiting for a device's register
      trap           14,996           60         12.4%  entering the kernel and leaving it
      call           11,997           30          4.9%  passing a message and making a reply object
      send            2,999           20          0.8%  passing a message that needs no answer
      receive        15,003           10          2.1%  looking at an endpoint's queue
      reply          11,997           20          3.3%  using up a reply object
      handoff             0           20          0.0%  going straight to a waiting receiver
      schedule       30,002          130         53.5%  going through the ready queue
      space switch        2           70          0.0%  changing to another process's grants
      timer           2,998           80          3.3%  taking a timer interrupt
      teardown            5          500          0.0%  ending a process and waking its callers
      restart             5       20,000          1.4%  starting a dead process again

      own work     1,331,287   0.3%
      crossings    5,952,360   1.5%
      idle       392,706,353  98.2%
      clock      399,990,000

      Round trips: 11,996
      Crossings took 81.7% of the busy cycles, or 496 for each round trip.

      """,
  )
}

test "a fire that's out at the very moment of the stop isn't stopped" with scenarios {
  expect_output(
    "run --calm --rate 10 --stop-after 150300",
    """
      00:00.00  The engine arrives at a house fire, with a full tank.
      00:00.10  Line 1 opens.
      00:00.10  Line 2 opens.
      00:20.00  [############            ]  5.9 MW   tank 1,497 L   pump 661 kPa
      00:40.00  [###########             ]  5.2 MW   tank 1,188 L   pump 661 kPa
      01:00.00  [#########               ]  4.5 MW   tank   880 L   pump 661 kPa
      01:00.00  The crew connects a hydrant.
      01:20.00  [########                ]  3.7 MW   tank   969 L   pump 661 kPa
      01:40.00  [######                  ]  2.7 MW   tank 1,061 L   pump 661 kPa
      02:00.00  [####                    ]  1.7 MW   tank 1,153 L   pump 661 kPa
      02:20.00  [##                      ]  0.6 MW   tank 1,244 L   pump 661 kPa
      02:30.30  The fire is out, with 50% of the house saved.

      cycles           pump   valves     tank    panel    control        all
      instruction    34,581   13,528   21,043    7,515     49,530    126,197
      device         90,200  180,380  180,380   90,180          0    541,140
      trap          180,420   90,240  180,420   90,240    450,900    992,220
      call           45,090        0        0        0    135,270    180,360
      send                0        0        0        0     30,060     30,060
      receive        15,040   15,040   30,070   15,040          0     75,190
      reply          30,060   30,060   60,120        0          0    120,240
      handoff        60,120   30,060   60,120        0     90,180    240,480
      schedule          130      130      130  195,520    195,520    391,430
      space switch  210,490  105,280  210,490  105,280    420,910  1,052,450
      timer               0        0        0        0    120,160    120,160
      teardown            0        0        0        0          0          0
      restart             0        0        0        0          0          0
      all           666,131  464,718  742,773  503,775  1,492,530  3,869,927

      kind            times  cycles each  of busy time  spent on
      instruction   126,197            1          3.3%  running one instruction
      device         27,057           20         14.0%  waiting for a device's register
      trap           16,537           60         25.6%  entering the kernel and leaving it
      call            6,012           30          4.7%  passing a message and making a reply object
      send            1,503           20          0.8%  passing a message that needs no answer
      receive         7,519           10          1.9%  looking at an endpoint's queue
      reply           6,012           20          3.1%  using up a reply object
      handoff        12,024           20          6.2%  going straight to a waiting receiver
      schedule        3,011          130         10.1%  going through the ready queue
      space switch   15,035           70         27.2%  changing to another process's grants
      timer           1,502           80          3.1%  taking a timer interrupt
      teardown            0          500          0.0%  ending a process and waking its callers
      restart             0       20,000          0.0%  starting a dead process again

      own work         667,337   0.0%
      crossings      3,202,590   0.2%
      idle       1,499,130,073  99.7%
      clock      1,503,000,000

      Round trips: 6,012
      Crossings took 82.8% of the busy cycles, or 533 for each round trip.

      """,
  )
}

test "a comparison stops each of its fires" with scenarios {
  expect_output(
    "compare --rate 50 --stop-after 170000",
    """
      in kernel  busy  crossings  each round trip  kills  panics  house saved
      none       1.3%      82.1%              535      3       0          36%
      pump       1.2%      79.1%              469      2       0           0%
      valves     1.1%      80.6%              487      2       1          32%
      tank       1.0%      78.9%              437      2       1          24%
      panel      1.2%      80.6%              485      3       0          36%
      all        0.7%      69.4%              275      0       2           0%

      """,
  )
}

test "a stop has to be a whole number of milliseconds, up to an hour" with scenarios {
  command = each("run", "compare")
  (time, message) = each(
    ("0", "must be 1 to 3600000"),
    ("-1", "must be 1 to 3600000"),
    ("3600001", "must be 1 to 3600000"),
    ("1.5", "has to be an integer"),
    ("1s", "has to be an integer"),
    ("", "needs a value after it: MS"),
  )

  with_tool(() => {
    expect run_command("{command} --stop-after {time}") == CommandResult {
      exit_code: 2,
      stderr: "fire-engine: --stop-after {message} (see --help)\n",
    }
  })
}

test "the latest stop changes nothing" with scenarios {
  command = each("run --rate 5", "run --rate 5 --in-kernel all", "compare --rate 5")
  with_tool(() => {
    expect run_command("{command} --stop-after 3600000") == run_command(command)
  })
}

test "a bench can't be stopped" with scenarios {
  with_tool(() => {
    expect run_command("bench --stop-after 1") == CommandResult {
      exit_code: 2,
      stderr: "fire-engine: unknown option --stop-after (see --help)\n",
    }
  })
}

test "a restart that's cut short at a tenth of a second isn't told" with scenarios {
  expect_output(
    "run --rate 35 --stop-after 92500",
    """
      00:00.00  The engine arrives at a house fire, with a full tank.
      00:00.10  Line 1 opens.
      00:00.10  Line 2 opens.
      00:13.80  Emergency: The tank's sensor reports twice.
      00:13.80  Kernel: refused an answer from tank, whose reply object was no good.
      00:20.00  [############            ]  5.9 MW   tank 1,497 L   pump 661 kPa
      00:22.90  Emergency: The tank's sensor loses its scale.
      00:22.91  Kernel: killed tank, which divided by zero, and woke 1 caller with an error.
      00:23.16  Kernel: restarted tank.
      00:40.00  [###########             ]  5.2 MW   tank 1,189 L   pump 661 kPa
      00:53.90  Emergency: The pump's pressure sensor goes wild.
      00:53.91  Kernel: killed pump, which tried to read a register of the valves, and woke 1 caller with an error.
      00:54.16  Kernel: restarted pump.
      01:00.00  [#########               ]  4.5 MW   tank   881 L   pump 662 kPa
      01:00.00  The crew connects a hydrant.
      01:16.80  Emergency: The roof catches.
      01:20.00  [##########              ]  4.7 MW   tank   970 L   pump 662 kPa
      01:32.20  Emergency: The valves jam, and never say that they're ready.
      01:32.24  Kernel: killed valves, which had hung, and woke 1 caller with an error.
      01:32.50  The run is stopped, with 57% of the house left.

      cycles             pump     valves       tank      panel    control        all
      instruction      74,346     55,139     45,158     16,190    106,605    297,438
      device          193,820    561,300    387,100    194,280          0  1,336,500
      trap            387,720    193,740    387,240    194,340    971,400  2,134,440
      call             96,900          0          0          0    291,420    388,320
      send                  0          0          0          0     64,760     64,760
      receive          32,310     32,290     64,520     32,390          0    161,510
      reply            64,580     64,560    129,020          0          0    258,160
      handoff         129,020     64,580    129,020          0    193,700    516,320
      schedule            260        650        260    421,070    421,590    843,830
      space switch    451,710    226,100    451,710    226,730    904,960  2,261,210
      timer                80        480         80          0    258,960    259,600
      teardown            500        500        500          0          0      1,500
      restart          20,000     12,798     20,000          0          0     52,798
      all           1,451,246  1,212,137  1,614,608  1,085,000  3,213,395  8,576,386

      kind            times  cycles each  of busy time  spent on
      instruction   297,438            1          3.5%  running one instruction
      device         66,825           20         15.6%  waiting for a device's register
      trap           35,574           60         24.9%  entering the kernel and leaving it
      call           12,944           30          4.5%  passing a message and making a reply object
      send            3,238           20          0.8%  passing a message that needs no answer
      receive        16,151           10          1.9%  looking at an endpoint's queue
      reply          12,908           20          3.0%  using up a reply object
      handoff        25,816           20          6.0%  going straight to a waiting receiver
      schedule        6,491          130          9.8%  going through the ready queue
      space switch   32,303           70         26.4%  changing to another process's grants
      timer           3,245           80          3.0%  taking a timer interrupt
      teardown            3          500          0.0%  ending a process and waking its callers
      restart             2       20,000          0.6%  starting a dead process again

      own work     1,633,938   0.2%
      crossings    6,942,448   0.8%
      idle       916,423,614  99.1%
      clock      925,000,000

      Round trips: 12,907
      Crossings took 80.9% of the busy cycles, or 538 for each round trip.

      """,
  )
}

test "a millisecond later, it is" with scenarios {
  expect_output(
    "run --rate 35 --stop-after 92501",
    """
      00:00.00  The engine arrives at a house fire, with a full tank.
      00:00.10  Line 1 opens.
      00:00.10  Line 2 opens.
      00:13.80  Emergency: The tank's sensor reports twice.
      00:13.80  Kernel: refused an answer from tank, whose reply object was no good.
      00:20.00  [############            ]  5.9 MW   tank 1,497 L   pump 661 kPa
      00:22.90  Emergency: The tank's sensor loses its scale.
      00:22.91  Kernel: killed tank, which divided by zero, and woke 1 caller with an error.
      00:23.16  Kernel: restarted tank.
      00:40.00  [###########             ]  5.2 MW   tank 1,189 L   pump 661 kPa
      00:53.90  Emergency: The pump's pressure sensor goes wild.
      00:53.91  Kernel: killed pump, which tried to read a register of the valves, and woke 1 caller with an error.
      00:54.16  Kernel: restarted pump.
      01:00.00  [#########               ]  4.5 MW   tank   881 L   pump 662 kPa
      01:00.00  The crew connects a hydrant.
      01:16.80  Emergency: The roof catches.
      01:20.00  [##########              ]  4.7 MW   tank   970 L   pump 662 kPa
      01:32.20  Emergency: The valves jam, and never say that they're ready.
      01:32.24  Kernel: killed valves, which had hung, and woke 1 caller with an error.
      01:32.50  Kernel: restarted valves.
      01:32.50  The run is stopped, with 57% of the house left.

      cycles             pump     valves       tank      panel    control        all
      instruction      74,346     55,141     45,158     16,190    106,605    297,440
      device          193,820    561,320    387,100    194,280          0  1,336,520
      trap            387,720    193,800    387,240    194,340    971,400  2,134,500
      call             96,900          0          0          0    291,420    388,320
      send                  0          0          0          0     64,760     64,760
      receive          32,310     32,300     64,520     32,390          0    161,520
      reply            64,580     64,560    129,020          0          0    258,160
      handoff         129,020     64,580    129,020          0    193,700    516,320
      schedule            260        780        260    421,070    421,590    843,960
      space switch    451,710    226,170    451,710    226,730    904,960  2,261,280
      timer                80        480         80          0    258,960    259,600
      teardown            500        500        500          0          0      1,500
      restart          20,000     20,000     20,000          0          0     60,000
      all           1,451,246  1,219,631  1,614,608  1,085,000  3,213,395  8,583,880

      kind            times  cycles each  of busy time  spent on
      instruction   297,440            1          3.5%  running one instruction
      device         66,826           20         15.6%  waiting for a device's register
      trap           35,575           60         24.9%  entering the kernel and leaving it
      call           12,944           30          4.5%  passing a message and making a reply object
      send            3,238           20          0.8%  passing a message that needs no answer
      receive        16,152           10          1.9%  looking at an endpoint's queue
      reply          12,908           20          3.0%  using up a reply object
      handoff        25,816           20          6.0%  going straight to a waiting receiver
      schedule        6,492          130          9.8%  going through the ready queue
      space switch   32,304           70         26.3%  changing to another process's grants
      timer           3,245           80          3.0%  taking a timer interrupt
      teardown            3          500          0.0%  ending a process and waking its callers
      restart             3       20,000          0.7%  starting a dead process again

      own work     1,633,960   0.2%
      crossings    6,949,920   0.8%
      idle       916,426,120  99.1%
      clock      925,010,000

      Round trips: 12,907
      Crossings took 81.0% of the busy cycles, or 538 for each round trip.

      """,
  )
}

test "nor is a panic that's cut short told" with scenarios {
  expect_output(
    "run --seed 59 --rate 6 --in-kernel tank --stop-after 126000",
    """
      00:00.00  The engine arrives at a house fire, with a full tank.
      00:00.10  Line 1 opens.
      00:00.10  Line 2 opens.
      00:13.40  Emergency: The roof catches.
      00:20.00  [##############          ]  6.9 MW   tank 1,498 L   pump 663 kPa
      00:40.00  [#############           ]  6.4 MW   tank 1,190 L   pump 663 kPa
      01:00.00  [############            ]  5.7 MW   tank   881 L   pump 663 kPa
      01:00.00  The crew connects a hydrant.
      01:00.50  Emergency: The pump's pressure sensor goes wild.
      01:00.50  Kernel: killed pump, which tried to read a register of the valves, and woke 1 caller with an error.
      01:00.75  Kernel: restarted pump.
      01:17.80  Emergency: The tank's sensor reports twice.
      01:17.83  Kernel: refused an answer from tank, whose reply object was no good.
      01:20.00  [###########             ]  5.0 MW   tank   969 L   pump 663 kPa
      01:28.20  Emergency: A water main breaks, and the hydrant runs dry.
      01:30.90  Emergency: Line 2 bursts.
      01:31.20  Line 2 shuts.
      01:40.00  [##########              ]  4.6 MW   tank   893 L   pump 682 kPa
      01:45.90  The crew replaces the burst hose.
      01:47.30  Emergency: The valves jam, and never say that they're ready.
      01:47.35  Kernel: killed valves, which had hung, and woke 1 caller with an error.
      01:47.60  Kernel: restarted valves.
      01:51.40  Line 2 opens.
      02:00.00  [#########               ]  4.1 MW   tank   672 L   pump 660 kPa
      02:05.90  Emergency: The tank's sensor loses its scale.
      02:06.00  The run is stopped, with 37% of the house left.

      cycles           pump   valves     tank    panel  control        all
      instruction    17,364   32,874   10,584    3,780   25,023     89,625
      device         45,320  264,440   90,740   45,360        0    445,860
      trap           90,720   45,360        0   45,420  226,860    408,360
      call           22,650        0        0        0   68,070     90,720
      send                0        0        0        0   15,120     15,120
      receive         7,560    7,560   15,120    7,570        0     37,810
      reply          15,080   15,080   30,240        0        0     60,400
      handoff        30,200   15,100   30,240        0   45,260    120,800
      schedule          260      780      130   98,410   98,930    198,510
      space switch   52,990   52,990        0   52,990  158,760    317,730
      timer              80      480        0        0   60,480     61,040
      teardown          568      500        0        0        0      1,068
      restart        20,000   20,000        0        0        0     40,000
      all           302,792  455,164  177,054  253,530  698,503  1,887,043

      kind           times  cycles each  of busy time  spent on
      instruction   89,625            1          4.7%  running one instruction
      device        22,293           20         23.6%  waiting for a device's register
      trap           6,806           60         21.6%  entering the kernel and leaving it
      call           3,024           30          4.8%  passing a message and making a reply object
      send             756           20          0.8%  passing a message that needs no answer
      receive        3,781           10          2.0%  looking at an endpoint's queue
      reply          3,020           20          3.2%  using up a reply object
      handoff        6,040           20          6.4%  going straight to a waiting receiver
      schedule       1,527          130         10.5%  going through the ready queue
      space switch   4,539           70         16.8%  changing to another process's grants
      timer            763           80          3.2%  taking a timer interrupt
      teardown           2          500          0.1%  ending a process and waking its callers
      restart            2       20,000          2.1%  starting a dead process again

      own work         535,485   0.0%
      crossings      1,351,558   0.1%
      idle       1,258,112,957  99.9%
      clock      1,260,000,000

      Round trips: 3,019
      Crossings took 71.6% of the busy cycles, or 448 for each round trip.

      """,
  )
}

test "nor does a comparison count it" with scenarios {
  expect_output(
    "compare --seed 59 --rate 6 --stop-after 126000",
    """
      in kernel  busy  crossings  each round trip  kills  panics  house saved
      none       0.2%      75.5%              548      2       0          37%
      pump       0.2%      72.3%              475      1       0          25%
      valves     0.2%      74.3%              528      1       1          36%
      tank       0.1%      71.6%              448      2       0          37%
      panel      0.2%      73.7%              498      2       0          37%
      all        0.1%      62.0%              305      0       1          26%

      """,
  )
}

test "nor is a reboot told, when the stop is after that tenth" with scenarios {
  expect_output(
    "run --seed 10 --rate 3 --in-kernel all --stop-after 67705",
    """
      00:00.00  The engine arrives at a house fire, with a full tank.
      00:00.10  Line 1 opens.
      00:00.10  Line 2 opens.
      00:13.50  Emergency: The pump's pressure sensor goes wild.
      00:20.00  [#############           ]  6.2 MW   tank 1,577 L   pump 65000 kPa
      00:20.50  Emergency: The roof catches.
      00:36.00  Emergency: The tank's sensor loses its scale.
      00:36.00  Kernel: panicked, because tank divided by zero.
      00:36.10  Line 1 shuts.
      00:36.10  Line 2 shuts.
      00:40.00  [################        ]  8.0 MW   tank     0 L   pump   0 kPa
      00:46.01  Kernel: rebooted.
      00:46.10  Line 1 opens.
      00:46.10  Line 2 opens.
      00:57.60  Emergency: The valves jam, and never say that they're ready.
      00:57.69  Kernel: panicked, because valves had hung.
      00:57.70  Line 1 shuts.
      00:57.70  Line 2 shuts.
      01:00.00  [#################       ]  8.1 MW   tank     0 L   pump   0 kPa
      01:00.00  The crew connects a hydrant.
      01:07.70  The run is stopped, with 55% of the house left.

      cycles          pump   valves    tank   panel  control      all
      instruction    3,366   27,375   2,015     715    4,715   38,186
      device        11,300  191,120  17,300   8,580        0  228,300
      trap               0        0       0       0   43,080   43,080
      call           4,290        0       0       0   12,960   17,250
      send               0        0       0       0    2,860    2,860
      receive        1,450    1,450   2,890   1,450        0    7,240
      reply          2,860    2,860   5,740       0        0   11,460
      handoff        5,720    2,880   5,760       0    8,600   22,960
      schedule         260      780     260  18,850   19,110   39,260
      space switch       0        0       0       0      140      140
      timer              0      400       0       0   11,440   11,840
      teardown       1,000    1,000   1,000   1,000    1,000    5,000
      restart       40,000   40,000  40,000  36,525   20,000  176,525
      all           70,246  267,865  74,965  67,120  123,905  604,101

      kind           times  cycles each  of busy time  spent on
      instruction   38,186            1          6.3%  running one instruction
      device        11,415           20         37.8%  waiting for a device's register
      trap             718           60          7.1%  entering the kernel and leaving it
      call             575           30          2.9%  passing a message and making a reply object
      send             143           20          0.5%  passing a message that needs no answer
      receive          724           10          1.2%  looking at an endpoint's queue
      reply            573           20          1.9%  using up a reply object
      handoff        1,148           20          3.8%  going straight to a waiting receiver
      schedule         302          130          6.5%  going through the ready queue
      space switch       2           70          0.0%  changing to another process's grants
      timer            148           80          2.0%  taking a timer interrupt
      teardown          10          500          0.8%  ending a process and waking its callers
      restart            8       20,000         29.2%  starting a dead process again

      own work       266,486   0.0%
      crossings      337,615   0.0%
      idle       676,445,899  99.9%
      clock      677,050,000

      Round trips: 573
      Crossings took 55.9% of the busy cycles, or 589 for each round trip.

      """,
  )
}

test "a percentage that's halfway is rounded up" with scenarios {
  expect_output(
    "run --calm --no-handoff --stop-after 2",
    """
      00:00.00  The engine arrives at a house fire, with a full tank.
      00:00.00  The run is stopped, with 100% of the house left.

      cycles         pump  valves   tank  panel  control    all
      instruction      49      19     29     10       63    170
      device          140     260    260    120        0    780
      trap            300     180    300    180      600  1,560
      call             60       0      0      0      180    240
      send              0       0      0      0       40     40
      receive          30      30     50     30        0    140
      reply            40      40     80      0        0    160
      handoff           0       0      0      0        0      0
      schedule        650     390    650    390    1,170  3,250
      space switch    350     210    350    210      630  1,750
      timer             0       0      0      0       80     80
      teardown          0       0      0      0        0      0
      restart           0       0      0      0        0      0
      all           1,619   1,129  1,719    940    2,763  8,170

      kind          times  cycles each  of busy time  spent on
      instruction     170            1          2.1%  running one instruction
      device           39           20          9.5%  waiting for a device's register
      trap             26           60         19.1%  entering the kernel and leaving it
      call              8           30          2.9%  passing a message and making a reply object
      send              2           20          0.5%  passing a message that needs no answer
      receive          14           10          1.7%  looking at an endpoint's queue
      reply             8           20          2.0%  using up a reply object
      handoff           0           20          0.0%  going straight to a waiting receiver
      schedule         25          130         39.8%  going through the ready queue
      space switch     25           70         21.4%  changing to another process's grants
      timer             1           80          1.0%  taking a timer interrupt
      teardown          0          500          0.0%  ending a process and waking its callers
      restart           0       20,000          0.0%  starting a dead process again

      own work      950   4.8%
      crossings   7,220  36.1%
      idle       11,830  59.2%
      clock      20,000

      Round trips: 8
      Crossings took 88.4% of the busy cycles, or 903 for each round trip.

      """,
  )
}

test "so is a comparison's" with scenarios {
  expect_output(
    "compare --calm --stop-after 2",
    """
      in kernel   busy  crossings  each round trip  kills  panics  house saved
      none       32.1%      85.2%              683      0       0         100%
      pump       28.8%      83.5%              601      0       0         100%
      valves     29.4%      83.8%              616      0       0         100%
      tank       27.4%      82.7%              566      0       0         100%
      panel      29.4%      83.8%              616      0       0         100%
      all        18.9%      74.8%              353      0       0         100%

      """,
  )
}

test "help is printed, however it's asked for" with scenarios {
  expect_output(each("--help", "-h", "help"), """
    usage: fire-engine COMMAND
    Simulates a microkernel that runs a fire engine, and reports what its crossings cost.
      run      play out a fire
      compare  play the same fire with different drivers in the kernel
      bench    pass messages between one client and one server
      -h, --help

    """)
}

test "a bench's client pays for its time slices as it did" with scenarios {
  expect_output(
    "bench -n 20000",
    """
      cycles           server     client        all
      instruction      60,000     60,005    120,005
      device                0          0          0
      trap          1,200,060  1,200,060  2,400,120
      call                  0    600,000    600,000
      send                  0          0          0
      receive         200,010          0    200,010
      reply           400,000          0    400,000
      handoff         400,000    400,000    800,000
      schedule            130     18,980     19,110
      space switch  1,400,070  1,400,070  2,800,140
      timer                 0     11,600     11,600
      teardown              0        500        500
      restart               0          0          0
      all           3,660,270  3,691,215  7,351,485

      kind            times  cycles each  of busy time  spent on
      instruction   120,005            1          1.6%  running one instruction
      device              0           20          0.0%  waiting for a device's register
      trap           40,002           60         32.6%  entering the kernel and leaving it
      call           20,000           30          8.2%  passing a message and making a reply object
      send                0           20          0.0%  passing a message that needs no answer
      receive        20,001           10          2.7%  looking at an endpoint's queue
      reply          20,000           20          5.4%  using up a reply object
      handoff        40,000           20         10.9%  going straight to a waiting receiver
      schedule          147          130          0.3%  going through the ready queue
      space switch   40,002           70         38.1%  changing to another process's grants
      timer             145           80          0.2%  taking a timer interrupt
      teardown            1          500          0.0%  ending a process and waking its callers
      restart             0       20,000          0.0%  starting a dead process again

      own work     120,005   1.6%
      crossings  7,231,480  98.4%
      idle               0   0.0%
      clock      7,351,485

      Round trips: 20,000
      Crossings took 98.4% of the busy cycles, or 362 for each round trip.

      """,
  )
}
