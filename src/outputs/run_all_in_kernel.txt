00:00.00  The engine arrives at a house fire, with a full tank.
00:00.10  Line 1 opens.
00:00.10  Line 2 opens.
00:13.80  Emergency: The tank's sensor reports twice.
00:13.80  Kernel: refused an answer from tank, whose reply object was no good.
00:20.00  [############            ]  5.9 MW   tank 1,497 L   pump 661 kPa
00:22.90  Emergency: The tank's sensor loses its scale.
00:22.90  Kernel: panicked, because tank divided by zero.
00:23.00  Line 1 shuts.
00:23.00  Line 2 shuts.
00:32.91  Kernel: rebooted.
00:33.00  Line 1 opens.
00:33.00  Line 2 opens.
00:40.00  [############            ]  5.9 MW   tank 1,346 L   pump 662 kPa
00:53.90  Emergency: The pump's pressure sensor goes wild.
01:00.00  [############            ]  5.5 MW   tank 1,114 L   pump 65000 kPa
01:00.00  The crew connects a hydrant.
01:16.80  Emergency: The roof catches.
01:20.00  [###############         ]  7.1 MW   tank 1,512 L   pump 65000 kPa
01:32.20  Emergency: The valves jam, and never say that they're ready.
01:32.22  Kernel: panicked, because valves had hung.
01:32.30  Line 1 shuts.
01:32.30  Line 2 shuts.
01:32.90  Emergency: Line 2 bursts.
01:38.80  Emergency: A water main breaks, and the hydrant runs dry.
01:40.00  [################        ]  7.9 MW   tank     0 L   pump   0 kPa
01:42.23  Kernel: rebooted.
01:42.30  Line 1 opens.
01:42.30  Line 2 opens.
01:42.80  Line 2 shuts.
01:47.90  The crew replaces the burst hose.
02:00.00  [#################       ]  8.1 MW   tank 1,559 L   pump 680 kPa
02:02.80  Line 2 opens.
02:20.00  [################        ]  7.8 MW   tank 1,272 L   pump 662 kPa
02:40.00  [###############         ]  7.3 MW   tank   964 L   pump 662 kPa
02:40.40  The house is lost.

cycles              pump      valves        tank       panel      control          all
instruction    3,269,643   1,289,329   1,965,056     701,800    4,642,423   11,868,251
device         9,953,660  17,017,180  16,843,380   8,421,600            0   52,235,820
trap                   0           0           0           0   42,108,180   42,108,180
call           4,210,800           0           0           0   12,632,490   16,843,290
send                   0           0           0           0    2,807,200    2,807,200
receive        1,403,630   1,403,630   2,807,240   1,403,630            0    7,018,130
reply          2,807,200   2,807,200   5,614,440           0            0   11,228,840
handoff        5,614,400   2,807,220   5,614,440           0    8,421,600   22,457,660
schedule             390         910         390  18,247,190   18,247,580   36,496,460
space switch           0           0           0           0          210          210
timer                  0         400           0           0   11,228,720   11,229,120
teardown           1,000       1,000       1,000       1,000        1,000        5,000
restart           40,000      40,000      40,000      40,000       40,000      200,000
all           27,300,723  25,366,869  32,885,946  28,815,220  100,129,403  214,498,161

kind               times  cycles each  of busy time  spent on
instruction   11,868,251            1          5.5%  running one instruction
device         2,611,791           20         24.4%  waiting for a device's register
trap             701,803           60         19.6%  entering the kernel and leaving it
call             561,443           30          7.9%  passing a message and making a reply object
send             140,360           20          1.3%  passing a message that needs no answer
receive          701,813           10          3.3%  looking at an endpoint's queue
reply            561,442           20          5.2%  using up a reply object
handoff        1,122,883           20         10.5%  going straight to a waiting receiver
schedule         280,742          130         17.0%  going through the ready queue
space switch           3           70          0.0%  changing to another process's grants
timer            140,364           80          5.2%  taking a timer interrupt
teardown              10          500          0.0%  ending a process and waking its callers
restart               10       20,000          0.1%  starting a dead process again

own work      64,104,071   4.0%
crossings    150,394,090   9.4%
idle       1,389,501,839  86.6%
clock      1,604,000,000

Round trips: 561,441
Crossings took 70.1% of the busy cycles, or 268 for each round trip.
