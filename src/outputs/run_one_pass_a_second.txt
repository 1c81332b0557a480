00:00.00  The engine arrives at a house fire, with a full tank.
00:00.10  Line 1 opens.
00:00.10  Line 2 opens.
00:13.80  Emergency: The tank's sensor reports twice.
00:14.00  Kernel: refused an answer from tank, whose reply object was no good.
00:20.00  [############            ]  5.9 MW   tank 1,518 L   pump 511 kPa
00:40.00  [###########             ]  5.3 MW   tank 1,217 L   pump 511 kPa
01:00.00  [##########              ]  4.6 MW   tank   917 L   pump 511 kPa
01:00.00  The crew connects a hydrant.
01:20.00  [########                ]  3.8 MW   tank   997 L   pump 511 kPa
01:32.20  Emergency: The valves jam, and never say that they're ready.
01:33.02  Kernel: panicked, because valves had hung.
01:33.10  Line 1 shuts.
01:33.10  Line 2 shuts.
01:40.00  [#######                 ]  3.4 MW   tank     0 L   pump   0 kPa
01:43.03  Kernel: rebooted.
01:43.10  Line 1 opens.
01:43.10  Line 2 opens.
02:00.00  [######                  ]  2.7 MW   tank 1,150 L   pump 747 kPa
02:20.00  [####                    ]  1.7 MW   tank 1,249 L   pump 747 kPa
02:40.00  [##                      ]  0.6 MW   tank 1,349 L   pump 747 kPa
02:50.60  The fire is out, with 44% of the house saved.

cycles          pump   valves     tank   panel  control      all
instruction    3,787   27,537    2,265     805    5,321   39,715
device         9,700  193,280   19,440   9,660        0  232,080
trap          19,440        0   19,560   9,780   48,420   97,200
call           4,830        0        0       0   14,550   19,380
send               0        0        0       0    3,220    3,220
receive        1,630    1,630    3,250   1,630        0    8,140
reply          3,220    3,220    6,480       0        0   12,920
handoff        6,440    3,240    6,460       0    9,660   25,800
schedule         260      780      260  21,190   21,450   43,940
space switch  22,680        0   22,750  11,410   34,090   90,930
timer              0      400        0       0   12,800   13,200
teardown         500      500      500     500      500    2,500
restart       20,000   20,000   20,000  20,000   20,000  100,000
all           92,487  250,587  100,965  74,975  170,011  689,025

kind           times  cycles each  of busy time  spent on
instruction   39,715            1          5.8%  running one instruction
device        11,604           20         33.7%  waiting for a device's register
trap           1,620           60         14.1%  entering the kernel and leaving it
call             646           30          2.8%  passing a message and making a reply object
send             161           20          0.5%  passing a message that needs no answer
receive          814           10          1.2%  looking at an endpoint's queue
reply            646           20          1.9%  using up a reply object
handoff        1,290           20          3.7%  going straight to a waiting receiver
schedule         338          130          6.4%  going through the ready queue
space switch   1,299           70         13.2%  changing to another process's grants
timer            165           80          1.9%  taking a timer interrupt
teardown           5          500          0.4%  ending a process and waking its callers
restart            5       20,000         14.5%  starting a dead process again

own work         271,795    0.0%
crossings        417,230    0.0%
idle       1,705,310,975  100.0%
clock      1,706,000,000

Round trips: 645
Crossings took 60.6% of the busy cycles, or 647 for each round trip.
