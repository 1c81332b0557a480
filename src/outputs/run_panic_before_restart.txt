00:00.00  The engine arrives at a house fire, with a full tank.
00:00.10  Line 1 opens.
00:00.10  Line 2 opens.
00:11.20  Emergency: The pump's pressure sensor goes wild.
00:11.20  Kernel: killed pump, which tried to read a register of the valves, and woke 1 caller with an error.
00:11.30  Emergency: The tank's sensor loses its scale.
00:11.30  Kernel: panicked, because tank divided by zero.
00:11.40  Line 1 shuts.
00:11.40  Line 2 shuts.
00:20.00  [#############           ]  6.5 MW   tank     0 L   pump   0 kPa
00:21.31  Kernel: rebooted.
00:21.40  Line 1 opens.
00:21.40  Line 2 opens.
00:40.00  [############            ]  5.9 MW   tank 1,346 L   pump 662 kPa
01:00.00  [###########             ]  5.3 MW   tank 1,038 L   pump 662 kPa
01:00.00  The crew connects a hydrant.
01:20.00  [##########              ]  4.5 MW   tank 1,128 L   pump 662 kPa
01:40.00  [########                ]  3.7 MW   tank 1,219 L   pump 662 kPa
02:00.00  [######                  ]  2.8 MW   tank 1,311 L   pump 662 kPa
02:20.00  [####                    ]  1.8 MW   tank 1,402 L   pump 662 kPa
02:40.00  [##                      ]  0.7 MW   tank 1,494 L   pump 662 kPa
02:51.40  The fire is out, with 38% of the house saved.

cycles             pump     valves       tank      panel     control         all
instruction     185,619     72,632    112,958     40,350     265,970     677,529
device          483,980    968,440    968,240    484,200           0   2,904,860
trap            968,040    484,320          0    484,320   2,421,060   4,357,740
call            241,980          0          0          0     726,330     968,310
send                  0          0          0          0     161,400     161,400
receive          80,670     80,720    161,380     80,720           0     403,490
reply           161,300    161,400    322,720          0           0     645,420
handoff               0          0          0          0           0           0
schedule      2,097,420  1,049,360  2,098,070  1,049,360   4,196,270  10,490,480
space switch    564,760    565,040          0    565,040   1,694,630   3,389,470
timer                 0          0          0          0     645,520     645,520
teardown            500        500        500        500         500       2,500
restart          20,000     20,000     20,000     20,000      20,000     100,000
all           4,804,269  3,402,412  3,683,868  2,724,490  10,131,680  24,746,719

kind            times  cycles each  of busy time  spent on
instruction   677,529            1          2.7%  running one instruction
device        145,243           20         11.7%  waiting for a device's register
trap           72,629           60         17.6%  entering the kernel and leaving it
call           32,277           30          3.9%  passing a message and making a reply object
send            8,070           20          0.7%  passing a message that needs no answer
receive        40,349           10          1.6%  looking at an endpoint's queue
reply          32,271           20          2.6%  using up a reply object
handoff             0           20          0.0%  going straight to a waiting receiver
schedule       80,696          130         42.4%  going through the ready queue
space switch   48,421           70         13.7%  changing to another process's grants
timer           8,069           80          2.6%  taking a timer interrupt
teardown            5          500          0.0%  ending a process and waking its callers
restart             5       20,000          0.4%  starting a dead process again

own work       3,582,389   0.2%
crossings     21,164,330   1.2%
idle       1,689,253,281  98.6%
clock      1,714,000,000

Round trips: 32,271
Crossings took 85.5% of the busy cycles, or 656 for each round trip.
