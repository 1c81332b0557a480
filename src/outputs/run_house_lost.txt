00:00.00  The engine arrives at a house fire, with a full tank.
00:00.10  Line 1 opens.
00:00.10  Line 2 opens.
00:09.00  Emergency: The roof catches.
00:11.60  Emergency: Line 2 bursts.
00:11.90  Line 2 shuts.
00:18.20  Emergency: The tank's sensor reports twice.
00:18.20  Kernel: refused an answer from tank, whose reply object was no good.
00:20.00  [###############         ]  7.2 MW   tank 1,557 L   pump 680 kPa
00:26.60  The crew replaces the burst hose.
00:30.40  Emergency: The pump's pressure sensor goes wild.
00:30.40  Kernel: killed pump, which tried to read a register of the valves, and woke 1 caller with an error.
00:30.65  Kernel: restarted pump.
00:31.90  Line 2 opens.
00:40.00  [###############         ]  7.1 MW   tank 1,339 L   pump 661 kPa
01:00.00  [##############          ]  6.5 MW   tank 1,030 L   pump 661 kPa
01:00.00  The crew connects a hydrant.
01:01.00  Emergency: The valves jam, and never say that they're ready.
01:01.02  Kernel: killed valves, which had hung, and woke 1 caller with an error.
01:01.27  Kernel: restarted valves.
01:08.00  Emergency: A water main breaks, and the hydrant runs dry.
01:20.00  [############            ]  5.9 MW   tank   882 L   pump 661 kPa
01:40.00  [###########             ]  5.2 MW   tank   574 L   pump 661 kPa
01:47.40  Emergency: The tank's sensor loses its scale.
01:47.40  Kernel: killed tank, which divided by zero, and woke 1 caller with an error.
01:47.65  Kernel: restarted tank.
02:00.00  [#########               ]  4.5 MW   tank   267 L   pump 661 kPa
02:07.60  Line 1 shuts.
02:07.60  Line 2 shuts.
02:18.00  The hydrant has water again.
02:20.00  [#########               ]  4.5 MW   tank   187 L   pump   0 kPa
02:40.00  [##########              ]  4.9 MW   tank   587 L   pump   0 kPa
02:40.70  Line 1 opens.
02:40.70  Line 2 opens.
03:00.00  [#########               ]  4.2 MW   tank   694 L   pump 661 kPa
03:20.00  [#######                 ]  3.3 MW   tank   785 L   pump 661 kPa
03:20.70  The house is lost.

cycles           pump   valves       tank    panel    control        all
instruction    46,180   44,124     28,050   10,035     65,845    194,234
device        120,320  414,440    240,460  120,420          0    895,640
trap          240,720  120,360    240,600  120,480    602,100  1,324,260
call           60,150        0          0        0    180,630    240,780
send                0        0          0        0     40,140     40,140
receive        20,060   20,060     40,080   20,080          0    100,280
reply          40,080   40,080     80,140        0          0    160,300
handoff        80,140   40,100     80,140        0    120,220    320,600
schedule          260      780        260  261,040    261,560    523,900
space switch  280,630  140,490    280,630  140,560    561,610  1,403,920
timer              80      480         80        0    160,480    161,120
teardown          500      500        500        0          0      1,500
restart        20,000   20,000     20,000        0          0     60,000
all           909,120  841,414  1,010,940  672,615  1,992,585  5,426,674

kind            times  cycles each  of busy time  spent on
instruction   194,234            1          3.6%  running one instruction
device         44,782           20         16.5%  waiting for a device's register
trap           22,071           60         24.4%  entering the kernel and leaving it
call            8,026           30          4.4%  passing a message and making a reply object
send            2,007           20          0.7%  passing a message that needs no answer
receive        10,028           10          1.8%  looking at an endpoint's queue
reply           8,015           20          3.0%  using up a reply object
handoff        16,030           20          5.9%  going straight to a waiting receiver
schedule        4,030          130          9.7%  going through the ready queue
space switch   20,056           70         25.9%  changing to another process's grants
timer           2,014           80          3.0%  taking a timer interrupt
teardown            3          500          0.0%  ending a process and waking its callers
restart             3       20,000          1.1%  starting a dead process again

own work       1,089,874   0.1%
crossings      4,336,800   0.2%
idle       2,001,573,326  99.7%
clock      2,007,000,000

Round trips: 8,014
Crossings took 79.9% of the busy cycles, or 541 for each round trip.
