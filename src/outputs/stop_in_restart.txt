00:00.00  The engine arrives at a house fire, with a full tank.
00:00.10  Line 1 opens.
00:00.10  Line 2 opens.
00:13.80  Emergency: The tank's sensor reports twice.
00:13.80  Kernel: refused an answer from tank, whose reply object was no good.
00:20.00  [############            ]  5.9 MW   tank 1,497 L   pump 661 kPa
00:22.90  Emergency: The tank's sensor loses its scale.
00:22.91  Kernel: killed tank, which divided by zero, and woke 1 caller with an error.
00:23.16  Kernel: restarted tank.
00:40.00  [###########             ]  5.2 MW   tank 1,189 L   pump 661 kPa
00:53.90  Emergency: The pump's pressure sensor goes wild.
00:53.91  Kernel: killed pump, which tried to read a register of the valves, and woke 1 caller with an error.
00:54.16  Kernel: restarted pump.
01:00.00  [#########               ]  4.5 MW   tank   881 L   pump 662 kPa
01:00.00  The crew connects a hydrant.
01:16.80  Emergency: The roof catches.
01:20.00  [##########              ]  4.7 MW   tank   970 L   pump 662 kPa
01:32.20  Emergency: The valves jam, and never say that they're ready.
01:32.24  Kernel: killed valves, which had hung, and woke 1 caller with an error.
01:32.50  The run is stopped, with 57% of the house left.

cycles             pump     valves       tank      panel    control        all
instruction      74,346     55,139     45,158     16,190    106,605    297,438
device          193,820    561,300    387,100    194,280          0  1,336,500
trap            387,720    193,740    387,240    194,340    971,400  2,134,440
call             96,900          0          0          0    291,420    388,320
send                  0          0          0          0     64,760     64,760
receive          32,310     32,290     64,520     32,390          0    161,510
reply            64,580     64,560    129,020          0          0    258,160
handoff         129,020     64,580    129,020          0    193,700    516,320
schedule            260        650        260    421,070    421,590    843,830
space switch    451,710    226,100    451,710    226,730    904,960  2,261,210
timer                80        480         80          0    258,960    259,600
teardown            500        500        500          0          0      1,500
restart          20,000     12,798     20,000          0          0     52,798
all           1,451,246  1,212,137  1,614,608  1,085,000  3,213,395  8,576,386

kind            times  cycles each  of busy time  spent on
instruction   297,438            1          3.5%  running one instruction
device         66,825           20         15.6%  waiting for a device's register
trap           35,574           60         24.9%  entering the kernel and leaving it
call           12,944           30          4.5%  passing a message and making a reply object
send            3,238           20          0.8%  passing a message that needs no answer
receive        16,151           10          1.9%  looking at an endpoint's queue
reply          12,908           20          3.0%  using up a reply object
handoff        25,816           20          6.0%  going straight to a waiting receiver
schedule        6,491          130          9.8%  going through the ready queue
space switch   32,303           70         26.4%  changing to another process's grants
timer           3,245           80          3.0%  taking a timer interrupt
teardown            3          500          0.0%  ending a process and waking its callers
restart             2       20,000          0.6%  starting a dead process again

own work     1,633,938   0.2%
crossings    6,942,448   0.8%
idle       916,423,614  99.1%
clock      925,000,000

Round trips: 12,907
Crossings took 80.9% of the busy cycles, or 538 for each round trip.
