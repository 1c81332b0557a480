00:00.00  The engine arrives at a house fire, with a full tank.
00:00.10  Line 1 opens.
00:00.10  Line 2 opens.
00:13.50  Emergency: The pump's pressure sensor goes wild.
00:20.00  [#############           ]  6.2 MW   tank 1,577 L   pump 65000 kPa
00:20.50  Emergency: The roof catches.
00:36.00  Emergency: The tank's sensor loses its scale.
00:36.00  Kernel: panicked, because tank divided by zero.
00:36.10  Line 1 shuts.
00:36.10  Line 2 shuts.
00:40.00  [################        ]  8.0 MW   tank     0 L   pump   0 kPa
00:46.01  Kernel: rebooted.
00:46.10  Line 1 opens.
00:46.10  Line 2 opens.
00:57.60  Emergency: The valves jam, and never say that they're ready.
00:57.69  Kernel: panicked, because valves had hung.
00:57.70  Line 1 shuts.
00:57.70  Line 2 shuts.
01:00.00  [#################       ]  8.1 MW   tank     0 L   pump   0 kPa
01:00.00  The crew connects a hydrant.
01:07.70  The run is stopped, with 55% of the house left.

cycles          pump   valves    tank   panel  control      all
instruction    3,366   27,375   2,015     715    4,715   38,186
device        11,300  191,120  17,300   8,580        0  228,300
trap               0        0       0       0   43,080   43,080
call           4,290        0       0       0   12,960   17,250
send               0        0       0       0    2,860    2,860
receive        1,450    1,450   2,890   1,450        0    7,240
reply          2,860    2,860   5,740       0        0   11,460
handoff        5,720    2,880   5,760       0    8,600   22,960
schedule         260      780     260  18,850   19,110   39,260
space switch       0        0       0       0      140      140
timer              0      400       0       0   11,440   11,840
teardown       1,000    1,000   1,000   1,000    1,000    5,000
restart       40,000   40,000  40,000  36,525   20,000  176,525
all           70,246  267,865  74,965  67,120  123,905  604,101

kind           times  cycles each  of busy time  spent on
instruction   38,186            1          6.3%  running one instruction
device        11,415           20         37.8%  waiting for a device's register
trap             718           60          7.1%  entering the kernel and leaving it
call             575           30          2.9%  passing a message and making a reply object
send             143           20          0.5%  passing a message that needs no answer
receive          724           10          1.2%  looking at an endpoint's queue
reply            573           20          1.9%  using up a reply object
handoff        1,148           20          3.8%  going straight to a waiting receiver
schedule         302          130          6.5%  going through the ready queue
space switch       2           70          0.0%  changing to another process's grants
timer            148           80          2.0%  taking a timer interrupt
teardown          10          500          0.8%  ending a process and waking its callers
restart            8       20,000         29.2%  starting a dead process again

own work       266,486   0.0%
crossings      337,615   0.0%
idle       676,445,899  99.9%
clock      677,050,000

Round trips: 573
Crossings took 55.9% of the busy cycles, or 589 for each round trip.
