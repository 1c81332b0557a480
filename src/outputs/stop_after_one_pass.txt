00:00.00  The engine arrives at a house fire, with a full tank.
00:00.00  The run is stopped, with 100% of the house left.

cycles        pump  valves  tank  panel  control    all
instruction     25      10    15      5       31     86
device          80     140   140     60        0    420
trap           180     120   180    120      300    900
call            30       0     0      0       90    120
send             0       0     0      0       20     20
receive         20      20    30     20        0     90
reply           20      20    40      0        0     80
handoff         40      20    40      0       60    160
schedule       130     130   130    260      260    910
space switch   210     140   210    140      350  1,050
timer            0       0     0      0        0      0
teardown         0       0     0      0        0      0
restart          0       0     0      0        0      0
all            735     600   785    605    1,111  3,836

kind          times  cycles each  of busy time  spent on
instruction      86            1          2.2%  running one instruction
device           21           20         10.9%  waiting for a device's register
trap             15           60         23.5%  entering the kernel and leaving it
call              4           30          3.1%  passing a message and making a reply object
send              1           20          0.5%  passing a message that needs no answer
receive           9           10          2.3%  looking at an endpoint's queue
reply             4           20          2.1%  using up a reply object
handoff           8           20          4.2%  going straight to a waiting receiver
schedule          7          130         23.7%  going through the ready queue
space switch     15           70         27.4%  changing to another process's grants
timer             0           80          0.0%  taking a timer interrupt
teardown          0          500          0.0%  ending a process and waking its callers
restart           0       20,000          0.0%  starting a dead process again

own work      506   5.1%
crossings   3,330  33.3%
idle        6,164  61.6%
clock      10,000

Round trips: 4
Crossings took 86.8% of the busy cycles, or 833 for each round trip.
