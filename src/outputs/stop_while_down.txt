00:00.00  The engine arrives at a house fire, with a full tank.
00:00.10  Line 1 opens.
00:00.10  Line 2 opens.
00:20.00  [############            ]  5.9 MW   tank 1,497 L   pump 661 kPa
00:22.90  Emergency: The tank's sensor loses its scale.
00:22.90  Kernel: panicked, because tank divided by zero.
00:22.95  The run is stopped, with 88% of the house left.

cycles             pump     valves       tank      panel     control         all
instruction     527,801    206,101    320,605    114,500     748,901   1,917,908
device        1,374,020  2,748,020  2,748,060  1,374,000           0   8,244,100
trap          2,748,060  1,374,060          0  1,374,060   6,870,060  12,366,240
call            687,000          0          0          0   2,061,030   2,748,030
send                  0          0          0          0     458,000     458,000
receive         229,010    229,010    458,010    229,010           0   1,145,040
reply           458,000    458,000    916,000          0           0   1,832,000
handoff         916,000    458,000    916,020          0   1,374,000   3,664,020
schedule            130        130        130  2,977,130   2,977,260   5,954,780
space switch  1,603,070  1,603,070          0  1,603,070   4,809,140   9,618,350
timer                 0          0          0          0   1,832,000   1,832,000
teardown            500        500        500        500         500       2,500
restart               0          0          0          0           0           0
all           8,543,591  7,076,891  5,359,325  7,672,270  21,130,891  49,782,968

kind              times  cycles each  of busy time  spent on
instruction   1,917,908            1          3.9%  running one instruction
device          412,205           20         16.6%  waiting for a device's register
trap            206,104           60         24.8%  entering the kernel and leaving it
call             91,601           30          5.5%  passing a message and making a reply object
send             22,900           20          0.9%  passing a message that needs no answer
receive         114,504           10          2.3%  looking at an endpoint's queue
reply            91,600           20          3.7%  using up a reply object
handoff         183,201           20          7.4%  going straight to a waiting receiver
schedule         45,806          130         12.0%  going through the ready queue
space switch    137,405           70         19.3%  changing to another process's grants
timer            22,900           80          3.7%  taking a timer interrupt
teardown              5          500          0.0%  ending a process and waking its callers
restart               0       20,000          0.0%  starting a dead process again

own work    10,162,008   4.4%
crossings   39,620,960  17.3%
idle       179,717,032  78.3%
clock      229,500,000

Round trips: 91,600
Crossings took 79.6% of the busy cycles, or 433 for each round trip.
