cycles        server   client      all
instruction    3,000    3,005    6,005
device             0        0        0
trap               0   60,060   60,060
call               0   30,000   30,000
send               0        0        0
receive       10,010        0   10,010
reply         20,000        0   20,000
handoff       20,000   20,000   40,000
schedule         390      260      650
space switch       0       70       70
timer            160       80      240
teardown           0      500      500
restart            0        0        0
all           53,560  113,975  167,535

kind          times  cycles each  of busy time  spent on
instruction   6,005            1          3.6%  running one instruction
device            0           20          0.0%  waiting for a device's register
trap          1,001           60         35.8%  entering the kernel and leaving it
call          1,000           30         17.9%  passing a message and making a reply object
send              0           20          0.0%  passing a message that needs no answer
receive       1,001           10          6.0%  looking at an endpoint's queue
reply         1,000           20         11.9%  using up a reply object
handoff       2,000           20         23.9%  going straight to a waiting receiver
schedule          5          130          0.4%  going through the ready queue
space switch      1           70          0.0%  changing to another process's grants
timer             3           80          0.1%  taking a timer interrupt
teardown          1          500          0.3%  ending a process and waking its callers
restart           0       20,000          0.0%  starting a dead process again

own work     6,005   3.6%
crossings  161,530  96.4%
idle             0   0.0%
clock      167,535

Round trips: 1,000
Crossings took 96.4% of the busy cycles, or 162 for each round trip.
