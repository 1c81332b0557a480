cycles           server     client        all
instruction      60,000     60,005    120,005
device                0          0          0
trap          1,200,060  1,200,060  2,400,120
call                  0    600,000    600,000
send                  0          0          0
receive         200,010          0    200,010
reply           400,000          0    400,000
handoff         400,000    400,000    800,000
schedule            130     18,980     19,110
space switch  1,400,070  1,400,070  2,800,140
timer                 0     11,600     11,600
teardown              0        500        500
restart               0          0          0
all           3,660,270  3,691,215  7,351,485

kind            times  cycles each  of busy time  spent on
instruction   120,005            1          1.6%  running one instruction
device              0           20          0.0%  waiting for a device's register
trap           40,002           60         32.6%  entering the kernel and leaving it
call           20,000           30          8.2%  passing a message and making a reply object
send                0           20          0.0%  passing a message that needs no answer
receive        20,001           10          2.7%  looking at an endpoint's queue
reply          20,000           20          5.4%  using up a reply object
handoff        40,000           20         10.9%  going straight to a waiting receiver
schedule          147          130          0.3%  going through the ready queue
space switch   40,002           70         38.1%  changing to another process's grants
timer             145           80          0.2%  taking a timer interrupt
teardown            1          500          0.0%  ending a process and waking its callers
restart             0       20,000          0.0%  starting a dead process again

own work     120,005   1.6%
crossings  7,231,480  98.4%
idle               0   0.0%
clock      7,351,485

Round trips: 20,000
Crossings took 98.4% of the busy cycles, or 362 for each round trip.
