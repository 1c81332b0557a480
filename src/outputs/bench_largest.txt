cycles                         server                   client                      all
instruction     3,000,000,000,000,000    3,000,000,000,000,005    6,000,000,000,000,005
device                              0                        0                        0
trap           60,000,000,000,000,060   60,000,000,000,000,060  120,000,000,000,000,120
call                                0   30,000,000,000,000,000   30,000,000,000,000,000
send                                0                        0                        0
receive        10,000,000,000,000,010                        0   10,000,000,000,000,010
reply          20,000,000,000,000,000                        0   20,000,000,000,000,000
handoff                             0                        0                        0
schedule      130,000,000,000,000,130  130,000,000,000,000,130  260,000,000,000,000,260
space switch   70,000,000,000,000,070   70,000,000,000,000,070  140,000,000,000,000,140
timer                               0                        0                        0
teardown                            0                      500                      500
restart                             0                        0                        0
all           293,000,000,000,000,270  293,000,000,000,000,765  586,000,000,000,001,035

kind                          times  cycles each  of busy time  spent on
instruction   6,000,000,000,000,005            1          1.0%  running one instruction
device                            0           20          0.0%  waiting for a device's register
trap          2,000,000,000,000,002           60         20.5%  entering the kernel and leaving it
call          1,000,000,000,000,000           30          5.1%  passing a message and making a reply object
send                              0           20          0.0%  passing a message that needs no answer
receive       1,000,000,000,000,001           10          1.7%  looking at an endpoint's queue
reply         1,000,000,000,000,000           20          3.4%  using up a reply object
handoff                           0           20          0.0%  going straight to a waiting receiver
schedule      2,000,000,000,000,002          130         44.4%  going through the ready queue
space switch  2,000,000,000,000,002           70         23.9%  changing to another process's grants
timer                             0           80          0.0%  taking a timer interrupt
teardown                          1          500          0.0%  ending a process and waking its callers
restart                           0       20,000          0.0%  starting a dead process again

own work     6,000,000,000,000,005   1.0%
crossings  580,000,000,000,001,030  99.0%
idle                             0   0.0%
clock      586,000,000,000,001,035

Round trips: 1,000,000,000,000,000
Crossings took 99.0% of the busy cycles, or 580 for each round trip.
