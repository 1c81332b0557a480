00:00.00  The engine arrives at a house fire, with a full tank.
00:00.10  Line 1 opens.
00:00.10  Line 2 opens.
00:20.00  [############            ]  5.9 MW   tank 1,497 L   pump 661 kPa
00:40.00  [###########             ]  5.2 MW   tank 1,188 L   pump 661 kPa
01:00.00  [#########               ]  4.5 MW   tank   880 L   pump 661 kPa
01:00.00  The crew connects a hydrant.
01:20.00  [########                ]  3.7 MW   tank   969 L   pump 661 kPa
01:40.00  [######                  ]  2.7 MW   tank 1,061 L   pump 661 kPa
02:00.00  [####                    ]  1.7 MW   tank 1,153 L   pump 661 kPa
02:20.00  [##                      ]  0.6 MW   tank 1,244 L   pump 661 kPa
02:30.30  The fire is out, with 50% of the house saved.

cycles           pump   valves     tank    panel    control        all
instruction    34,581   13,528   21,043    7,515     49,530    126,197
device         90,200  180,380  180,380   90,180          0    541,140
trap          180,420   90,240  180,420   90,240    450,900    992,220
call           45,090        0        0        0    135,270    180,360
send                0        0        0        0     30,060     30,060
receive        15,040   15,040   30,070   15,040          0     75,190
reply          30,060   30,060   60,120        0          0    120,240
handoff        60,120   30,060   60,120        0     90,180    240,480
schedule          130      130      130  195,520    195,520    391,430
space switch  210,490  105,280  210,490  105,280    420,910  1,052,450
timer               0        0        0        0    120,160    120,160
teardown            0        0        0        0          0          0
restart             0        0        0        0          0          0
all           666,131  464,718  742,773  503,775  1,492,530  3,869,927

kind            times  cycles each  of busy time  spent on
instruction   126,197            1          3.3%  running one instruction
device         27,057           20         14.0%  waiting for a device's register
trap           16,537           60         25.6%  entering the kernel and leaving it
call            6,012           30          4.7%  passing a message and making a reply object
send            1,503           20          0.8%  passing a message that needs no answer
receive         7,519           10          1.9%  looking at an endpoint's queue
reply           6,012           20          3.1%  using up a reply object
handoff        12,024           20          6.2%  going straight to a waiting receiver
schedule        3,011          130         10.1%  going through the ready queue
space switch   15,035           70         27.2%  changing to another process's grants
timer           1,502           80          3.1%  taking a timer interrupt
teardown            0          500          0.0%  ending a process and waking its callers
restart             0       20,000          0.0%  starting a dead process again

own work         667,337   0.0%
crossings      3,202,590   0.2%
idle       1,499,130,073  99.7%
clock      1,503,000,000

Round trips: 6,012
Crossings took 82.8% of the busy cycles, or 533 for each round trip.
