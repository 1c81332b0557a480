00:00.00  The engine arrives at a house fire, with a full tank.
00:00.10  Line 1 opens.
00:00.10  Line 2 opens.
00:00.25  The run is stopped, with 100% of the house left.

cycles           pump   valves     tank    panel  control        all
instruction    24,721    9,271   14,421    5,145   32,961     86,519
device         61,820  123,620  123,620   61,740        0    370,800
trap          123,660   61,860  123,660   61,800  309,060    680,040
call           30,900        0        0        0   92,730    123,630
send                0        0        0        0   20,600     20,600
receive        10,310   10,310   20,610   10,300        0     51,530
reply          20,600   20,600   41,200        0        0     82,400
handoff        41,200   20,600   41,220        0   61,800    164,820
schedule          130      130      130  133,900  134,030    268,320
space switch  144,270   72,170  144,331   72,100  288,470    721,341
timer               0        0        0        0        0          0
teardown            0        0        0        0        0          0
restart             0        0        0        0        0          0
all           457,611  318,561  509,192  344,985  939,651  2,570,000

kind           times  cycles each  of busy time  spent on
instruction   86,519            1          3.4%  running one instruction
device        18,540           20         14.4%  waiting for a device's register
trap          11,334           60         26.5%  entering the kernel and leaving it
call           4,121           30          4.8%  passing a message and making a reply object
send           1,030           20          0.8%  passing a message that needs no answer
receive        5,153           10          2.0%  looking at an endpoint's queue
reply          4,120           20          3.2%  using up a reply object
handoff        8,241           20          6.4%  going straight to a waiting receiver
schedule       2,064          130         10.4%  going through the ready queue
space switch  10,304           70         28.1%  changing to another process's grants
timer              0           80          0.0%  taking a timer interrupt
teardown           0          500          0.0%  ending a process and waking its callers
restart            0       20,000          0.0%  starting a dead process again

own work     457,319  17.8%
crossings  2,112,681  82.2%
idle               0   0.0%
clock      2,570,000

Round trips: 4,120
Crossings took 82.2% of the busy cycles, or 513 for each round trip.
