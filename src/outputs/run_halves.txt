00:00.00  The engine arrives at a house fire, with a full tank.
00:00.00  The run is stopped, with 100% of the house left.

cycles         pump  valves   tank  panel  control    all
instruction      49      19     29     10       63    170
device          140     260    260    120        0    780
trap            300     180    300    180      600  1,560
call             60       0      0      0      180    240
send              0       0      0      0       40     40
receive          30      30     50     30        0    140
reply            40      40     80      0        0    160
handoff           0       0      0      0        0      0
schedule        650     390    650    390    1,170  3,250
space switch    350     210    350    210      630  1,750
timer             0       0      0      0       80     80
teardown          0       0      0      0        0      0
restart           0       0      0      0        0      0
all           1,619   1,129  1,719    940    2,763  8,170

kind          times  cycles each  of busy time  spent on
instruction     170            1          2.1%  running one instruction
device           39           20          9.5%  waiting for a device's register
trap             26           60         19.1%  entering the kernel and leaving it
call              8           30          2.9%  passing a message and making a reply object
send              2           20          0.5%  passing a message that needs no answer
receive          14           10          1.7%  looking at an endpoint's queue
reply             8           20          2.0%  using up a reply object
handoff           0           20          0.0%  going straight to a waiting receiver
schedule         25          130         39.8%  going through the ready queue
space switch     25           70         21.4%  changing to another process's grants
timer             1           80          1.0%  taking a timer interrupt
teardown          0          500          0.0%  ending a process and waking its callers
restart           0       20,000          0.0%  starting a dead process again

own work      950   4.8%
crossings   7,220  36.1%
idle       11,830  59.2%
clock      20,000

Round trips: 8
Crossings took 88.4% of the busy cycles, or 903 for each round trip.
