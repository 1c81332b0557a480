00:00.00  The engine arrives at a house fire, with a full tank.
00:00.10  Line 1 opens.
00:00.10  Line 2 opens.
00:13.80  Emergency: The tank's sensor reports twice.
00:13.80  Kernel: refused an answer from tank, whose reply object was no good.
00:20.00  [############            ]  5.9 MW   tank 1,497 L   pump 661 kPa
00:22.90  Emergency: The tank's sensor loses its scale.
00:22.90  Kernel: killed tank, which divided by zero, and woke 1 caller with an error.
00:23.15  Kernel: restarted tank.
00:40.00  [###########             ]  5.2 MW   tank 1,189 L   pump 661 kPa
00:53.90  Emergency: The pump's pressure sensor goes wild.
00:53.90  Kernel: killed pump, which tried to read a register of the valves, and woke 1 caller with an error.
00:54.15  Kernel: restarted pump.
01:00.00  [#########               ]  4.5 MW   tank   881 L   pump 662 kPa
01:00.00  The crew connects a hydrant.
01:00.00  The run is stopped, with 70% of the house left.

cycles              pump      valves        tank       panel     control          all
instruction    1,376,092     540,001     834,744     300,000   1,973,199    5,024,036
device         3,585,020   7,200,020   7,154,980   3,600,000           0   21,540,020
trap           7,170,120   3,600,060   7,155,120   3,600,060  18,000,000   39,525,360
call           1,792,500           0           0           0   5,400,000    7,192,500
send                   0           0           0           0   1,200,000    1,200,000
receive          597,510     600,010   1,192,500     600,010           0    2,990,030
reply          1,194,980   1,200,000   2,384,980           0           0    4,779,960
handoff        2,384,980   1,200,000   2,384,980           0   3,589,940    9,559,900
schedule             390         130         260   7,800,130   7,800,520   15,601,430
space switch   8,347,640   4,200,070   8,347,570   4,200,070  16,765,070   41,860,420
timer                 80           0          80           0   4,799,680    4,799,840
teardown             500           0         500           0           0        1,000
restart           20,000           0      20,000           0           0       40,000
all           26,469,812  18,540,291  29,475,714  20,100,270  59,528,409  154,114,496

kind              times  cycles each  of busy time  spent on
instruction   5,024,036            1          3.3%  running one instruction
device        1,077,001           20         14.0%  waiting for a device's register
trap            658,756           60         25.6%  entering the kernel and leaving it
call            239,750           30          4.7%  passing a message and making a reply object
send             60,000           20          0.8%  passing a message that needs no answer
receive         299,003           10          1.9%  looking at an endpoint's queue
reply           238,998           20          3.1%  using up a reply object
handoff         477,995           20          6.2%  going straight to a waiting receiver
schedule        120,011          130         10.1%  going through the ready queue
space switch    598,006           70         27.2%  changing to another process's grants
timer            59,998           80          3.1%  taking a timer interrupt
teardown              2          500          0.0%  ending a process and waking its callers
restart               2       20,000          0.0%  starting a dead process again

own work    26,564,056   4.4%
crossings  127,550,440  21.3%
idle       445,885,504  74.3%
clock      600,000,000

Round trips: 238,997
Crossings took 82.8% of the busy cycles, or 534 for each round trip.
