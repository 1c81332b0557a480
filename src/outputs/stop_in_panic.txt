00:00.00  The engine arrives at a house fire, with a full tank.
00:00.10  Line 1 opens.
00:00.10  Line 2 opens.
00:13.40  Emergency: The roof catches.
00:20.00  [##############          ]  6.9 MW   tank 1,498 L   pump 663 kPa
00:40.00  [#############           ]  6.4 MW   tank 1,190 L   pump 663 kPa
01:00.00  [############            ]  5.7 MW   tank   881 L   pump 663 kPa
01:00.00  The crew connects a hydrant.
01:00.50  Emergency: The pump's pressure sensor goes wild.
01:00.50  Kernel: killed pump, which tried to read a register of the valves, and woke 1 caller with an error.
01:00.75  Kernel: restarted pump.
01:17.80  Emergency: The tank's sensor reports twice.
01:17.83  Kernel: refused an answer from tank, whose reply object was no good.
01:20.00  [###########             ]  5.0 MW   tank   969 L   pump 663 kPa
01:28.20  Emergency: A water main breaks, and the hydrant runs dry.
01:30.90  Emergency: Line 2 bursts.
01:31.20  Line 2 shuts.
01:40.00  [##########              ]  4.6 MW   tank   893 L   pump 682 kPa
01:45.90  The crew replaces the burst hose.
01:47.30  Emergency: The valves jam, and never say that they're ready.
01:47.35  Kernel: killed valves, which had hung, and woke 1 caller with an error.
01:47.60  Kernel: restarted valves.
01:51.40  Line 2 opens.
02:00.00  [#########               ]  4.1 MW   tank   672 L   pump 660 kPa
02:05.90  Emergency: The tank's sensor loses its scale.
02:06.00  The run is stopped, with 37% of the house left.

cycles           pump   valves     tank    panel  control        all
instruction    17,364   32,874   10,584    3,780   25,023     89,625
device         45,320  264,440   90,740   45,360        0    445,860
trap           90,720   45,360        0   45,420  226,860    408,360
call           22,650        0        0        0   68,070     90,720
send                0        0        0        0   15,120     15,120
receive         7,560    7,560   15,120    7,570        0     37,810
reply          15,080   15,080   30,240        0        0     60,400
handoff        30,200   15,100   30,240        0   45,260    120,800
schedule          260      780      130   98,410   98,930    198,510
space switch   52,990   52,990        0   52,990  158,760    317,730
timer              80      480        0        0   60,480     61,040
teardown          568      500        0        0        0      1,068
restart        20,000   20,000        0        0        0     40,000
all           302,792  455,164  177,054  253,530  698,503  1,887,043

kind           times  cycles each  of busy time  spent on
instruction   89,625            1          4.7%  running one instruction
device        22,293           20         23.6%  waiting for a device's register
trap           6,806           60         21.6%  entering the kernel and leaving it
call           3,024           30          4.8%  passing a message and making a reply object
send             756           20          0.8%  passing a message that needs no answer
receive        3,781           10          2.0%  looking at an endpoint's queue
reply          3,020           20          3.2%  using up a reply object
handoff        6,040           20          6.4%  going straight to a waiting receiver
schedule       1,527          130         10.5%  going through the ready queue
space switch   4,539           70         16.8%  changing to another process's grants
timer            763           80          3.2%  taking a timer interrupt
teardown           2          500          0.1%  ending a process and waking its callers
restart            2       20,000          2.1%  starting a dead process again

own work         535,485   0.0%
crossings      1,351,558   0.1%
idle       1,258,112,957  99.9%
clock      1,260,000,000

Round trips: 3,019
Crossings took 71.6% of the busy cycles, or 448 for each round trip.
