00:00.00  The engine arrives at a house fire, with a full tank.
00:00.10  Line 1 opens.
00:00.10  Line 2 opens.
00:13.80  Emergency: The tank's sensor reports twice.
00:13.80  Kernel: refused an answer from tank, whose reply object was no good.
00:20.00  [############            ]  5.9 MW   tank 1,497 L   pump 661 kPa
00:22.90  Emergency: The tank's sensor loses its scale.
00:22.90  Kernel: killed tank, which divided by zero, and woke 1 caller with an error.
00:23.15  Kernel: restarted tank.
00:40.00  [###########             ]  5.2 MW   tank 1,189 L   pump 661 kPa
00:53.90  Emergency: The pump's pressure sensor goes wild.
00:53.90  Kernel: killed pump, which tried to read a register of the valves, and woke 1 caller with an error.
00:54.15  Kernel: restarted pump.
01:00.00  [#########               ]  4.5 MW   tank   881 L   pump 662 kPa
01:00.00  The crew connects a hydrant.
01:16.80  Emergency: The roof catches.
01:20.00  [##########              ]  4.7 MW   tank   970 L   pump 662 kPa
01:32.20  Emergency: The valves jam, and never say that they're ready.
01:32.22  Kernel: killed valves, which had hung, and woke 1 caller with an error.
01:32.47  Kernel: restarted valves.
01:32.90  Emergency: Line 2 bursts.
01:33.10  Line 2 shuts.
01:38.80  Emergency: A water main breaks, and the hydrant runs dry.
01:40.00  [#########               ]  4.1 MW   tank 1,091 L   pump 680 kPa
01:47.90  The crew replaces the burst hose.
01:53.10  Line 2 opens.
02:00.00  [########                ]  3.6 MW   tank   883 L   pump 661 kPa
02:20.00  [######                  ]  2.7 MW   tank   574 L   pump 661 kPa
02:40.00  [####                    ]  1.7 MW   tank   266 L   pump 661 kPa
02:47.60  Line 1 shuts.
02:47.60  Line 2 shuts.
02:48.80  The hydrant has water again.
03:00.00  [###                     ]  1.4 MW   tank   371 L   pump   0 kPa
03:11.50  Line 1 opens.
03:11.50  Line 2 opens.
03:20.00  [###                     ]  1.0 MW   tank   644 L   pump 661 kPa
03:37.30  The fire is out, with 32% of the house saved.

cycles              pump      valves         tank       panel      control          all
instruction    4,999,192   1,979,349    3,036,944   1,086,500    7,132,426   18,234,411
device        13,023,020  26,217,440   26,030,980  13,038,000            0   78,309,440
trap          26,046,120  13,021,860   26,031,120  13,038,060   65,190,000  143,327,160
call           6,511,500           0            0           0   19,557,000   26,068,500
send                   0           0            0           0    4,346,000    4,346,000
receive        2,170,510   2,170,310    4,338,500   2,173,010            0   10,852,330
reply          4,340,980   4,340,580    8,676,980           0            0   17,358,540
handoff        8,676,980   4,340,600    8,676,980           0   13,022,520   34,717,080
schedule             390         780          260  28,249,130   28,249,650   56,500,210
space switch  30,369,640  15,192,240   30,369,570  15,211,070   60,790,170  151,932,690
timer                 80         480           80           0   17,381,600   17,382,240
teardown             500         500          500           0            0        1,500
restart           20,000      20,000       20,000           0            0       60,000
all           96,158,912  67,284,139  107,181,914  72,795,770  215,669,366  559,090,101

kind               times  cycles each  of busy time  spent on
instruction   18,234,411            1          3.3%  running one instruction
device         3,915,472           20         14.0%  waiting for a device's register
trap           2,388,786           60         25.6%  entering the kernel and leaving it
call             868,950           30          4.7%  passing a message and making a reply object
send             217,300           20          0.8%  passing a message that needs no answer
receive        1,085,233           10          1.9%  looking at an endpoint's queue
reply            867,927           20          3.1%  using up a reply object
handoff        1,735,854           20          6.2%  going straight to a waiting receiver
schedule         434,617          130         10.1%  going through the ready queue
space switch   2,170,467           70         27.2%  changing to another process's grants
timer            217,278           80          3.1%  taking a timer interrupt
teardown               3          500          0.0%  ending a process and waking its callers
restart                3       20,000          0.0%  starting a dead process again

own work      96,543,851   4.4%
crossings    462,546,250  21.3%
idle       1,613,909,899  74.3%
clock      2,173,000,000

Round trips: 867,926
Crossings took 82.7% of the busy cycles, or 533 for each round trip.
