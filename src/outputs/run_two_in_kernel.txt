00:00.00  The engine arrives at a house fire, with a full tank.
00:00.10  Line 1 opens.
00:00.10  Line 2 opens.
00:20.00  [############            ]  5.9 MW   tank 1,497 L   pump 661 kPa
00:40.00  [###########             ]  5.2 MW   tank 1,188 L   pump 661 kPa
01:00.00  [#########               ]  4.5 MW   tank   880 L   pump 661 kPa
01:00.00  The crew connects a hydrant.
01:20.00  [########                ]  3.7 MW   tank   969 L   pump 661 kPa
01:40.00  [######                  ]  2.7 MW   tank 1,061 L   pump 661 kPa
02:00.00  [####                    ]  1.7 MW   tank 1,153 L   pump 661 kPa
02:20.00  [##                      ]  0.6 MW   tank 1,244 L   pump 661 kPa
02:30.30  The fire is out, with 50% of the house saved.

cycles             pump     valves       tank      panel     control         all
instruction     345,801    135,271    210,421     75,150     495,309   1,261,952
device          901,820  1,803,620  1,803,620    901,800           0   5,410,860
trap          1,803,660    901,860          0          0   4,509,000   7,214,520
call            450,900          0          0          0   1,352,700   1,803,600
send                  0          0          0          0     300,600     300,600
receive         150,310    150,310    300,610    150,310           0     751,540
reply           300,600    300,600    601,200          0           0   1,202,400
handoff         601,200    300,600    601,200          0     901,800   2,404,800
schedule            130        130        130  1,954,030   1,954,030   3,908,450
space switch  1,052,170  1,052,170          0          0   2,104,270   4,208,610
timer                 0          0          0          0   1,202,320   1,202,320
teardown              0          0          0          0           0           0
restart               0          0          0          0           0           0
all           5,606,591  4,644,561  3,517,181  3,081,290  12,820,029  29,669,652

kind              times  cycles each  of busy time  spent on
instruction   1,261,952            1          4.3%  running one instruction
device          270,543           20         18.2%  waiting for a device's register
trap            120,242           60         24.3%  entering the kernel and leaving it
call             60,120           30          6.1%  passing a message and making a reply object
send             15,030           20          1.0%  passing a message that needs no answer
receive          75,154           10          2.5%  looking at an endpoint's queue
reply            60,120           20          4.1%  using up a reply object
handoff         120,240           20          8.1%  going straight to a waiting receiver
schedule         30,065          130         13.2%  going through the ready queue
space switch     60,123           70         14.2%  changing to another process's grants
timer            15,029           80          4.1%  taking a timer interrupt
teardown              0          500          0.0%  ending a process and waking its callers
restart               0       20,000          0.0%  starting a dead process again

own work       6,672,812   0.4%
crossings     22,996,840   1.5%
idle       1,473,330,348  98.0%
clock      1,503,000,000

Round trips: 60,120
Crossings took 77.5% of the busy cycles, or 383 for each round trip.
