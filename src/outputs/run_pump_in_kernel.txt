00:00.00  The engine arrives at a house fire, with a full tank.
00:00.10  Line 1 opens.
00:00.10  Line 2 opens.
00:20.00  [############            ]  5.9 MW   tank 1,497 L   pump 661 kPa
00:40.00  [###########             ]  5.2 MW   tank 1,188 L   pump 661 kPa
00:53.90  Emergency: The pump's pressure sensor goes wild.
01:00.00  [##########              ]  4.8 MW   tank   955 L   pump 65000 kPa
01:00.00  The crew connects a hydrant.
01:20.00  [###########             ]  5.3 MW   tank 1,353 L   pump 65000 kPa
01:40.00  [############            ]  5.9 MW   tank 1,701 L   pump 65000 kPa
02:00.00  [#############           ]  6.5 MW   tank 1,701 L   pump 65000 kPa
02:20.00  [###############         ]  7.1 MW   tank 1,701 L   pump 65000 kPa
02:40.00  [################        ]  7.9 MW   tank 1,701 L   pump 65000 kPa
02:57.60  The house is lost.

cycles              pump      valves        tank       panel      control          all
instruction    4,209,601   1,598,401   2,486,401     888,000    5,773,699   14,956,102
device        15,604,020  21,312,020  21,312,020  10,656,000            0   68,884,060
trap                   0  10,656,060  21,312,060  10,656,060   53,280,000   95,904,180
call           5,328,000           0           0           0   15,984,000   21,312,000
send                   0           0           0           0    3,552,000    3,552,000
receive        1,776,010   1,776,010   3,552,010   1,776,010            0    8,880,040
reply          3,552,000   3,552,000   7,104,000           0            0   14,208,000
handoff        7,104,000   3,552,000   7,104,000           0   10,656,000   28,416,000
schedule             130         130         130  23,088,130   23,088,130   46,176,650
space switch           0  12,432,070  24,864,070  12,432,070   49,728,070   99,456,280
timer                  0           0           0           0   14,207,920   14,207,920
teardown               0           0           0           0            0            0
restart                0           0           0           0            0            0
all           37,573,761  54,878,691  87,734,691  59,496,270  176,269,819  415,953,232

kind               times  cycles each  of busy time  spent on
instruction   14,956,102            1          3.6%  running one instruction
device         3,444,203           20         16.6%  waiting for a device's register
trap           1,598,403           60         23.1%  entering the kernel and leaving it
call             710,400           30          5.1%  passing a message and making a reply object
send             177,600           20          0.9%  passing a message that needs no answer
receive          888,004           10          2.1%  looking at an endpoint's queue
reply            710,400           20          3.4%  using up a reply object
handoff        1,420,800           20          6.8%  going straight to a waiting receiver
schedule         355,205          130         11.1%  going through the ready queue
space switch   1,420,804           70         23.9%  changing to another process's grants
timer            177,599           80          3.4%  taking a timer interrupt
teardown               0          500          0.0%  ending a process and waking its callers
restart                0       20,000          0.0%  starting a dead process again

own work      83,840,162   4.7%
crossings    332,113,070  18.7%
idle       1,360,046,768  76.6%
clock      1,776,000,000

Round trips: 710,400
Crossings took 79.8% of the busy cycles, or 468 for each round trip.
