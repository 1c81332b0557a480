00:00.00  The engine arrives at a house fire, with a full tank.
00:00.10  Line 1 opens.
00:00.10  Line 2 opens.
00:13.80  Emergency: The tank's sensor reports twice.
00:13.80  Kernel: refused an answer from tank, whose reply object was no good.
00:20.00  [############            ]  5.9 MW   tank 1,497 L   pump 661 kPa
00:22.90  Emergency: The tank's sensor loses its scale.
00:22.90  Kernel: panicked, because tank divided by zero.
00:23.00  Line 1 shuts.
00:23.00  Line 2 shuts.
00:32.91  Kernel: rebooted.
00:33.00  Line 1 opens.
00:33.00  Line 2 opens.
00:39.99  The run is stopped, with 78% of the house left.

cycles             pump   valves       tank    panel    control        all
instruction      69,198   26,993     41,994   14,995     98,287    251,467
device          179,980  359,920    359,980  179,940          0  1,079,820
trap                  0        0          0        0    899,760    899,760
call             89,970        0          0        0    269,940    359,910
send                  0        0          0        0     59,980     59,980
receive          30,010   30,010     60,000   30,010          0    150,030
reply            59,980   59,980    119,980        0          0    239,940
handoff               0        0          0        0          0          0
schedule        780,000  390,130    780,130  390,130  1,559,870  3,900,260
space switch          0        0          0        0        140        140
timer                 0        0          0        0    239,840    239,840
teardown            500      500        500      500        500      2,500
restart          20,000   20,000     20,000   20,000     20,000    100,000
all           1,229,638  887,533  1,382,584  635,575  3,148,317  7,283,647

kind            times  cycles each  of busy time  spent on
instruction   251,467            1          3.5%  running one instruction
device         53,991           20         14.8%  waiting for a device's register
trap           14,996           60         12.4%  entering the kernel and leaving it
call           11,997           30          4.9%  passing a message and making a reply object
send            2,999           20          0.8%  passing a message that needs no answer
receive        15,003           10          2.1%  looking at an endpoint's queue
reply          11,997           20          3.3%  using up a reply object
handoff             0           20          0.0%  going straight to a waiting receiver
schedule       30,002          130         53.5%  going through the ready queue
space switch        2           70          0.0%  changing to another process's grants
timer           2,998           80          3.3%  taking a timer interrupt
teardown            5          500          0.0%  ending a process and waking its callers
restart             5       20,000          1.4%  starting a dead process again

own work     1,331,287   0.3%
crossings    5,952,360   1.5%
idle       392,706,353  98.2%
clock      399,990,000

Round trips: 11,996
Crossings took 81.7% of the busy cycles, or 496 for each round trip.
