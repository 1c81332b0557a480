in kernel  busy  crossings  each round trip  kills  panics  house saved
none       1.3%      82.1%              535      3       0          36%
pump       1.2%      79.1%              469      2       0           0%
valves     1.1%      80.6%              487      2       1          32%
tank       1.0%      78.9%              437      2       1          24%
panel      1.2%      80.6%              485      3       0          36%
all        0.7%      69.4%              275      0       2           0%
