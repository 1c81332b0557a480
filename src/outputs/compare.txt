in kernel   busy  crossings  each round trip  kills  panics  house saved
none       25.7%      82.7%              533      3       0          32%
pump       23.4%      79.8%              468      2       0           0%
valves     22.6%      81.3%              483      2       1          28%
tank       20.7%      79.6%              433      2       1          19%
panel      23.7%      81.3%              483      3       0          32%
all        13.4%      70.1%              268      0       2           0%
