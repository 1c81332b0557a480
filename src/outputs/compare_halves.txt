in kernel   busy  crossings  each round trip  kills  panics  house saved
none       32.1%      85.2%              683      0       0         100%
pump       28.8%      83.5%              601      0       0         100%
valves     29.4%      83.8%              616      0       0         100%
tank       27.4%      82.7%              566      0       0         100%
panel      29.4%      83.8%              616      0       0         100%
all        18.9%      74.8%              353      0       0         100%
