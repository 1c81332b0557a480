in kernel  busy  crossings  each round trip  kills  panics  house saved
none       0.7%      85.5%              755      1       0          50%
pump       0.7%      84.4%              690      1       0          50%
valves     0.6%      84.8%              711      0       1          46%
tank       0.6%      83.7%              654      1       0          50%
panel      0.7%      84.7%              705      1       0          50%
all        0.5%      79.6%              496      0       1          46%
