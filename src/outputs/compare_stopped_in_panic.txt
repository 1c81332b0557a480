in kernel  busy  crossings  each round trip  kills  panics  house saved
none       0.2%      75.5%              548      2       0          37%
pump       0.2%      72.3%              475      1       0          25%
valves     0.2%      74.3%              528      1       1          36%
tank       0.1%      71.6%              448      2       0          37%
panel      0.2%      73.7%              498      2       0          37%
all        0.1%      62.0%              305      0       1          26%
