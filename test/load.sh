#!/bin/sh
# Runs a student's sweep of 40 fires and the two long benches, and compares all that they print with
# what the program printed when it still ran every instruction, one at a time.
set -eu

expect_sum() {
  [ "$(cksum < out)" = "$1" ] || { echo "the output of $2 has changed"; exit 1; }
}

for seed in 1 2 3 4 5; do
  for rate in 1000 2000 3000 5000; do
    "$PROGRAM" run --seed $seed --rate $rate
    "$PROGRAM" run --seed $seed --rate $rate --no-handoff
  done
done > out
expect_sum '1916291933 187158' 'the sweep'

"$PROGRAM" bench --round-trips 200000000 > out
"$PROGRAM" bench --round-trips 200000000 --no-handoff >> out
expect_sum '378453160 4735' 'the benches'

# These two sums are from a build whose runner had `skips_laps` off.
for seed in 1 2 3; do
  for rate in 1000 3000 10000000; do
    "$PROGRAM" compare --seed $seed --rate $rate
    "$PROGRAM" compare --seed $seed --rate $rate --no-handoff
  done
done > out
expect_sum '3689336627 9261' 'the comparisons'

"$PROGRAM" bench --round-trips 200000000 --in-kernel server > out
expect_sum '2149988456 2358' 'the bench in the kernel'
