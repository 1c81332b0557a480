#!/bin/sh
# Runs the built program, $PROGRAM, at full size.
set -eu

expect_text() {
  grep -qF -- "$1" out || { echo "expected '$1', but got: $(cat out)"; exit 1; }
}

# This takes under a second. The limit leaves room for a slow machine.
timeout 30 "$PROGRAM" bench --round-trips 20000000 > out
expect_text 'Round trips: 20,000,000'

"$PROGRAM" run > out
expect_text 'Kernel: restarted pump.'
expect_text 'The fire is out'
"$PROGRAM" run | cmp - out

# At the highest rate the processor is never idle, and the fire takes millions of round trips.
timeout 30 "$PROGRAM" run --rate 10000000 > out
expect_text 'The fire is out'
grep -Eq '^idle +0 ' out
grep -Eq '^Round trips: [0-9]+,[0-9]{3},[0-9]{3}$' out

# The largest bench only ends in time if its laps are skipped.
timeout 30 "$PROGRAM" bench --round-trips 1000000000000000 > out
expect_text 'Round trips: 1,000,000,000,000,000'
timeout 30 "$PROGRAM" bench --round-trips 1000000000000000 --in-kernel server > out
expect_text 'Round trips: 1,000,000,000,000,000'

# Here the processor only just keeps up, so few laps are skipped. The sum is from before any were.
timeout 30 "$PROGRAM" run --rate 3683 --seed 28 > out
[ "$(cksum < out)" = '2862580195 4895' ]

# The latest stop comes after that fire is over, and an earlier one is on time though nobody's idle.
timeout 30 "$PROGRAM" run --rate 3683 --seed 28 --stop-after 3600000 | cmp - out
timeout 30 "$PROGRAM" run --rate 10000000 --stop-after 123457 > out
expect_text '02:03.45  The run is stopped'
grep -Eq '^idle +0 ' out
grep -Eq '^clock +1,234,570,000$' out
