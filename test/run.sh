#!/bin/sh
# Runs the built program, $PROGRAM, at full size.
set -eu

expect_text() {
  grep -qF -- "$1" out || { echo "expected '$1', but got: $(cat out)"; exit 1; }
}

# This takes under a second. The limit leaves room for a slow machine.
timeout 30 "$PROGRAM" bench --round-trips 20000000 > out
expect_text 'Round trips: 20,000,000'
