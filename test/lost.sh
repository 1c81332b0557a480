#!/bin/sh
# Whatever it was asked to print, the built program says if that was lost, and exits with 3.
set -u

# Descriptor 4 is a pipe that nobody is reading.
mkfifo pipe
exec 3<> pipe 4> pipe 3<&-

expect_lost() {
  [ "$1" = 3 ] && grep -q '^fire-engine: output was lost: ' err ||
    { echo "'$words' to $2 exited with $1, and said: $(cat err)"; exit 1; }
}

for words in 'run --stop-after 1' 'compare --stop-after 1' 'bench -n 1' \
  --help -h help 'help run' 'help compare' 'help bench' \
  'run --help' 'compare -h' 'bench --help' 'run --calm -h'; do
  "$PROGRAM" $words > out && [ -s out ] || { echo "'$words' printed nothing, or failed"; exit 1; }
  "$PROGRAM" $words > /dev/full 2> err
  expect_lost $? 'a full disk'
  "$PROGRAM" $words >&- 2> err
  expect_lost $? 'a closed output'
  "$PROGRAM" $words >&4 2> err
  expect_lost $? 'a closed pipe'
done
