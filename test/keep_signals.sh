#!/bin/bash
# Kept runs that are stopped by a signal.
set -eu
. "$(dirname "$0")/helpers.sh"

mkfifo ready stalled
exec 9<> stalled
head -c 30000000 /dev/urandom > in

# A resume that's stopped while it streams to a file can go on from there, again and again.
repipe --keep job no-such-filter < in
for _ in $(seq 20); do
  size=$(($(stat -c %s job/output) + 300000))
  "$PROGRAM" --resume job sh -c "head -c $size; echo > ready; head -c 1000000; sleep 30" >> out 2> err &
  read -r < ready
  signal_and_wait TERM
  expect_code 143
  expect_kept "*: resumable"
done
repipe --resume job cat >> out
expect_code 0
cmp out in
rm -r job

# One whose write is cut short can't.
"$PROGRAM" --keep job sh -c 'cat > /dev/null; head -c 100000 in; echo > ready; cat in' \
  < in > stalled 2> err &
read -r < ready
sleep 1
signal_and_wait TERM
expect_code 143
expect_kept "input 30000000 bytes (whole), *: not resumable"
repipe --resume job cat > out
expect_code 125
expect_output ''
rm -r job

# A producer that's killed along with repipe hasn't ended its stream.
set -m
(sleep 30 | "$PROGRAM" --keep job no-such-filter 2> err) &
set +m
within 30 'grep -q "saving the rest" err'
signal_and_wait TERM -$!
within 10 'grep -q "kept job" err'
expect_kept "input 0 bytes (partial), output 0 bytes: not resumable"
