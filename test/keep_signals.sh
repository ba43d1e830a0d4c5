#!/bin/bash
# Kept runs that are stopped by a signal.
set -eu
. "$(dirname "$0")/helpers.sh"

mkfifo ready stalled
exec 9<> stalled
head -c 30000000 /dev/urandom > in

expect_last() {
  [[ "$(tail -1 err)" = "repipe: kept job: "$1 ]] || fail "expected '$1', but got: $(cat err)"
}

# Sends SIGTERM to this process, or group, and saves the exit code of the one in the background.
terminate() {
  local code=0
  kill -TERM -- "$1"
  wait $! || code=$?
  echo "$code" > code
}

# A resume that's stopped while it streams to a file can go on from there, again and again.
repipe --keep job no-such-filter < in
for _ in $(seq 20); do
  size=$(($(stat -c %s job/output) + 300000))
  "$PROGRAM" --resume job sh -c "head -c $size; echo > ready; head -c 1000000; sleep 30" >> out 2> err &
  read -r < ready
  terminate $!
  expect_code 143
  expect_last "*: resumable"
done
repipe --resume job cat >> out
expect_code 0
cmp out in
rm -r job

# One whose write is cut short can't.
"$PROGRAM" --keep job sh -c 'cat > /dev/null; head -c 100000 in; echo > ready; cat in' \
  < in > stalled 2> err &
read -r < ready
sleep 1
terminate $!
expect_code 143
expect_last "input 30000000 bytes (whole), *: not resumable"
repipe --resume job cat > out
expect_code 125
[ ! -s out ]
rm -r job

# A producer that's killed along with repipe hasn't ended its stream.
set -m
(sleep 30 | "$PROGRAM" --keep job no-such-filter 2> err) &
set +m
until grep -q "saving the rest" err; do sleep 0.05; done
terminate -$!
timeout 10 sh -c 'until grep -q "kept job" err; do sleep 0.05; done'
expect_last "input 0 bytes (partial), output 0 bytes: not resumable"
