#!/bin/bash
# Runs that are stopped while a write waits for its reader. The cases run at once.
set -eu
. "$(dirname "$0")/helpers.sh"

stays_resumable() {
  seq 100000 | repipe --keep job -n 1 false
  timeout 1 "$PROGRAM" --resume job cat 2> err | { sleep 2; cat; } > out
  expect_match 'attempt 1: .*: interrupted$'
  repipe --resume job cat >> out
  expect_code 0
  seq 100000 | cmp - out
}

long_line_is_cut_short() {
  timeout 1 "$PROGRAM" --lines sh -c 'head -c 3M /dev/zero; echo' < /dev/null 2> err | sleep 9
  expect_match 'attempt 1: .*: interrupted$'
  ! grep -v '^repipe: ' err || fail "that message isn't repipe's"
}

# Stops a run with DIR whose reader has stalled. Takes the run's options, the size of a line, how
# many bytes the reader takes at the signal, and when it takes the rest.
stopped() {
  local options=$1
  { zeros "$2" | tr '\0' x; echo; } > line
  while [ "$(stat -c %s line)" -lt 3000000 ]; do cat line line > in; mv in line; done
  mv line in
  if [[ $options = --resume* ]]; then repipe --keep job no-such-filter < in; fi

  mkfifo pipe
  "$PROGRAM" $options sh -c 'cat > /dev/null; dd if=in bs=64K status=none; sleep 60' \
    < in > pipe 2> err &
  { head -c 1; sleep 1; kill -TERM $!; head -c "$3"; sleep "$4"; cat; } < pipe > out
  wait_for_exit
  expect_code 143
  expect_match 'attempt 1: .*: interrupted$'
  ! grep -v '^repipe: ' err || fail "that message isn't repipe's"
}

finishes() {
  stopped "$@" 3.5
  cmp out job/output
  repipe --resume job cat >> out
  expect_code 0
  cmp out in
}

is_cut_short() {
  stopped "$@" 6.5
  expect_match ': not resumable$'
  repipe --resume job cat > out
  expect_code 125
}

# Whatever is being written, and whether or not the reader has begun on it, it gets 5 seconds.
for outcome in finishes is_cut_short; do
  for spool in "--keep job" "--resume job"; do
    for taken in 0 5000; do
      start $outcome "$spool" 127 $taken
      start $outcome "$spool --lines" 127 $taken
      start $outcome "$spool --lines" 2000000 $taken
    done
  done
done

start stays_resumable
start long_line_is_cut_short
wait_for_all
