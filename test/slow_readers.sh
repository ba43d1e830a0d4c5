#!/bin/bash
# Runs that are stopped while a write waits for its reader. The cases run at once.
set -eu
. "$(dirname "$0")/helpers.sh"

stays_resumable() {
  seq 100000 | repipe --keep job -n 1 false
  timeout 1 "$PROGRAM" --resume job cat 2> err | { sleep 2; cat; } > out
  grep -q 'attempt 1: .*: interrupted$' err || fail "$(cat err)"
  repipe --resume job cat >> out
  expect_code 0
  seq 100000 | cmp - out
}

long_line_is_cut_short() {
  timeout 1 "$PROGRAM" --lines sh -c 'head -c 3M /dev/zero; echo' < /dev/null 2> err | sleep 9
  grep -q 'attempt 1: .*: interrupted$' err || fail "$(cat err)"
  ! grep -v '^repipe: ' err || fail "that message isn't repipe's"
}

start stays_resumable
start long_line_is_cut_short
wait_for_all
