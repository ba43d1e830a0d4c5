#!/bin/bash
# Kept files that someone cuts short while a run is using them.
set -eu
. "$(dirname "$0")/helpers.sh"

empty() {
  until [ -s "$1" ]; do sleep 0.002; done
  : > "$1"
}

expect_refused() {
  repipe --resume job cat > out
  expect_code 125
  expect_match refused
  expect_output ''
  rm -rf job once
}

# An input that's cut is never replayed, whether or not more of it follows.
for rest in "seq 4 6" true; do
  { seq 3; empty job/input; $rest; } \
    | repipe --keep job sh -c 'mkdir once 2>&- && { cat > /dev/null; exit 7; }; cat' > out
  expect_code 7
  expect_kept "input 0 bytes (partial), output 0 bytes: not resumable"
  expect_output ''
  expect_refused
done

# Nor is an output compared with one that's cut, though the stream goes on.
cuts_output='echo a; until [ -s job/output ]; do sleep 0.05; done; : > job/output; echo b'
repipe --keep job sh -c "$cuts_output; exit 7" < /dev/null > out
expect_code 7
expect_kept "input 0 bytes (whole), output 0 bytes: not resumable"
expect_output 'a\nb\n'
expect_refused

repipe --keep job sh -c "$cuts_output" < /dev/null > out
expect_code 0
expect_output 'a\nb\n'
[ ! -e job ]

# A cut may come at any moment of a busy stream, even just before a write.
for _ in $(seq 100); do
  { dd if=<(yes) bs=64 count=20000 iflag=fullblock status=none & empty job/input; wait $!; } \
    | repipe --keep job -n 1 sh -c 'cat > /dev/null; exit 7'
  expect_code 7
  expect_match '(partial)'
  [ -z "$(tr -d 'y\n' < job/input | od -c -N 1 -An)" ] || fail "the input has gained other bytes"
  expect_refused
done
