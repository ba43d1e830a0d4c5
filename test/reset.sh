#!/bin/bash
# An input that fails after its last byte, as a connection does when the sender resets it.
set -eu
. "$(dirname "$0")/helpers.sh"

if ! command -v python3 > /dev/null; then
  echo "python3 is needed to make a socket" > "$SKIP_FILE"
  exit 0
fi

# Runs the program on a socket that gives the bytes of the file in, and then fails. A Unix socket is
# reset when it's closed with something unread.
repipe_until_reset() {
  save_code python3 -c '
import socket, subprocess, sys
sender, receiver = socket.socketpair()
receiver.send(b"unread")
run = subprocess.Popen(sys.argv[1:], stdin=receiver)
receiver.close()
sender.sendall(open("in", "rb").read())
sender.close()
sys.exit(run.wait())' timeout -k 5 50 "$PROGRAM" "$@" 2> err
}

head -c 100000 /dev/urandom > in

# All that arrived comes out, and the filter doesn't take it for the whole stream.
repipe_until_reset sh -c 'cat && : > committed' | cmp - in
expect_code 125
[ ! -e committed ] || fail "the filter saw its input end"

# One that has closed its output isn't waited for forever either.
repipe_until_reset sh -c 'exec cat > out'
expect_code 125
cmp out in

# A crash isn't retried, or the next attempt would read on past the failure, and find an end there.
repipe_until_reset sh -c 'mkdir first 2>&- || exec cat; head -c 100000; sleep 1; exit 1' | cmp - in
expect_code 125

# A filter that needs no more than that succeeds, however long the reader stalls.
repipe_until_reset head -c 100000 | { sleep 5; cat; } | cmp - in
expect_code 0
expect_line "attempt 1: read 100000 bytes, wrote 100000 (100000 new): succeeded"

# What a kept run saved before the failure isn't taken for the whole input.
for filter in cat no-such-filter; do
  repipe_until_reset --keep "job-$filter" "$filter" > /dev/null
  expect_match "kept job-$filter: input 100000 bytes (partial), .*: not resumable"
done
expect_code 127
