#!/bin/bash
# The built program with real filters, in real pipelines.
set -eu
. "$(dirname "$0")/helpers.sh"

head -c 3000000 /dev/urandom > in

# Binary data passes through unchanged, from a pipe or a file, and no spool is left behind.
mkdir spool
cat in | repipe -d spool cat | cmp - in
expect_line "attempt 1: read 3000000 bytes, wrote 3000000 (3000000 new): succeeded"
repipe cat < in > out
cmp out in
rmdir spool

# Arguments reach the filter as they are, and so does standard error.
repipe sh -c 'printf %s "$1"; echo "repipe: from the filter" >&2' sh $'-\xff *' < /dev/null > out
expect_output '-\xff *'
expect_line "from the filter"

# The report says how much the filter read, and not how much was offered to it.
repipe dd bs=1234 count=1 iflag=fullblock status=none < in > out
expect_line "attempt 1: read 1234 bytes, wrote 1234 (1234 new): succeeded"

# A filter that closes its input early can still finish, though the input is endless.
yes | repipe sh -c 'read line; exec <&-; sleep 0.2; echo "$line"' > out
expect_code 0
expect_line "attempt 1: read 2 bytes, wrote 2 (2 new): succeeded"

# Output from a process that a successful filter left running is waited for.
repipe sh -c '(sleep 0.3; echo late) &' < /dev/null > out
expect_output 'late\n'

# A reader that goes away ends the run, and so does a full disk behind standard output.
yes | repipe cat | head -c 10 > out
expect_code 141
repipe cat < in > /dev/full
expect_code 125

# A stalled reader holds the input back, so the spool doesn't fill meanwhile.
yes | repipe -l 8M cat | sleep 1
expect_code 141
[ "$(wc -l < err)" = 1 ] || fail "$(cat err)"

# An orphan that exits is reaped, or a filter that waits for it to go would wait forever.
repipe sh -c 'pid=$(sleep 0.1 & echo $!); while kill -0 $pid 2>&-; do sleep 0.05; done' < /dev/null
expect_code 0
