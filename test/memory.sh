#!/bin/bash
# Memory doesn't grow with the stream, whichever side is slow.
set -eu
. "$(dirname "$0")/helpers.sh"

max_kib=$((16 * 1024))

# A filter ends with this, which saves the most memory that its parent has held so far.
measure='[ /proc/$PPID/exe -ef "$PROGRAM" ] && grep VmHWM /proc/$PPID/status > peak'

expect_small() {
  local kib
  expect_code "${1:-0}"
  read -r _ kib _ < peak
  rm peak
  [ "$kib" -le $max_kib ] || fail "repipe took $kib KiB"
}

# A stream that's spooled, replayed and compared.
zeros 100M | repipe -d . sh -c "cat; mkdir first 2>&- && exit 1; $measure" > /dev/null
expect_line "attempt 2: read 104857600 bytes, wrote 104857600 (0 new): succeeded"
expect_small

# One that goes on far past the limit.
zeros 1G | repipe -l 1M sh -c "cat; $measure" > /dev/null
expect_line "attempt 1: read 1073741824 bytes, wrote 1073741824 (1073741824 new): succeeded"
expect_small

# One that comes a byte at a time, in case something is kept for each piece.
dd if=/dev/zero bs=1 count=500K status=none \
  | repipe sh -c "dd bs=1 status=none; $measure" > /dev/null
expect_small

# A reader that stalls, a filter that's slow to read, and one that has closed its input.
zeros 100M | repipe -d . sh -c "cat; $measure" | { sleep 1; cat > /dev/null; }
expect_small
zeros 100M | repipe -d . sh -c "sleep 1; cat; $measure" > /dev/null
expect_small
zeros 100M | repipe -d . sh -c "exec <&-; sleep 1; $measure"
expect_small

# A line that's held back, and is then dropped or forwarded.
zeros 100M | repipe --lines -d . -n 1 sh -c "cat; $measure; exit 1" | cmp - /dev/null
expect_small 1
zeros 100M | repipe --lines -d . sh -c "cat; echo; head -c 200K /dev/zero; $measure" \
  | cmp - <(zeros 100M; echo; zeros 200K)
expect_small

# One that the limit or the disk refuses.
zeros 100M | repipe --lines -d . -l 1M sh -c "cat; $measure" | cmp - <(zeros 100M)
expect_small
(ulimit -f 100; zeros 100M | repipe --lines sh -c "cat; $measure") | cmp - <(zeros 100M)
expect_small

# A stream that's saved after a failure, and then resumed.
{ zeros 100M; grep VmHWM "/proc/$(cat pid)/status" > peak; } \
  | repipe --keep job -n 1 sh -c 'echo $PPID > pid; exit 1'
expect_small 1
repipe --resume job sh -c "cat; $measure" > /dev/null
expect_small
