#!/bin/bash
# Runs that are stopped while their filter is working.
set -eu
. "$(dirname "$0")/helpers.sh"

mkfifo ready silent stalled
exec 8<> silent 9<> stalled
ulimit -c 0

signal_when_ready() {
  read -r < ready
  sleep 0.2
  signal_and_wait "$1"
}

# The filter can clean up. A process of its that ignores SIGTERM is killed before its input ends.
cat > careful <<'END'
#!/bin/sh
trap ': > cleaned; exit 1' TERM
exec 3<&0
flock held sh -c 'trap "" TERM; echo > ready; while read line; do :; done; : > committed' <&3 &
wait
END
chmod +x careful

expect_stopped() {
  flock -w 10 held true || fail "$1: the filter's child is still running"
  [ ! -e committed ] || fail "$1: the filter's child saw its input end"
  rm cleaned || fail "$1: the filter had no chance to clean up"
}

for signal in INT TERM HUP QUIT XCPU; do
  # A background job ignores SIGINT and SIGQUIT, and under nohup it ignores SIGHUP too.
  env --default-signal "$PROGRAM" ./careful < silent 2> err &
  signal_when_ready $signal
  expect_stopped "SIG$signal"
  expect_code $((128 + $(kill -l $signal)))
  expect_line "attempt 1: read 0 bytes, wrote 0 (0 new): interrupted"
  [ "$(wc -l < err)" = 1 ] || fail "$(cat err)"
done

# It's the same when repipe has a reason of its own to stop the filter.
speak='{ read line < ready; echo B; } & exec ./careful'
repipe sh -c "mkdir first 2>&- && echo A && exit 1; $speak" < silent > out
expect_stopped "a mismatch"
expect_code 123

repipe sh -c "$speak" < silent > /dev/full
expect_stopped "a failed write"
expect_code 125

# A reader that has stalled doesn't keep the run from stopping.
"$PROGRAM" sh -c 'echo > ready; exec yes' < silent > stalled 2> err &
signal_when_ready TERM
expect_code 143
expect_match 'attempt 1: .*: interrupted$'

# Losing the reader of the messages doesn't interrupt the stream.
seq 100000 > in
{ read -r < ready; cat in; } \
  | save_code "$PROGRAM" -l 10 cat 2>&1 > out \
  | { exec <&-; echo > ready; }
expect_code 0
cmp out in
