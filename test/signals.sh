#!/bin/bash
# Runs that are stopped while their filter is working.
set -eu
. "$(dirname "$0")/helpers.sh"

mkfifo ready silent stalled
exec 8<> silent 9<> stalled

# Sends SIGTERM to the program in the background once its filter is ready, and saves its exit code.
terminate() {
  local code=0
  read -r < ready
  sleep 0.2
  kill -TERM $!
  wait $! || code=$?
  echo "$code" > code
}

# The filter can clean up. A process of its that ignores SIGTERM is killed before its input ends.
cat > careful <<'END'
#!/bin/sh
exec 3<&0
flock held sh -c 'trap "" TERM; echo > ready; while read line; do :; done; : > committed' <&3 &
trap ': > cleaned; exit 1' TERM
wait
END
chmod +x careful
"$PROGRAM" ./careful < silent 2> err &
terminate
expect_code 143
expect_line "attempt 1: read 0 bytes, wrote 0 (0 new): interrupted"
flock -w 10 held true
[ -e cleaned ]
[ ! -e committed ]

# A reader that has stalled doesn't keep the run from stopping.
"$PROGRAM" sh -c 'echo > ready; exec yes' < silent > stalled 2> err &
terminate
expect_code 143
grep -q 'attempt 1: .*: interrupted$' err || fail "$(cat err)"

# Losing the reader of the messages doesn't interrupt the stream.
seq 100000 > in
{ read -r < ready; cat in; } \
  | { "$PROGRAM" -l 10 cat 2>&1 > out; echo $? > code; } \
  | { exec <&-; echo > ready; }
expect_code 0
cmp out in
