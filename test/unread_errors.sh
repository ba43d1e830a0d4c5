#!/bin/bash
# Runs whose standard error nobody is reading. Each case has its own folder, and they run at once.
set -eu
. "$(dirname "$0")/helpers.sh"

# The filter is stopped while the limit's warning waits, so its child doesn't save a cut stream.
stops_the_filter() {
  seq 1000000 \
    | timeout 2 "$PROGRAM" -l 300K bash -c 'tee >(timeout 60 sort -o saved)' 2>&1 | sleep 12
  [ ! -s saved ] || fail "sort saved $(wc -l < saved) lines"
}

lets_it_clean_up() {
  cat > filter <<'END'
trap 'echo stopped > got; exit 1' TERM
yes >&2 &
exec 2> /dev/null
sleep 0.3
echo 0123456789
sleep 8 &
wait
END
  : > got
  timeout 1 "$PROGRAM" -l 4 sh filter < /dev/null 2>&1 > /dev/null | { sleep 4; cat got > out; }
  [ "$(cat out)" = stopped ] || fail "the filter didn't get SIGTERM"
}

saves_the_folder() {
  local code=0
  mkfifo stalled
  exec 9<> stalled
  seq 3 | timeout -k 20 2 "$PROGRAM" --keep job sh -c 'cat; yes warning >&2' 2> stalled > out \
    || code=$?
  [ $code = 124 ] || fail "repipe was still running 20 seconds after the signal"
  repipe --resume job cat >> out
  expect_code 0
  seq 3 | cmp - out
}

start stops_the_filter
start lets_it_clean_up
start saves_the_folder
wait_for_all
