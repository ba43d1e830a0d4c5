#!/bin/bash
# Runs whose standard error nobody is reading. Each case has its own folder, and they run at once.
set -eu
. "$(dirname "$0")/helpers.sh"

# Makes a named pipe that's full of zeros, and keeps it open.
stall() {
  mkfifo "$1"
  exec 9<> "$1"
  dd if=/dev/zero of="$1" bs=4096 oflag=nonblock 2> /dev/null || true
}

# The filter is stopped while the limit's warning waits, so its child doesn't save a cut stream.
stops_the_filter() {
  seq 1000000 \
    | timeout 2 "$PROGRAM" -l 300K bash -c 'tee >(timeout 60 sort -o saved)' 2>&1 | sleep 12
  [ ! -s saved ] || fail "sort saved $(wc -l < saved) lines"
}

lets_it_clean_up() {
  cat > filter <<'END'
trap 'echo stopped > got; exit 1' TERM
yes >&2 &
exec 2> /dev/null
sleep 0.3
echo 0123456789
sleep 8 &
wait
END
  : > got
  timeout 1 "$PROGRAM" -l 4 sh filter < /dev/null 2>&1 > /dev/null | { sleep 4; cat got > out; }
  [ "$(cat out)" = stopped ] || fail "the filter didn't get SIGTERM"
}

saves_the_folder() {
  stall stalled
  seq 3 | timeout -k 20 2 "$PROGRAM" --keep job sh -c 'cat; yes warning >&2' 2> stalled > out &
  wait_for_exit
  [ "$(cat code)" = 124 ] || fail "repipe was still running 20 seconds after the signal"
  repipe --resume job cat >> out
  expect_code 0
  seq 3 | cmp - out
}

# Does something with a standard error that's read, and again with one that's stalled. The two must
# leave the same in the file `result`.
compare() {
  mkdir read unread
  (cd read; "$@")
  (cd unread; stall err; "$@")
  diff read/result unread/result
}

# Runs the program in the background, with files of up to 100 KiB, and its input in two pieces.
begin() {
  { echo a; sleep 0.5; echo b; } \
    | (ulimit -f 100; exec timeout -k 20 40 "$PROGRAM" "$@" > /dev/null 2> err 9<&-) &
}

# Waits for that run, and saves its exit code and a checksum of its folder.
save_result() {
  wait_for_exit
  { cat code; tail -n +1 job/* 2> /dev/null | cksum; } > result
}

# Signals a run once its filter has done something that brings a message.
signaled() {
  begin $1 sh -c "trap ': > stopped; exit 1' TERM; cat; $2; : > ready; sleep 30 & wait" sh ${3-}
  within 20 '[ -e ready ]'
  sleep 0.5
  kill -TERM $!
  within 4 '[ -e stopped ]'
  save_result
}

# Only reads a run's messages once the condition holds.
read_late() {
  local condition=$1
  shift
  begin "$@"
  within 20 "$condition"
  if [ -p err ]; then
    exec 8< err 9<&-
    tr -d '\0' <&8 > messages
  fi
  save_result
  if [ -p err ]; then cat messages; else cat err; fi >> result
}

# Whichever message is waiting, a signal stops the filter and leaves the same folder.
for spool in "-d ." "--keep job"; do
  start compare signaled "$spool -l 4" 'echo passes the limit'
  start compare signaled "$spool" 'head -c 200K /dev/zero'
  start compare signaled "$spool --lines" 'head -c 2M /dev/zero'
done
start compare signaled "--keep job" 'sleep 0.5; : > job/output; echo c'
start compare signaled "--keep job" 'mkdir once 2>&- && exit 1'
start compare signaled "--keep job" true /dev/fd/63

# With no signal, the folder is saved or removed all the same, and no message is lost or reordered.
is_closed='grep -qs closed job/state'
start compare read_late "$is_closed" --keep job sh -c 'cat; exit 7'
start compare read_late "$is_closed" --keep job -l 5 sh -c 'cat; exit 7'
start compare read_late "$is_closed" --keep job sh -c \
  'cat; mkdir once 2>&- && echo c && exit 7; echo differs; exec sleep 30'
start compare read_late "$is_closed" --keep job no-such-filter
start compare read_late '[ -e ran -a ! -e job ]' --keep job -l 1 sh -c 'cat; : > ran'

# What a crash leaves is killed, and a report comes before the next attempt's own messages.
start compare read_late '[ -e up ] && flock -n held true' -l 1 sh -c \
  'cat; setsid flock held sh -c ": > up; sleep 30" & until [ -e up ]; do sleep 0.05; done; exit 7'
start compare read_late '[ -e once ] && sleep 2' sh -c \
  'cat; mkdir once 2>&- || echo again >&2; exit 7'

start stops_the_filter
start lets_it_clean_up
start saves_the_folder
wait_for_all
