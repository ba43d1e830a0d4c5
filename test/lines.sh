#!/bin/bash
# --lines, with real filters that die in the middle of a line.
set -eu
. "$(dirname "$0")/helpers.sh"

printf 'ab\ncd\nef\n' | repipe --lines -n 1 sh -c 'head -c 5; exit 7' > out
expect_code 7
expect_output 'ab\n'
expect_line "attempt 1: read 5 bytes, wrote 5 (3 new): exited with 7"

printf 'ab\ncd\nef\n' | repipe --lines sh -c 'head -c 5; mkdir once 2>&- && exit 1; exit 0' > out
expect_code 0
expect_output 'ab\ncd'
expect_line "attempt 2: read 5 bytes, wrote 5 (2 new): succeeded"

# Half a line only has to be repeated if it was forwarded.
garbles='if mkdir "$0" 2>&-; then printf "a\nXX"; kill -9 $$; fi; cat'
printf 'a\nb\n' | repipe --lines sh -c "$garbles" held > out
expect_code 0
expect_output 'a\nb\n'
expect_line "attempt 1: read 0 bytes, wrote 4 (2 new): killed by SIGKILL"

printf 'a\nb\n' | repipe sh -c "$garbles" forwarded > out
expect_code 123
expect_output 'a\nXX'
expect_match "mismatch at output offset 2"

# An empty line is a line, and a carriage return doesn't end one.
printf 'a\n\nb\r' | repipe --lines -n 2 sh -c 'cat; exit 3' > out
expect_code 3
expect_output 'a\n\n'

printf 'a\nB\nc\n' \
  | repipe --lines sh -c 'if mkdir first 2>&-; then printf "a\nb\nc"; exit 1; fi; cat' > out
expect_code 123
expect_output 'a\nb\n'
expect_match "mismatch at output offset 2"

# A fixed filter may skip the record that the old one died on.
printf '1,ok\n2,bad\n3,ok\n' | repipe --lines --keep job -n 1 sh -c 'printf "1,ok\n2,"; exit 7' > out
expect_code 7
expect_output '1,ok\n'
expect_kept "input 16 bytes (whole), output 5 bytes: resumable"
repipe --resume job grep -v bad < /dev/null > out
expect_code 0
expect_output '3,ok\n'
expect_kept "input 16 bytes (whole), output 10 bytes: resumable"
rm -r job

# Lines that are too long for memory wait in the spool's folder, and leave nothing there.
for size in 3000000 1048575 1048576 1048577 5 2500000; do
  head -c $size /dev/urandom | tr '\n' x
  echo
done > whole
{ cat whole; head -c 4000000 /dev/zero; } > in
export TMPDIR=$PWD/missing

repipe --lines --keep job sh -c 'head -c 2900000; exit 7' < in > out
expect_code 7
expect_output ''
repipe --lines --resume job sh -c 'cat; exit 7' > out
cmp out whole
cmp job/output whole
[ "$(ls -A job | xargs)" = "input output state" ]
repipe --lines --resume job cat >> out
expect_code 0
cmp out in

# A dropped line doesn't use up the limit, so it doesn't cost the retry. It has to fit the limit,
# unless it's short enough for memory.
for sizes in "10 1048576" "2900000 2900000"; do
  read -r limit line <<< "$sizes"
  rm -rf once
  repipe --lines -d . -l $limit sh -c "mkdir once 2>&- && head -c $line in && exit 1; echo a" \
    < /dev/null > out
  expect_code 0
  expect_output 'a\n'
done

# A disk that won't hold a long line doesn't end the stream.
(ulimit -f 100; repipe --lines -d . cat < in) | cmp - in
expect_code 0
[ "$(grep -c "can't hold back a long line (.*): forwarding it unfinished" err)" = 1 ]

# A signal drops an unfinished line.
repipe --lines -d . sh -c 'printf "a\nb"; until [ -s half ]; do sleep 0.05; done; kill $PPID; sleep 5' \
  < /dev/null > half
expect_code 143
echo a | cmp - half
expect_match 'attempt 1: .*: interrupted$'

# A signal that comes while a long line is going out lets it finish.
mkfifo pipe
"$PROGRAM" --lines -d . sh -c 'head -n 1 in; sleep 30' < /dev/null > pipe 2> err &
{ head -c 1; kill -TERM $!; sleep 0.2; cat; } < pipe > out
wait_for_exit
expect_code 143
head -n 1 in | cmp - out

# A reader that's too slow for that doesn't keep the run from stopping, and the write is cut short.
"$PROGRAM" --lines --keep slow sh -c 'head -n 1 in; sleep 30' < /dev/null > pipe 2> err &
{
  head -c 1
  kill -TERM $!
  while [ "$(head -c 65536 | wc -c)" -gt 0 ]; do sleep 0.3; done
} < pipe > out
wait_for_exit
expect_code 143
expect_match 'attempt 1: .*: interrupted$'
expect_match 'kept slow: .*: not resumable$'

# Once a success's last line has gone out with no newline, it's too late for the run to fail.
for spool in "-d ." "--keep late"; do
  "$PROGRAM" --lines $spool head -c 2000000 in < /dev/null > pipe 2> err &
  { head -c 1; kill -TERM $!; sleep 0.2; cat; } < pipe > out
  wait_for_exit
  expect_code 0
  head -c 2000000 in | cmp - out
  [ ! -e late ]
done
