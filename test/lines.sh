#!/bin/bash
# --lines, with real filters that die or are stopped in the middle of a line. How a long line is
# held on the disk is tried by held_lines.sh.
set -eu
. "$(dirname "$0")/helpers.sh"

printf 'ab\ncd\nef\n' | repipe --lines -n 1 sh -c 'head -c 5; exit 7' > out
expect_code 7
expect_output 'ab\n'
expect_line "attempt 1: read 5 bytes, wrote 5 (3 new): exited with 7"

printf 'ab\ncd\nef\n' | repipe --lines sh -c 'head -c 5; mkdir once 2>&- && exit 1; exit 0' > out
expect_code 0
expect_output 'ab\ncd'
expect_line "attempt 2: read 5 bytes, wrote 5 (2 new): succeeded"

# Half a line only has to be repeated if it was forwarded.
garbles='if mkdir "$0" 2>&-; then printf "a\nXX"; kill -9 $$; fi; cat'
printf 'a\nb\n' | repipe --lines sh -c "$garbles" held > out
expect_code 0
expect_output 'a\nb\n'
expect_line "attempt 1: read 0 bytes, wrote 4 (2 new): killed by SIGKILL"

printf 'a\nb\n' | repipe sh -c "$garbles" forwarded > out
expect_code 123
expect_output 'a\nXX'
expect_match "mismatch at output offset 2"

# An empty line is a line, and a carriage return doesn't end one.
printf 'a\n\nb\r' | repipe --lines -n 2 sh -c 'cat; exit 3' > out
expect_code 3
expect_output 'a\n\n'

printf 'a\nB\nc\n' \
  | repipe --lines sh -c 'if mkdir first 2>&-; then printf "a\nb\nc"; exit 1; fi; cat' > out
expect_code 123
expect_output 'a\nb\n'
expect_match "mismatch at output offset 2"

# A fixed filter may skip the record that the old one died on.
printf '1,ok\n2,bad\n3,ok\n' | repipe --lines --keep job -n 1 sh -c 'printf "1,ok\n2,"; exit 7' > out
expect_code 7
expect_output '1,ok\n'
expect_kept "input 16 bytes (whole), output 5 bytes: resumable"
repipe --resume job grep -v bad < /dev/null > out
expect_code 0
expect_output '3,ok\n'
expect_kept "input 16 bytes (whole), output 10 bytes: resumable"
rm -r job

# A signal drops an unfinished line.
repipe --lines sh -c 'printf "a\nb"; until [ -s out ]; do sleep 0.05; done; kill $PPID; sleep 5' \
  < /dev/null > out
expect_code 143
expect_output 'a\n'
expect_match 'attempt 1: .*: interrupted$'

{ head -c 3000000 /dev/urandom | tr '\n' x; echo; } > in

# A signal that comes while a long line is going out lets it finish.
mkfifo pipe
"$PROGRAM" --lines -d . sh -c 'cat in; sleep 30' < /dev/null > pipe 2> err &
{ head -c 1; kill -TERM $!; sleep 0.2; cat; } < pipe > out
wait_for_exit
expect_code 143
cmp in out

# A reader that's too slow for that doesn't keep the run from stopping, and the write is cut short.
"$PROGRAM" --lines --keep slow sh -c 'cat in; sleep 30' < /dev/null > pipe 2> err &
{
  head -c 1
  kill -TERM $!
  while [ "$(head -c 65536 | wc -c)" -gt 0 ]; do sleep 0.3; done
} < pipe > out
wait_for_exit
expect_code 143
expect_match 'attempt 1: .*: interrupted$'
expect_match 'kept slow: .*: not resumable$'

# Once a success's last line has gone out with no newline, it's too late for the run to fail.
for spool in "-d ." "--keep late"; do
  "$PROGRAM" --lines $spool head -c 2000000 in < /dev/null > pipe 2> err &
  { head -c 1; kill -TERM $!; sleep 0.2; cat; } < pipe > out
  wait_for_exit
  expect_code 0
  head -c 2000000 in | cmp - out
  [ ! -e late ]
done
