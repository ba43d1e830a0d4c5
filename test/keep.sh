#!/bin/bash
# Failed runs that are kept, and resumed.
set -eu
. "$(dirname "$0")/helpers.sh"

printf 'a\nb\nc\n' > abc

# The spool can only be in one place.
repipe --keep job -d . cat < abc > out
expect_code 125
expect_output ''
expect_match "only one"

# A failed run, a wrong fix, a half fix and a right one.
repipe --keep job -n 2 sh -c 'head -c 2; exit 7' < abc > out
expect_code 7
expect_output 'a\n'
expect_kept "input 6 bytes (whole), output 2 bytes: resumable"
[ "$(stat -c %a job)" = 700 ]

echo x | repipe --keep job cat > out
expect_code 125
expect_output ''
expect_line "can't make job: it already exists"

repipe --resume job tr a-z A-Z < /dev/null > out
expect_code 123
expect_output ''
expect_match "mismatch at output offset 0"

echo x | repipe --resume job -n 1 sh -c 'head -c 4; exit 9' > out
expect_code 9
expect_output 'b\n'
expect_kept "input 6 bytes (whole), output 4 bytes: resumable"

echo x | { repipe --resume job -l 12 cat > out; [ "$(cat)" = x ] || fail "a resume read its input"; }
expect_code 0
expect_output 'c\n'
expect_kept "input 6 bytes (whole), output 6 bytes: resumable"
rm -r job

# A filter that can't start, with an input that just fits. The folder may be copied or moved.
repipe --keep job -l 6 no-such-filter < abc > out
expect_code 127
expect_output ''
expect_kept "input 6 bytes (whole), output 0 bytes: resumable"
cp -r job copied
mv job moved
for folder in copied moved; do
  repipe --resume $folder cat | cmp - abc
  expect_code 0
done

# An input that doesn't fit.
repipe --keep job -l 5 sh -c 'cat; exit 7' < abc | cmp - abc
expect_code 7
expect_kept "input 0 bytes (partial), output 0 bytes: not resumable"
repipe --resume job cat < abc > out
expect_code 125
expect_output ''
rm -r job

# The producer of a long stream gets to finish, and the two outputs join up.
seq 1000000 > in
{ cat in; echo $? > produced; } | repipe --keep job sh -c 'head -n 399999; kill -9 $$' > out
expect_code 137
expect_line "saving the rest of the input"
[ "$(cat produced)" = 0 ]
repipe --resume job cat >> out
cmp out in
rm -r job

# Of several resumes at once, only one forwards anything.
repipe --keep job no-such-filter < in
for number in 1 2 3 4 5 6; do "$PROGRAM" --resume job cat > out$number 2> /dev/null & done
wait
cat out? | cmp - in
rm -r job

# The input is saved even if the consumer has gone.
cat in | repipe --keep job cat | head -c 1 > /dev/null
expect_code 141
cmp job/input in
expect_kept "input 6888896 bytes (whole), output $(stat -c %s job/output) bytes: not resumable"
rm -r job

# A write that fails partway leaves the start of the stream, and is counted as it is.
(ulimit -f 100; repipe --keep job no-such-filter < in)
expect_code 127
expect_kept "input 102400 bytes (partial), output 0 bytes: not resumable"
head -c 102400 in | cmp - job/input
rm -r job

# A success removes the folder, and leaves alone what the filter left running.
mkfifo go finished
repipe --keep job sh -c 'cat; { read line < go; echo > finished; } > /dev/null 2>&1 &' < abc > out
expect_code 0
[ ! -e job ]
timeout 10 sh -c 'echo > go; read line < finished' || fail "a success's leftover was killed"

# It doesn't remove another folder that has taken the name.
repipe --keep job sh -c 'mv job elsewhere; cp -r copied job' < abc
expect_code 0
expect_line "can't remove job: it has been moved, or isn't empty"
cmp job/input abc
