#!/bin/bash
# Lines that --lines holds on the disk, and the limit that they share with the spool.
set -eu
. "$(dirname "$0")/helpers.sh"

# A filter runs this to save how many bytes of the stream its parent has on the disk.
cat > measure <<'END'
for file in /proc/$PPID/fd/*; do
  case $(readlink "$file") in
    */job/input | */job/output | *"(deleted)") stat -L -c '%i %s' "$file" ;;
  esac
done | sort -u | awk '{ total += $2 } END { print total + 0 }' >> used
END

expect_within() {
  [ "$(sort -n used | tail -1)" -le "$1" ] || fail "repipe had $(xargs < used) bytes on the disk"
  rm used
}

# Runs the program with no usable $TMPDIR, so a line that was put there, and not in the spool's
# folder, would fail to be held.
repipe_without_tmpdir() { TMPDIR=$PWD/missing repipe "$@"; }

expect_one_warning() {
  [ "$(grep -c "can't hold back a long line (.*): forwarding it unfinished" err)" = 1 ] \
    || fail "expected one warning of an unfinished line, but got: $(cat err)"
}

# Lines that are too long for memory wait in the spool's folder, and leave nothing there.
for size in 3000000 1048575 1048576 1048577 5 2500000; do
  head -c $size /dev/urandom | tr '\n' x
  echo
done > whole
{ cat whole; zeros 4000000; } > in

repipe_without_tmpdir --lines --keep job sh -c 'head -c 2900000; exit 7' < in > out
expect_code 7
expect_output ''
repipe_without_tmpdir --lines --resume job sh -c 'cat; exit 7' > out
cmp out whole
cmp job/output whole
[ "$(ls -A job | xargs)" = "input output state" ]
repipe_without_tmpdir --lines --resume job cat >> out
expect_code 0
cmp out in
rm -r job

# A disk that won't hold a long line doesn't end the stream.
(ulimit -f 100; repipe --lines -d . cat < in) | cmp - in
expect_code 0
expect_one_warning

# Nor does a line that's far past the limit.
zeros 200M | repipe --lines -d . -l 1M sh -c 'cat; . ./measure' | cmp - <(zeros 200M)
expect_code 0
expect_within $((1 << 20))

# A line that doesn't fit goes out unfinished.
repipe --lines -l 1M -n 1 sh -c 'head -c 4M /dev/zero | tr "\0" x; exit 7' < /dev/null > out
expect_code 7
[ "$(head -c 3 out)" = xxx ]
expect_one_warning

# One that fits is dropped, and leaves its room to the next attempt.
repipe --lines -l 4M sh -c 'echo a; head -c 3M /dev/zero; exit 7' < /dev/null > out
expect_code 7
expect_output 'a\n'
expect_line "attempt 3: read 0 bytes, wrote 3145730 (0 new): exited with 7"

# A dropped line doesn't use up the limit, so it doesn't cost the retry. It has to fit the limit,
# unless it's short enough for memory.
for sizes in "10 1048576" "2900000 2900000"; do
  read -r limit line <<< "$sizes"
  rm -rf once
  repipe_without_tmpdir --lines -d . -l $limit \
    sh -c "mkdir once 2>&- && head -c $line in && exit 1; echo a" < /dev/null > out
  expect_code 0
  expect_output 'a\n'
done

# Whatever else is on the disk, and however the lines fall, the total stays within the limit.
for spool in "-d ." "--keep job"; do
  for limit in 0 1500000 3000000 5000000 9000000; do
    zeros 1M | repipe --lines $spool -l $limit -n 2 sh -c '
      cat > /dev/null
      for line in 1 2; do
        for part in 1 2 3 4; do head -c 700000 /dev/zero; . ./measure; done
        echo
      done
      exit 7' | cmp - <(zeros 2800000; echo; zeros 2800000; echo)
    expect_code 7
    expect_within $limit
    rm -rf job
  done
done

# Each of these ends in a line that's only held back if freed room can be used again.
expect_dropped() {
  expect_code 7
  ! grep unfinished err || fail "a line wasn't held back"
  [ "$(wc -c < out)" = "$1" ] || fail "$(wc -c < out) bytes came out"
}

crash='head -c 3900000 /dev/zero; exit 7'

# The room of lines that have gone.
repipe --lines -l 4M sh -c "for n in 1 2 3; do head -c 3M /dev/zero; echo; done; $crash" \
  < /dev/null > out
expect_dropped $((3 * (3 << 20) + 3))

# That of the output, once the input has passed the limit.
{ until [ -e written ]; do sleep 0.05; done; zeros 3M; } \
  | repipe --lines -l 4M sh -c "yes | head -c 3M; : > written; cat > /dev/null; $crash" > out
expect_dropped $((3 << 20))

# That of the input, once the output has: whether the input has ended, is unread or is silent.
passes="head -c 3M > /dev/null; yes | head -c 2M; $crash"
for size in 3M 1G; do
  zeros $size | repipe --lines -l 4M sh -c "$passes" > out
  expect_dropped $((2 << 20))
done

zeros 3M | repipe --lines -l 4M sh -c "cat > /dev/null; yes | head -c 2M; $crash" > out
expect_dropped $((2 << 20))
expect_line "retry refused: the spool doesn't hold the whole stream"

mkfifo silent
exec 8<> silent
zeros 3M > silent &
repipe --lines -l 4M sh -c "$passes" < silent > out
expect_dropped $((2 << 20))

# A dropped line's room, for the rest of the input.
{ within 30 'grep -q "saving the rest" err'; zeros 3M; } \
  | repipe --lines --keep job -l 4M -n 1 sh -c "$crash" > out
expect_dropped 0
expect_kept "input $((3 << 20)) bytes (whole), output 0 bytes: resumable"
