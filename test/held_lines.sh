#!/bin/bash
# Lines that --lines holds on the disk, and the limit that they share with the spool.
set -eu
. "$(dirname "$0")/helpers.sh"

# A filter runs this to save how many bytes of the stream its parent has on the disk.
cat > measure <<'END'
for file in /proc/$PPID/fd/*; do
  case $(readlink "$file") in
    */job/input | */job/output | *"(deleted)") stat -L -c '%i %s' "$file" ;;
  esac
done | sort -u | awk '{ total += $2 } END { print total + 0 }' >> used
END

expect_within() {
  [ "$(sort -n used | tail -1)" -le "$1" ] || fail "repipe had $(xargs < used) bytes on the disk"
  rm used
}

zeros() { head -c "$1" /dev/zero; }

zeros 200M | repipe --lines -d . -l 1M sh -c 'cat; . ./measure' | cmp - <(zeros 200M)
expect_code 0
expect_within $((1 << 20))

# A line that doesn't fit goes out unfinished.
repipe --lines -l 1M -n 1 sh -c 'head -c 4M /dev/zero | tr "\0" x; exit 7' < /dev/null > out
expect_code 7
[ "$(head -c 3 out)" = xxx ]
[ "$(grep -c "can't hold back a long line (.*): forwarding it unfinished" err)" = 1 ]

# One that fits is dropped, and leaves its room to the next attempt.
repipe --lines -l 4M sh -c 'echo a; head -c 3M /dev/zero; exit 7' < /dev/null > out
expect_code 7
echo a | cmp - out
expect_line "attempt 3: read 0 bytes, wrote 3145730 (0 new): exited with 7"
