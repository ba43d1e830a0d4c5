#!/bin/bash
# The default limit of 1 GiB: streams that fill it exactly, and one that's a byte longer.
set -eu
. "$(dirname "$0")/helpers.sh"

if [ "$(df -BG --output=avail . | tail -1 | tr -dc 0-9)" -lt 3 ]; then
  echo "there isn't room on this disk for a 1 GiB spool" > "$SKIP_FILE"
  exit 0
fi

half=$((1 << 29))
stream() { yes 'a line whose length is no power of two' | head -c "$1"; }
crash_once='cat; if mkdir "$0" 2>&-; then exit 9; fi'

stream $half | repipe -d . sh -c "$crash_once" fits | cmp - <(stream $half)
expect_code 0
expect_line "attempt 2: read $half bytes, wrote $half (0 new): succeeded"

stream $((half + 1)) | repipe -d . sh -c "$crash_once" passes | cmp - <(stream $((half + 1)))
expect_code 9
expect_line "retry refused: the spool doesn't hold the whole stream"

stream $half | repipe --keep job sh -c 'head -c 200000000; exit 9' | cmp - <(stream 200000000)
expect_code 9
repipe --resume job cat | cmp - <(stream $half | tail -c +200000001)
expect_code 0
expect_kept "input $half bytes (whole), output $half bytes: resumable"
rm -r job
