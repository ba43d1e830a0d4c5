#!/bin/bash
# A filter that enlarges its pipe to 1 MiB and crashes, behind a stalled reader, loses no output.
set -eu
. "$(dirname "$0")/helpers.sh"

if ! command -v python3 > /dev/null; then
  echo "python3 is needed to enlarge a pipe" > "$SKIP_FILE"
  exit 0
fi

repipe -n 1 python3 -c '
import fcntl, os
F_SETPIPE_SZ = 1031
fcntl.fcntl(1, F_SETPIPE_SZ, 1 << 20)
os.write(1, bytes(1100000))
os._exit(3)' < /dev/null | { sleep 1; cat; } | cmp - <(zeros 1100000)
expect_code 3
