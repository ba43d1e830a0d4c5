#!/bin/bash
# Processes that leave the filter's group.
set -eu
. "$(dirname "$0")/helpers.sh"

mkfifo ready input
exec 8<> input

# The loader holds a lock for as long as it lives.
load='timeout 10 flock held sh -c "echo > ready; cat > part; mv part committed"; true'
"$PROGRAM" bash -c "$load" < input 2> err &
echo a > input
read -r < ready
kill $!
wait $! || true
flock held true
[ ! -e committed ] || fail "a loader under timeout committed a part of the stream"
