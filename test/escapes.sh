#!/bin/bash
# Processes that leave the filter's group.
set -eu
. "$(dirname "$0")/helpers.sh"

mkfifo ready input
exec 8<> input

# The loader holds a lock for as long as it lives.
load='timeout 10 flock held sh -c "echo > ready; cat > part; mv part committed"; true'
"$PROGRAM" bash -c "$load" < input 2> err &
echo a > input
read -r < ready
signal_and_wait TERM
flock held true
[ ! -e committed ] || fail "a loader under timeout committed a part of the stream"

# However a process got away, and however its attempt fails, it's dead before its input ends, before
# the next attempt starts and before repipe exits.
cat > loader <<'END'
#!/bin/sh
trap '' TERM HUP
exec 9> held
flock 9
echo > ready
while read line; do :; done
: > committed
END

cat > filter <<'END'
#!/bin/bash
if mkdir first 2> /dev/null; then echo A; exit 1; fi
if ! mkdir second 2> /dev/null; then exec flock -n held echo A; fi
exec 3<&0
eval "$1" <&3 > /dev/null &
read -r < ready
eval "$2"
exec sleep 20
END
chmod +x loader filter

escapes=(
  './loader'
  'timeout 20 ./loader'
  'setsid ./loader'
  'setsid --fork env -i ./loader'
  'set -m; ./loader <&3 & wait'
  'timeout 20 setsid --wait timeout 20 setsid --fork ./loader'
  '"$PROGRAM" -n 1 ./loader'
  'setsid "$PROGRAM" -n 1 sh -c "timeout 20 ./loader; true"'
)

# Each is what the filter does, after the run's exit code.
failures=('0 exit 1' '0 kill -KILL $$' '123 echo B' '123 exit 0' '143 kill -TERM $PPID')

for escape in "${escapes[@]}"; do
  for failure in "${failures[@]}"; do
    rm -rf first second
    repipe ./filter "$escape" "${failure#* }" < input > out 2> /dev/null
    flock -n held true || fail "$escape, $failure: the loader is still running"
    [ ! -e committed ] || fail "$escape, $failure: the loader saw its input end"
    expect_code "${failure%% *}"
  done
done

# A writer that's left over doesn't delay the retry, though the reader is too slow to catch up.
slowly() { while [ "$(head -c 65536 | wc -c)" != 0 ]; do sleep 0.02; done; }
repipe -n 2 sh -c 'setsid yes & sleep 0.2; exit 9' < input | slowly
expect_code 9

# Nor does one that can't be killed. A process from outside the attempt plays that part.
(exec yes > "/proc/$(cat ready)/fd/1") &
repipe -n 1 sh -c 'echo $$ | cat > ready; sleep 0.5; exit 9' < input | slowly
expect_code 9
