# Shared by the scripts here, which run in an empty folder with the built program in $PROGRAM.

fail() {
  echo "line ${BASH_LINENO[-2]}: $*"
  exit 1
}

zeros() { head -c "$1" /dev/zero; }

# Waits up to this many seconds for a condition, which is a command for sh.
within() { timeout "$1" sh -c "until $2; do sleep 0.05; done" || fail "after $1 s, not yet: $2"; }

# A run leaves its exit code in the file code, and its messages in err. A script that checks its
# output sends that to out.

save_code() {
  local code=0
  "$@" || code=$?
  echo "$code" > code
}

with_time_limit() { timeout -k 5 50 "$@" 2> err; }

repipe() { save_code with_time_limit "$PROGRAM" "$@"; }

# Waits for the latest command in the background, and saves its exit code.
wait_for_exit() { save_code wait $!; }

# Sends a signal to that command first, or to the process or group that's given.
signal_and_wait() {
  kill "-$1" -- "${2:-$!}"
  wait_for_exit
}

expect_code() {
  [ "$(cat code)" = "$1" ] || fail "expected exit code $1, but got $(cat code): $(cat err)"
}

# Takes the whole output, as a format for printf.
expect_output() {
  printf -- "$1" | cmp -s - out || fail "expected the output '$1', but got: $(od -c out | head)"
}

# Takes the whole of one message.
expect_line() {
  grep -qxF -- "repipe: $1" err || fail "expected '$1', but got: $(cat err)"
}

# Takes a regular expression for a part of one message.
expect_match() {
  grep -q -- "$1" err || fail "expected a match for '$1', but got: $(cat err)"
}

# Takes what the last message says of the folder job. A * stands for any text.
expect_kept() {
  [[ "$(tail -1 err)" = "repipe: kept job: "$1 ]] || fail "expected '$1', but got: $(cat err)"
}

started=()

# Runs a command in the background, in a new folder.
start() {
  (cd "$(mktemp -d -p .)"; "$@") &
  started+=("$! $*")
}

wait_for_all() {
  local job failures=0
  for job in "${started[@]}"; do
    wait "${job%% *}" || { echo "failed: ${job#* }"; failures=1; }
  done
  return $failures
}
