# Shared by the scripts here, which run in an empty folder with the built program in $PROGRAM.

fail() {
  echo "line ${BASH_LINENO[-2]}: $*"
  exit 1
}

# Runs the program with a time limit, and saves its messages in err and its exit code in code.
repipe() {
  local code=0
  timeout -k 5 50 "$PROGRAM" "$@" 2> err || code=$?
  echo "$code" > code
}

expect_code() {
  [ "$(cat code)" = "$1" ] || fail "expected exit code $1, but got $(cat code): $(cat err)"
}

expect_line() {
  grep -qxF -- "repipe: $1" err || fail "expected '$1', but got: $(cat err)"
}

started=()

# Runs a command in the background, in a new folder.
start() {
  (cd "$(mktemp -d -p .)"; "$@") &
  started+=("$! $*")
}

wait_for_all() {
  local job failures=0
  for job in "${started[@]}"; do
    wait "${job%% *}" || { echo "failed: ${job#* }"; failures=1; }
  done
  return $failures
}
