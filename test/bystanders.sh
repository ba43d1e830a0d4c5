#!/bin/bash
# Processes that repipe has to leave alone.
set -eu
. "$(dirname "$0")/helpers.sh"

mkfifo go ready finished

# What a successful attempt leaves runs on, even after an earlier crash.
leave='setsid sh -c "read line < go; echo > finished" > /dev/null 2>&1 &'
late='setsid sh -c "sleep 0.5; echo late" &'
printf 'a\nb\n' \
  | repipe sh -c "if mkdir once 2>&-; then head -c 2; exit 7; fi; cat; $leave $late" > out
expect_code 0
expect_output 'a\nb\nlate\n'
timeout 10 sh -c 'echo > go; read line < finished' || fail "a success's leftover was killed"

# A shell that becomes repipe leaves it the producer and the consumer as children. The producer's
# work is done by an orphan, which starts during the first attempt, in a session of its own.
cat > producer <<'END'
#!/bin/sh
trap ': > signaled' TERM CONT
echo a
echo > ready
read line < go
echo b
END

cat > pipeline <<'END'
#!/bin/bash
echo $$ > pid
exec env --default-signal "$PROGRAM" sh -c "$1" sh $'-\xff *' \
  < <(read -r < go; setsid --fork ./producer) \
  > >(trap ': > signaled' TERM CONT; cat > out; echo > finished)
END
chmod +x producer pipeline

run_pipeline() {
  rm -rf once
  save_code with_time_limit \
    ./pipeline "if mkdir once 2>&-; then echo > go; read line < ready; $1; fi; $2"
  timeout 10 cat finished > /dev/null || fail "the consumer was killed"
  [ ! -e signaled ] || fail "the producer or the consumer was signaled"
}

escape='setsid flock held sh -c "echo > ready; sleep 20" & read line < ready'
run_pipeline "head -c 2; $escape; exit 1" 'echo > go; flock -n held cat; printf %s "$1"'
expect_code 0
expect_output 'a\nb\n-\xff *'

run_pipeline 'exit 1' 'exit 9'
expect_code 9
timeout 10 sh -c 'echo > go' || fail "the producer was killed"

ulimit -c 0
for signal in INT TERM HUP QUIT XCPU; do
  run_pipeline "kill -$signal \$(cat pid); sleep 20" 'exit 9' 2> /dev/null
  expect_code $((128 + $(kill -l $signal)))
  expect_line "attempt 1: read 0 bytes, wrote 0 (0 new): interrupted"
  timeout 10 sh -c 'echo > go' || fail "SIG$signal: the producer was killed"
done
