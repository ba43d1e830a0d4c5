#!/bin/bash
# Real crashes, and the pipes and processes that they leave behind.
set -eu
. "$(dirname "$0")/helpers.sh"

head -c 3000000 /dev/urandom > in

# Each attempt copies as many bytes as the next line of the file plan says, and then crashes. With
# no line left, it copies everything. What it read is kept in seen.N.
cat > flaky <<'END'
#!/bin/sh
number=$(($(ls | grep -c '^seen') + 1))
count=$(sed -n "${number}p" plan)
[ -n "$count" ] || exec tee "seen.$number"
head -c "$count" | tee "seen.$number"
kill -KILL $$
END
chmod +x flaky
plan() { rm -f seen.*; printf '%s\n' "$@" > plan; }

plan 1000001 5 2500000
cat in | repipe -n 4 ./flaky | cmp - in
expect_code 0
expect_line "attempt 1: read 1000001 bytes, wrote 1000001 (1000001 new): killed by SIGKILL"
expect_line "attempt 2: read 5 bytes, wrote 5 (0 new): killed by SIGKILL"
expect_line "attempt 3: read 2500000 bytes, wrote 2500000 (1499999 new): killed by SIGKILL"
expect_line "attempt 4: read 3000000 bytes, wrote 3000000 (500000 new): succeeded"
for seen in seen.*; do cmp -n "$(wc -c < "$seen")" "$seen" in; done

# The counts are exact on each side of a full pipe, and of a piece. The fakes can't show that.
sizes="0 1 65535 65536 65537 131071 131072 131073 2999999 3000000"
plan $sizes
repipe -n 11 ./flaky < in | cmp - in
expect_code 0
number=0 sent=0
for size in $sizes; do
  number=$((number + 1))
  counts="read $size bytes, wrote $size ($((size - sent)) new)"
  expect_line "attempt $number: $counts: killed by SIGKILL"
  head -c "$size" in | cmp - "seen.$number"
  sent=$size
done

# The last crash's output is forwarded in full, and its signal is in the exit code.
plan 10 200000
repipe -n 2 ./flaky < in > out
expect_code 137
head -c 200000 in | cmp - out

printf 'a\nb\nc\n' > abc
repipe -n 2 sh -c 'cat; kill -9 $$' < abc | cmp - abc
expect_code 137
expect_line "giving up after 2 attempts"

# The filter crashes while the reader is stalled, with output still in its pipe.
plan 100000 2000000
cat in | repipe ./flaky | { sleep 1; dd bs=1000 status=none; } | cmp - in
expect_code 0

# A stalled reader doesn't stop the input: this one only starts once all of that has been taken.
mkfifo go
{ cat in; echo > go; } \
  | repipe sh -c 'cat in & cat > /dev/null; wait' \
  | { read -r < go; cat; } | cmp - in
expect_code 0

# A retry doesn't wait for a silent writer, which here goes on only once the second attempt runs.
{ echo one; read -r < go; echo two; } \
  | repipe sh -c 'if mkdir silent; then head -c 4; exit 1; fi 2>&-; echo > go; cat' > out
expect_output 'one\ntwo\n'

# A filter that closes its input and crashes later loses none of it.
cat in | repipe sh -c 'if mkdir early 2>&-; then head -c 9; exec <&-; sleep 0.3; exit 1; fi; cat' \
  | cmp - in

repipe sh -c 'if mkdir once 2>&-; then head -c 2; exec <&-; sleep 0.3; exit 7; fi; cat' < abc \
  | cmp - abc
expect_code 0
expect_line "attempt 2: read 6 bytes, wrote 6 (4 new): succeeded"

# A success has to cover the longest earlier output, and not just the latest.
repipe sh -c '
  if mkdir one 2>&-; then head -c 4; exit 7; fi
  if mkdir two 2>&-; then head -c 1; exit 7; fi
  head -c 3' < abc > out
expect_code 123
expect_output 'a\nb\n'
expect_match 'attempt 3: read 3 bytes, wrote 3 (0 new): mismatch at output offset 3:'

# A mismatch far into the stream has its exact offset, and nothing follows what was forwarded.
repipe sh -c 'if mkdir first 2>&-; then head -c 2000000; exit 1; fi; head -c 1234567; echo X; cat' \
  < <(yes abc) > out
expect_code 123
expect_match 'attempt 2: .*mismatch at output offset 1234567:'
yes abc | head -c 2000000 | cmp - out

# What a crashed filter left running is killed, even if it escaped with the pipes.
cat > messy <<'END'
#!/bin/sh
mkdir messed 2>&- || exec cat
exec 3<&0
flock held sh -c 'echo > go; exec sleep 60' &
read line < go
setsid sh -c 'echo $$ > go; exec sleep 60' <&3 &
cat go > escaped
exit 1
END
chmod +x messy
cat in | repipe ./messy > out
[ ! -e "/proc/$(cat escaped)" ] || fail "the process that escaped is still there"
expect_code 0
cmp out in
flock -w 10 held true || fail "the crashed filter's child is still running"
