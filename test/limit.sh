#!/bin/bash
# Streams that outgrow the spool.
set -eu
. "$(dirname "$0")/helpers.sh"

head -c 3000000 /dev/urandom > in
refused="retry refused: the spool doesn't hold the whole stream"

# Input and output may fill the limit exactly, but one byte more costs the retry.
crash_once='cat; if mkdir "$0" 2>&-; then exit 7; fi'
printf 'a\nb\nc\n' > abc
repipe -l 12 sh -c "$crash_once" fits < abc | cmp - abc
expect_code 0
expect_line "attempt 2: read 6 bytes, wrote 6 (0 new): succeeded"

repipe -l 11 sh -c "$crash_once" passes < abc | cmp - abc
expect_code 7
expect_line "$refused"

cat in | repipe -l 1M cat | cmp - in
expect_code 0
expect_line "the spool limit of 1048576 bytes was passed: streaming on without retries"

cat in | repipe -l 1M sh -c 'head -c 2000000; exit 9' > out
expect_code 9
expect_line "$refused"
head -c 2000000 in | cmp - out

# The output passes the limit while most of the input has yet to be replayed.
cat in | repipe -l 4M sh -c 'mkdir first 2>&- && { cat > /dev/null; exit 1; }; cat in -' > out
expect_code 0
cat in in | cmp - out

# A spool that can't be written is like one that passed its limit.
(ulimit -f 100; cat in | repipe sh -c 'cat; exit 9') | cmp - in
expect_code 9
expect_line "$refused"
expect_match "can't write the spool"
