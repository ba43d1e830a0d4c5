#!/bin/bash
# Filters whose arguments name a descriptor, as <(command) and >(command) do.
set -eu
. "$(dirname "$0")/helpers.sh"

# A second attempt would find the list empty, and let b through.
remove='if mkdir once 2>&-; then grep -vf "$1" | head -n 1; exit 1; fi; grep -vf "$1"'
printf 'a\nb\nc\n' | repipe sh -c "$remove" sh /dev/fd/7 7< <(echo b) > out
expect_output 'a\n'
expect_code 1
expect_line "retries are off: /dev/fd/7 can't be replayed"
expect_line "retry refused: /dev/fd/7 can't be replayed"

# The first attempt can use them as usual.
printf 'a\nb\nc\n' | repipe grep -vf <(echo b) > out
expect_code 0
expect_output 'a\nc\n'

# A side output isn't written twice.
{ echo a | repipe sh -c 'cat > "$1"; exit 9' sh >(cat >&3); } 3>&1 | cat > out
expect_code 9
expect_output 'a\n'

# The rule goes by the text alone, so the descriptor needn't be open.
crash_once='if mkdir "$0" 2>&-; then head -c 2; exit 7; fi; cat'
printf 'a\nb\n' | repipe sh -c "$crash_once" named /dev/fd/63 > out
expect_code 7
expect_output 'a\n'

others=(/dev/stdin /dev/fd/0 --log=/dev/fd/2 old/dev/fd/63 /dev/fd/63.txt /dev/fd/)
printf 'a\nb\n' | repipe sh -c "$crash_once" unnamed "${others[@]}" > out
expect_code 0
expect_output 'a\nb\n'
