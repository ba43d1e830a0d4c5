# repipe

Makes a filter retryable in the middle of a pipeline, on Linux.

    producer | repipe [OPTION...] PROGRAM [ARG...] | consumer

repipe saves its input to a spool while it feeds the filter. If the filter crashes, a fresh one gets
the same input from the start. Its output is compared with what has already gone downstream, and
only the continuation is forwarded. So the filter has to give the same output for the same input.

Build it with `stet build -o tmp/repipe`. This filter is killed on its first attempt, after 6 bytes:

    $ seq 5 | tmp/repipe sh -c 'rmdir tmp/once 2>&- && exec cat; mkdir tmp/once; head -c 6; kill -9 $$'
    1
    2
    3
    repipe: attempt 1: read 6 bytes, wrote 6 (6 new): killed by SIGKILL
    4
    5
    repipe: attempt 2: read 10 bytes, wrote 10 (4 new): succeeded

Each attempt gets such a line on standard error. It says how many bytes the filter read, how many it
wrote, and how many of those were new. If the filter is itself a pipeline, run it with
`bash -o pipefail -c`, or the shell may hide a crash.

| Option | Meaning |
|-|-|
| `-n`, `--attempts N` | How many times to run the filter, at most. The default is 3. |
| `-l`, `--spool-limit SIZE` | The most input and output to keep, together, as in `500M`. The default is `1G`, which is 2^30 bytes. Past it the stream goes on, but retries are refused. |
| `-d`, `--spool-dir DIR` | Where to keep the spool. The default is `$TMPDIR`, or /tmp. Its files have no names, so they vanish when repipe ends. |

| Exit code | Meaning |
|-|-|
| 0 | An attempt succeeded, and exactly its output was forwarded. |
| 123 | An attempt's output differed from what was forwarded, or it succeeded with less. The message has the offset, counted from 0. |
| 125 | repipe itself failed: a wrong option, or an input, output or spool that it couldn't use. |
| 126, 127 | The filter couldn't be run, or wasn't found. |
| 141 | The consumer went away. |
| the filter's | It crashed with no attempts left, or its retry was refused. A signal gives 128 plus its number. |

## What's proved
The first three assume that the spool's files read back what was written to them.

- Of each piece of output, exactly the part beyond what was already forwarded is written, and only
  if the part before it repeats what was forwarded.
- A mismatch names the first byte that differs, and none of that piece is forwarded.
- Each attempt is fed the input in order with no gap, from its first byte. Feeding only closes the
  filter's input once the real input has ended, and all of it has been fed.
- No attempt starts once a byte of input or output has gone unsaved. No more is ever saved than the
  limit allows.
- There are at most N attempts, and only a crash is followed by another.
- An attempt only counts as a success if its output was read to its end, and covers all that was
  forwarded.

## What's only tested
- That those parts add up to the right output, exit code and report. Whole runs are compared with a
  simple model, and run under simulated faults.
- That a crash is retried whenever it may be, and that streaming goes on past the limit.
- All that depends on the system: slow readers, filters that close their input, the count of bytes
  read, leftover processes, signals and a spool that can't be written. The scripts in test/ try those
  with real processes, and with a spool of 1 GiB.

Memory was measured by hand. It stayed under 14 MB while 5 GiB were streamed and replayed.
