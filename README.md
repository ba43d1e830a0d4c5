# repipe

repipe lets a filter in the middle of a pipeline crash and be run again, on Linux. It's for a stream
that you can't ask for twice.

    producer | repipe [OPTION...] PROGRAM [ARG...] | consumer

The *filter* is PROGRAM with its ARGs, and each run of it is an *attempt*. repipe saves the input
and the output in files, called the *spool*. If the filter crashes, a fresh one gets the same input
from the start. Its output is compared with what has already gone to the consumer, and only the
continuation is forwarded. So the filter has to give the same output for the same input.

## Running it
Build it with `stet build -o tmp/repipe`. The filter below copies 6 bytes and kills itself, and its
second attempt copies everything. It uses the folder tmp/once to tell the two apart.

    $ seq 5 | tmp/repipe sh -c 'rmdir tmp/once 2>&- && exec cat; mkdir tmp/once; head -c 6; kill -9 $$'
    1
    2
    3
    repipe: attempt 1: read 6 bytes, wrote 6 (6 new): killed by SIGKILL
    4
    5
    repipe: attempt 2: read 10 bytes, wrote 10 (4 new): succeeded

Each attempt gets such a line on standard error. It says how many bytes the filter read, how many it
wrote, and how many of those were new. If the filter is itself a pipeline, run it with
`bash -o pipefail -c`, or the shell may hide a crash.

| Option | Meaning |
|-|-|
| `-n`, `--attempts N` | How many times to run the filter, at most. The default is 3. |
| `-l`, `--spool-limit SIZE` | The most of the stream to have on disk, as in `500M`: input, output and any line that `--lines` is holding back, together. The default is `1G`, which is 2^30 bytes. Past it the stream goes on, but retries are refused. |
| `-d`, `--spool-dir DIR` | Where to keep the spool. The default is `$TMPDIR`, or /tmp. Its files have no names, so they vanish when repipe ends. |
| `--keep DIR` | Makes DIR for the spool, and leaves the stream there if the run fails. See below. |
| `--resume DIR` | Goes on with the stream that was kept in DIR. Give only one of `-d`, `--keep` and `--resume`. |
| `--lines` | Forwards only whole lines, until an attempt succeeds. See below. |

| Exit code | Meaning |
|-|-|
| 0 | An attempt succeeded, and exactly its output was forwarded, counting what a resume's earlier runs forwarded. |
| 123 | An attempt's output differed from what was forwarded, or it succeeded with less. The message has the offset, counted from 0. |
| 125 | repipe itself failed: a wrong option, or an input, output, spool or /proc that it couldn't use. A refused resume gives this too. |
| 126, 127 | The filter couldn't be run, or wasn't found. |
| 141 | The consumer went away. |
| the filter's | It crashed with no attempts left, or its retry was refused. A signal gives 128 plus its number. |

## Stopping a run
The *stopping signals* are SIGINT (Ctrl-C), SIGTERM, SIGHUP, SIGQUIT and SIGXCPU. Each stops the
filter and then ends repipe, with no retry, unless it was ignored when repipe started. A second
Ctrl-C ends repipe at once, even if the filter hasn't been stopped yet.

## Whole lines
A filter that dies usually stops in the middle of a line. With `--lines`, that half doesn't go on:

    $ printf 'ab\ncd\n' | tmp/repipe --lines -n 1 sh -c 'head -c 4; exit 7'
    ab
    repipe: attempt 1: read 4 bytes, wrote 4 (3 new): exited with 7
    repipe: giving up after 1 attempt

Each line is forwarded as soon as its newline (byte 10) comes. If the attempt succeeds, its
unfinished last line is forwarded as it is. Otherwise that line is dropped: it counts in `wrote` but
not in `new`, it isn't left in `DIR/output`, and the next attempt needn't repeat it. A resume may
add the option or leave it out, but half a line that an earlier run did forward has to be repeated.

Up to 1 MiB of a line waits in memory, and isn't counted. A longer one waits in a file with no name
in the spool's folder, or in DIR, and shares the limit with the spool. It counts twice while it's
being forwarded, and its room is free again once it has gone or been dropped.

**A line of over 1 MiB that can't be held is forwarded unfinished, with a warning,** so that the
stream goes on. That happens if it doesn't fit the limit, the disk refuses it, or the folder has
been moved or removed. A failed run can then end in half a line. That can also happen if a write to
standard output fails or is cut short, or if the disk won't give a line back, which ends the run
with 125.

## Keeping a failed run
If the filter always dies at the same place, keep the stream, and go on once it's fixed. Here the
broken filter gets no further than 2, and `cat` stands for the fixed one:

    $ seq 5 | tmp/repipe --keep tmp/job -n 1 sh -c 'grep "[12]"; exit 7'
    1
    2
    repipe: attempt 1: read 10 bytes, wrote 4 (4 new): exited with 7
    repipe: giving up after 1 attempt
    repipe: kept tmp/job: input 10 bytes (whole), output 4 bytes: resumable
    $ tmp/repipe --resume tmp/job cat
    3
    4
    5
    repipe: attempt 1: read 10 bytes, wrote 10 (6 new): succeeded
    repipe: kept tmp/job: input 10 bytes (whole), output 10 bytes: resumable
    $ rm -r tmp/job

`--keep` makes DIR, which mustn't exist, for its owner alone. `DIR/input` has the bytes received,
`DIR/output` the bytes forwarded, and `DIR/state` is repipe's own. A run that exits with 0 removes
DIR and all that's in it. One that fails saves the rest of its input once the filter is dead, so it
waits for the producer to finish. The limit, a full disk, a failed input, a cut `DIR/input` or a
stopping signal ends that. repipe then syncs DIR, and its last line says what was kept.

The input is *whole* if every byte was saved, up to its end, and otherwise *partial*. DIR is
*resumable* if its input is whole, `DIR/output` is exactly what was forwarded, and no write to
standard output failed or was cut short. The default limit applies, so give a long stream a `-l`
that has room for both its input and its output.

`--resume` is like that run's next attempt, with the PROGRAM and options that you give now. The
filter gets `DIR/input`, and standard input isn't read. Only what follows `DIR/output` is forwarded,
and it's added there. DIR always stays, so a failed resume can be resumed in turn, and you remove it
when you're done. It may be moved or copied between runs.

A resume is refused, with 125 and nothing changed, if DIR isn't resumable, repipe didn't keep it,
another run is using it, its files already pass the limit, or either one's size has changed. **Other
edits to the files aren't noticed.** It's also refused if the last run there was cut off before it
could sync, as by SIGKILL, a second Ctrl-C, a panic or a power cut, even if it had forwarded
nothing.

- After a stopping signal, a write that's waiting for its reader gets 5 seconds. If it finishes, it
  counts as forwarded. Otherwise it's cut short, and DIR isn't resumable.
- If either file is cut short during a run, repipe warns, the stream goes on and the attempt may
  still succeed. But a crash isn't retried, DIR isn't resumable, and a cut input is partial. A cut
  that comes once a replay is starting may end the run with 125.
- A pipe ends in the same way whether its writer finished or died. So if the producer dies by
  itself, or before repipe is signaled, what it had sent counts as whole.
- Forwarded means written to standard output. repipe can't tell if the consumer then lost it, and a
  copy of DIR doesn't know what a resume of the original has forwarded.
- As with `--spool-dir`, a symbolic link in /tmp or `$TMPDIR` can't lead out of there to DIR. Give
  the real path.

## The filter's processes
When an attempt crashes or is stopped, every process that it started is killed, whatever its group
or session, and even if its parent has gone. That includes a nested repipe's filter, and a daemon
such as an ssh master, so start one outside repipe if you want to keep it. After a crash they're
killed at once. A stop begins with SIGTERM, and allows 2 seconds at most.

What a successful attempt leaves running is left alone, and a process that no attempt started is
never signaled. If repipe starts with children of its own, as it may in `repipe load < <(producer)`,
it runs the filter from a second copy of itself to keep them apart.

## Limits
- Any exit code but 0 is a crash, and so is death by a signal. So a filter that exits with 1 as an
  answer, as grep does, is run again.
- A process that repipe isn't permitted to kill, as under sudo, doesn't hang the run. But it may see
  its input end early, and run beside the next attempt. In case it keeps writing, only about 1 MiB
  is read after a crash, which is the most that a pipe holds unless root enlarges it.
- SIGUSR1, SIGALRM and the like aren't caught. After them, as after SIGKILL, nothing is promised of
  the filter's children.
- A success doesn't wait for a leftover reader, which may see its input end early. A filter must
  wait for its own work, as by `wait` or `setsid -w`.
- The producer is held until the attempt ends, even if the filter has closed its input, since a
  retry may need the rest. So the consumer has to read without waiting for the producer to finish.
- If nobody is reading standard error, repipe's messages wait, in order, and it doesn't exit until
  they've been taken. After a stopping signal, those that nobody takes within 5 seconds may be lost.
  Waiting messages never keep repipe from stopping the filter or saving a kept run, unless the
  system won't give it a second descriptor for standard error. Then each one blocks until it's
  taken.

## Other inputs
Only standard input is replayed, so give the filter any other input as a file. A second attempt
would find `<(command)` empty, so retries are off if any ARG *names a descriptor*: all of it, or all
that follows its first `=`, is `/dev/fd/N` or `/proc/self/fd/N`, where N is decimal digits with a
value of 3 or more. That covers `>(command)` too. repipe warns of it and runs the filter once, and a
crash ends the run with the filter's code. `/dev/stdin` and descriptors 0 to 2 are retried as usual.

The rule goes by the text alone, so it misses other pipes, such as a named one, or a `<&3` inside a
script. A retry may find those already read, and exit with 0 and the wrong output.

## What's proved
The compiler proves these of the calls that repipe makes in one run. NOTES.md numbers the rules.

- **Input (rule 1).** Each attempt is fed the same input, in order, from its first byte. A retry
  only follows if any kept files still had their streams' sizes when the last attempt ended.
- **Output (rules 2 and 3).** No byte is forwarded twice or skipped. A mismatch has its exact
  offset, and ends the run with 123. A run only exits with 0 if its last attempt did, and it has
  printed exactly that attempt's output, less what a resume's earlier runs forwarded.
- **Retries (rules 4 and 7).** There are at most N attempts, and at most one if an ARG is found to
  name a descriptor. Only a reported crash is retried. Within those counts it always is, unless a
  byte has gone unsaved, a kept file's size is in doubt, its processes can't be listed or repipe has
  been told to stop. A failed input is never retried, and never hides a success or a mismatch.
- **The limit (rule 4).** Every byte of the stream that goes to the disk is counted first, and the
  count never passes the limit. A refused byte doesn't fail the run, but no attempt starts after it.
- **Stopping (rule 5).** The filter's group is sent SIGKILL before any retry. That's also done
  before an unfinished input is closed, unless the filter has succeeded.
- **Keeping (rules 1, 2 and 8).** DIR's input and output are only appended to. They're only recorded
  as whole and exact if every byte was saved and synced. A resume only starts from such a record,
  under DIR's lock. Once it's set up, DIR is only removed by a `--keep` run whose last attempt
  succeeded.
- **Whole lines (rule 9).** With `--lines`, each complete line is forwarded before more is read. A
  run that fails has printed nothing or ended with a newline, unless a write to standard output
  failed or was cut short, or a line of over 1 MiB couldn't be held or read back.

The proofs assume that pipes deliver their bytes, that SIGKILL kills, and that files read back as
they were written. So **an edit to a file in DIR that keeps its size isn't noticed,** even during a
run. They leave out a write to standard output that fails or is interrupted, which may have written
part of its piece. They also leave out what a signal or a panic does: either can replace the exit
code, and the filter's input closes whenever repipe ends.

Arithmetic and indexes that the compiler can't prove safe are checked at run time, and so are two
assumptions in src/filter.stet and one in src/lines.stet. A failed check ends repipe with 101.

## What's only tested
The tests in src/ compare generated runs with simple models, and simulate kills, power cuts and disk
faults. The scripts in test/ use real processes. `stet test --scripts` runs both. They check that:

- A run makes progress and ends, in under 16 MiB of memory (rule 6). It takes about 3 MiB, or 5 with
  a long line. An unread standard error holds nothing up (rule 10).
- The options are read rightly, and so is an ARG that names a descriptor. The messages, their counts
  and the other exit codes are right.
- A crash is reported as a crash, even with too little output, and what it left in its pipe is read.
  A filter's success gives exit code 0, with `--lines` or without.
- All of a failed attempt's processes are found and killed, and nobody else is (rule 5). A process
  that can't be killed is only simulated.
- Stopping signals do what's said above, and a filter gets to finish after a failed input. A second
  copy of repipe is passed the arguments and signals, and passes back its exit code.
- A resume reads back what the last run recorded, is kept out while DIR is in use, and counts the
  kept bytes toward the limit. So rule 2 over a series of runs is only tested.
- A long line that fits the limit is held, and freed room is used again.
