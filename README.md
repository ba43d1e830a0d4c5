# repipe

Makes a filter retryable in the middle of a pipeline, on Linux.

    producer | repipe [OPTION...] PROGRAM [ARG...] | consumer

repipe saves its input to a spool while it feeds the filter. If the filter crashes, a fresh one gets
the same input from the start. Its output is compared with what has already gone downstream, and
only the continuation is forwarded. So the filter has to give the same output for the same input.

Build it with `stet build -o tmp/repipe`. This filter is killed on its first attempt, after 6 bytes:

    $ seq 5 | tmp/repipe sh -c 'rmdir tmp/once 2>&- && exec cat; mkdir tmp/once; head -c 6; kill -9 $$'
    1
    2
    3
    repipe: attempt 1: read 6 bytes, wrote 6 (6 new): killed by SIGKILL
    4
    5
    repipe: attempt 2: read 10 bytes, wrote 10 (4 new): succeeded

Each attempt gets such a line on standard error. It says how many bytes the filter read, how many it
wrote, and how many of those were new. If the filter is itself a pipeline, run it with
`bash -o pipefail -c`, or the shell may hide a crash.

If nobody is reading standard error, repipe's messages wait, in order, and it doesn't exit until
they've been taken. That never keeps it from stopping the filter or saving a kept run. After a
stopping signal, messages that nobody takes within 5 seconds may be lost.

| Option | Meaning |
|-|-|
| `-n`, `--attempts N` | How many times to run the filter, at most. The default is 3. |
| `-l`, `--spool-limit SIZE` | The most of the stream to have on disk, as in `500M`: input, output and a held line together. The default is `1G`, which is 2^30 bytes. Past it the stream goes on, but retries are refused. |
| `-d`, `--spool-dir DIR` | Where to keep the spool. The default is `$TMPDIR`, or /tmp. Its files have no names, so they vanish when repipe ends. |
| `--keep DIR` | Makes DIR for the spool, and leaves the stream there if the run fails. See below. |
| `--resume DIR` | Goes on with the stream that was kept in DIR. Give only one of `-d`, `--keep` and `--resume`. |
| `--lines` | Forwards only whole lines, until an attempt succeeds. See below. |

| Exit code | Meaning |
|-|-|
| 0 | An attempt succeeded, and exactly its output was forwarded, counting what a resume's earlier runs forwarded. |
| 123 | An attempt's output differed from what was forwarded, or it succeeded with less. The message has the offset, counted from 0. |
| 125 | repipe itself failed: a wrong option, or an input, output, spool or /proc that it couldn't use. A refused resume gives this too. |
| 126, 127 | The filter couldn't be run, or wasn't found. |
| 141 | The consumer went away. |
| the filter's | It crashed with no attempts left, or its retry was refused. A signal gives 128 plus its number. |

## Whole lines
A filter that dies usually stops in the middle of a line. With `--lines`, that half doesn't go on:

    $ printf 'ab\ncd\n' | tmp/repipe --lines -n 1 sh -c 'head -c 4; exit 7'
    ab
    repipe: attempt 1: read 4 bytes, wrote 4 (3 new): exited with 7
    repipe: giving up after 1 attempt

Each line is forwarded as soon as its newline (byte 10) comes. If the attempt succeeds, its
unfinished last line is forwarded as it is. Otherwise that line is dropped: it counts in `wrote` but
not in `new`, it isn't left in `DIR/output`, and the next attempt needn't repeat it. A resume may add
the option or leave it out, but half a line that an earlier run did forward has to be repeated.

Up to 1 MiB of a line waits in memory, and isn't counted. A longer one waits in a file with no name in
the spool's folder, or in DIR, and shares the limit with the spool. It counts twice while it's being
forwarded, and its room is free again once it has gone or been dropped.

**A line of over 1 MiB that can't be held is forwarded unfinished, with a warning,** so that the
stream goes on. That happens if it doesn't fit the limit, the disk refuses it, or the folder has been
moved or removed. A failed run can then end in half a line. That can also happen if a write to
standard output fails or is cut short, or if the disk won't give a line back, which ends the run with
125.

## Keeping a failed run
If the filter always dies at the same place, keep the stream, and go on once it's fixed:

    producer | repipe --keep job convert > out
    repipe --resume job fixed-convert >> out

`--keep` makes DIR, which mustn't exist, for its owner alone. `DIR/input` has the bytes received,
`DIR/output` the bytes forwarded, and `DIR/state` is repipe's own. A run that exits with 0 removes
DIR and all that's in it. One that fails saves the rest of its input once the filter is dead, so it
waits for the producer to finish. The limit, a full disk, a failed input, a cut `DIR/input` or a
stopping signal ends that. repipe then syncs DIR, and ends with:

    repipe: kept job: input 6 bytes (whole), output 2 bytes: resumable

The input is *whole* if every byte was saved, up to its end, and otherwise *partial*. DIR is
*resumable* if its input is whole, `DIR/output` is exactly what was forwarded, and no write to
standard output failed or was cut short. The default limit applies, so give a long stream a `-l`
that has room for both its input and its output.

`--resume` is like that run's next attempt, with the PROGRAM and options that you give now. The
filter gets `DIR/input`, and standard input isn't read. Only what follows `DIR/output` is forwarded,
and it's added there. DIR always stays, so a failed resume can be resumed in turn, and you remove it
when you're done. It may be moved or copied between runs.

A resume is refused, with 125 and nothing changed, if DIR isn't resumable, repipe didn't keep it,
another run is using it, its files already pass the limit, or either one's size has changed. **Other
edits to the files aren't noticed.** It's also refused if the last run there was cut off before it
could sync, as by SIGKILL, a second Ctrl-C or a power cut.

- After a stopping signal, a write that's waiting for its reader gets 5 seconds. If it finishes, it
  counts as forwarded. Otherwise it's cut short, and DIR isn't resumable.
- If either file is cut short during a run, repipe warns, the stream goes on and the attempt may
  still succeed. But a crash isn't retried, DIR isn't resumable, and a cut input is partial. A cut
  that comes once a replay is starting may end the run with 125.
- A pipe ends in the same way whether its writer finished or died. So if the producer dies by
  itself, or before repipe is signaled, what it had sent counts as whole.
- Forwarded means written to standard output. repipe can't tell if the consumer then lost it, and a
  copy of DIR doesn't know what a resume of the original has forwarded.
- As with `--spool-dir`, a symbolic link in /tmp or `$TMPDIR` can't lead out of there to DIR. Give
  the real path.

## The filter's processes
When an attempt crashes or is stopped, every process that it started is killed, whatever its group
or session, and even if its parent has gone. That includes a nested repipe's filter, and a daemon
such as an ssh master, so start one outside repipe if you want to keep it. After a crash they're
killed at once. A stop begins with SIGTERM, and allows 2 seconds at most.

What a successful attempt leaves running is left alone, and a process that no attempt started is
never signaled. If repipe starts with children of its own, as it may in `repipe load < <(producer)`,
it runs the filter from a second copy of itself to keep them apart.

## Limits
- Any exit code but 0 is a crash. So a filter that exits with 1 as an answer, as grep does, is run
  again.
- A process that repipe isn't permitted to kill, as under sudo, doesn't hang the run. But it may see
  its input end early, and run beside the next attempt. In case it keeps writing, only about 1 MiB
  is read after a crash, which is the most that a pipe holds unless root enlarges it.
- SIGUSR1, SIGALRM and the like aren't caught. After them, as after SIGKILL, nothing is promised of
  the filter's children.
- A success doesn't wait for a leftover reader, which may see its input end early. A filter must
  wait for its own work, as by `wait` or `setsid -w`.
- The producer is held until the attempt ends, even if the filter has closed its input, since a
  retry may need the rest. So the consumer has to read without waiting for the producer to finish.

## Other inputs
Only standard input is replayed, so give the filter any other input as a file. A second attempt
would find `<(command)` empty, so retries are off if any ARG *names a descriptor*: all of it, or all
that follows its first `=`, is `/dev/fd/N` or `/proc/self/fd/N`, where N is decimal digits with a
value of 3 or more. That covers `>(command)` too. repipe warns of it and runs the filter once, and a
crash ends the run with the filter's code. `/dev/stdin` and descriptors 0 to 2 are retried as usual.

The rule goes by the text alone, so it misses other pipes, such as a named one, or a `<&3` inside a
script. A retry may find those already read, and exit with 0 and the wrong output.

## What's proved
The rules are numbered as in NOTES.md. The proofs assume that repipe's files read back as they were
written. So **an edit to a file in DIR that keeps its size isn't noticed,** during a run or between
runs.

- **The spool.** When an attempt starts, every byte received or forwarded so far has been written to
  its place in a spool file, and repipe hasn't changed it since.
- **Input (rule 1).** Each attempt is fed the same input, in order and with no gap, from its first
  byte. Nothing else in repipe writes to the filter, or reads standard input, except that `--keep`
  saves the rest.
- **Output (rule 2).** An attempt's output is only forwarded from where the earlier output stopped,
  and only if it has repeated all of that. No byte is skipped. Nothing else in repipe writes to
  standard output, apart from `--help`.
- **Whole lines (rule 13).** With `--lines`, a run that fails has printed nothing, or ended with a
  newline. There are two exceptions: a write to standard output failed or was cut short, or the file
  for a line of over 1 MiB couldn't be made, written or read back. That file can fail if the limit is
  reached, the disk is full, or the spool's folder is moved or removed during the run.
- **No line is delayed.** Every complete line that repipe has read is forwarded before it reads more,
  so `--lines` only holds back, or drops, what follows the last newline.
- **Mismatches (rule 3).** A mismatch names the first byte that differs, or where the attempt's
  output ended too soon. Nothing more is forwarded, and the exit code is 123.
- **Retries (rule 4).** There are at most N attempts, and only a crash is followed by another. An
  attempt that's reported as a crash is always retried, unless the attempts have run out, a byte has
  gone unsaved, a kept file's size is in doubt, an ARG names a descriptor, its processes can't be
  listed or repipe has been told to stop.
- **Descriptors (rule 8).** A filter never runs twice if any ARG passes the check for a descriptor's
  name. That check itself is only tested.
- **A failed input.** No attempt starts after it, and it never hides a success or a mismatch. It
  loses none of the output that's counted as forwarded, unless standard output failed too.
- **The limit (rules 4 and 17).** Every write to a spool or a held line's file is counted first, and
  the count never passes the limit. It only goes down when a file has been emptied, by what that file
  took. Every byte is saved until the limit or the disk refuses one, a kept file's size is in doubt,
  or a write to standard output fails. A refused byte doesn't make the run fail, but no attempt
  starts after it.
- **Success (rules 5 and 14).** A run only exits with 0 if its last attempt did, that attempt's
  output was read to its end, and the whole run printed exactly that output. A resume printed exactly
  the part that follows `DIR/output`. So a run that exits with 0 prints the same with `--lines` as
  without it.
- **Stopping (rule 6).** Unless the filter has succeeded or been fed the whole input, repipe tries to
  kill all its processes before closing its input. It also does so before any retry. What's proved
  is that order, and that the filter's group is sent SIGKILL. Finding and killing its other processes
  is only tested.
- **Keeping (rules 10 and 11).** However the attempts end, repipe only records `DIR/output` as exact
  if it has gained just what this run printed. It only records the input as whole if it has read the
  end and saved every byte, and the saving of the rest never reads on after a failed read. Both
  files are synced before either is recorded.
- **Resuming (rules 10 and 11).** A resume only starts a filter if it has locked DIR's state, which
  records a whole input and an exact output at the files' present sizes, and has synced a mark that
  DIR is in use. It never reads standard input.
- **Kept files (rule 12).** What has been saved in each is the start of its stream, and only grows.
  Once it's set up, DIR is only removed by a `--keep` run whose last attempt succeeded.
- **Cut files (rule 15).** DIR's input and output are only written by appending, so repipe can't fill
  a cut with zeros. A retry only follows if both had their streams' sizes when the last attempt
  ended.

### Where the proofs stop
- They're about the calls that repipe makes. That pipes deliver their bytes, and that SIGKILL kills,
  is up to the system.
- They're about the repipe that runs the filter. If that's a second copy, passing on its arguments,
  signals and exit code is only tested.
- Each is about one run. That the next run reads back the state that was recorded, that the lock
  keeps it out meanwhile, and so that rule 10 holds over a series of runs, is only tested.
- They don't say that a run makes progress, or ends.
- They don't say that a crash is always reported as a crash, or that a filter's success always gives
  exit code 0. So it's only tested that a crash with too little output is retried and isn't called a
  mismatch, and that `--lines` doesn't fail a run that would have succeeded.
- After a crash, they only cover the output that repipe has read. That it reads what the filter left
  in its pipe is only tested.
- A write to standard output that fails or is interrupted may have written part of its piece.
- They leave out what a signal or a panic does. Either can replace the exit code, and the filter's
  input closes whenever repipe ends.
- They take the limit, N and `--lines` as given. Reading those from the command line is only tested,
  and so is counting a resume's kept bytes toward the limit.

Arithmetic and indexes that the compiler can't prove safe are checked at run time, and so are two
assumptions about the child process in src/filter.stet, and one about a file in src/lines.stet. A
failed check ends repipe with 101.

## What's only tested
- **The messages, the reports' counts and the other exit codes.** Generated runs are compared with a
  simple model. They vary the input and when it arrives, how much of it the filter reads, the number
  of attempts, the limit, `--lines`, and how each attempt ends, including by a signal. Other runs
  have simulated faults.
- **A kept run and its resumes.** Generated series are compared with a model, which covers the last
  line, the limit and that a resume isn't refused without reason. A simulation tries kills, power
  cuts and disk faults in each run of a series. Saving the rest, each refusal, resumes at the same
  time, and signals that come while a run streams, saves or removes DIR have their own tests.
- **The 5 seconds for a kept run's write.** Generated timings are tried in a simulation, and
  test/slow_readers.sh tries real readers that wake on each side of that time.
- **Cut files (rule 15).** Each file is cut to each length after each piece of a short stream, and
  test/cuts.sh cuts the input at random moments of a busy one.
- **Long lines, and signals with `--lines`.** test/lines.sh tries lines on each side of 1 MiB, a disk
  that refuses one, and a signal that comes while one is going out or after a success.
- **Freed room.** That a line which fits is held, and can use the room of an earlier line or of a
  spool that was given up, is tried by test/held_lines.sh. It also measures the real files.
- **The count of bytes read.** A simulated filter takes all that it's offered, so only the scripts
  in test/ check that unread bytes are left out.
- **Finishing after a failed input.** That the filter gets to convert what had arrived is tried with
  generated timings, and on a real socket that's reset.
- **Signals (rule 6).** Each of the five that stop the filter is tried in a simulation, and on real
  processes.
- **Which processes are killed (rules 6 and 9).** Generated trees of processes check that all of
  repipe's descendants are signaled, and nobody else. test/escapes.sh tries each way to escape with
  each way for an attempt to fail, and test/bystanders.sh tries those that have to be left alone. A
  process that can't be killed is only simulated.
- **An unread standard error (rule 16).** The compiler checks that messages go through one outbox.
  That this never holds up a stop or the saving of DIR, and loses or reorders nothing, is tried by
  test/unread_errors.sh. If the system won't give repipe a second descriptor for standard error, its
  messages block until they're taken.
- **No deadlock (rule 7).** The scripts try slow readers, silent writers, filters that close their
  input, leftover processes, a spool that can't be written and a spool of 1 GiB.
- **Memory (rule 7).** test/memory.sh fails if repipe's peak passes 16 MiB while it replays 100 MiB,
  streams 1 GiB, gets its input a byte at a time, waits for a stalled reader or filter, saves and
  resumes 100 MiB, or holds back a line of 100 MiB. It takes about 3 MiB, or 5 with such a line.
