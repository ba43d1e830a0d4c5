# Reviews

## 2027-01-07, a second look
Two more bugs. Each needs a stopping signal to come while nobody is reading repipe's standard error,
as with `2>&1` in front of a stalled consumer. The code hasn't changed since the review below, so its
two bugs are still open.

### 1. If the limit's warning is waiting for its reader, SIGTERM doesn't stop the filter
    seq 1000000 |
      timeout 2 repipe -l 300K bash -c 'tee >(timeout 60 sort -o saved)' 2>&1 | sleep 12
    wc -l saved

- **Right answer:** 0 lines. NOTES.md says that SIGTERM stops the filter and then ends repipe, and
  README.md that every process is killed, whatever its group. Rule 6 rules out a cut stream.
- **What it did:** repipe ended 7 seconds after the signal, and `sort` outlived it, saw its input end
  and saved 23,697 to 34,619 of the 1,000,000 lines. That happened in 13 of 15 runs, and in none of
  the 15 without `-l` or without `2>&1`.
- A filter that traps SIGTERM to clean up never got it. Without `-l` it did.

### 2. With DIR, SIGTERM then takes 10 minutes, and leaves a whole stream unresumable
Here the filter's own warnings fill standard error, and standard output is a file:

    seq 3 | timeout 2 repipe --keep job sh -c 'cat; yes warning >&2' 2>&1 >out | sleep 630
    repipe --resume job cat

- **Right answer:** repipe ends within seconds, as it does without `--keep`, and DIR is resumable.
  Its input is whole, `DIR/output` is exact and no write to standard output failed, which is all that
  README.md asks. NOTES.md gives the 10 minutes for syncing DIR, and there are 12 bytes to sync.
- **What it did:** ended 607 seconds after the signal. Both files had their 6 bytes, but the resume
  was refused: `its last run didn't finish saving it`.
- The wait is as long for `seq 300000 | timeout 2 repipe --keep job cat 2>&1 | sleep 630`, which
  needs no warnings and no limit. Without `--keep` it's 7.6 seconds.

### For the owner to decide
README.md or NOTES.md names each of these gaps, and the review below doesn't. I saw each happen.

- **Stopping a resume in front of a slow consumer can spoil DIR for good.** With a reader that takes
  64 KiB at a time, at 1 MB/s, SIGTERM left DIR not resumable in 30 of 30 runs. With 4 KiB reads it
  was 7 of 60. In every one, `DIR/output` had exactly as many bytes as the reader got.
- **So does SIGUSR1,** as one might send to ask for progress, even if nothing has been forwarded.
- **A second Ctrl-C can leave a cut stream.** It ends repipe during the filter's 2 seconds of grace.
  A `sort -o` that ignored SIGTERM, under `timeout` or `setsid -w`, then saved what it had so far.
  Rule 6 makes no exception for this.
- **A failed input loses what had arrived if the filter is slow to start.** On a socket that was
  reset after 4 bytes, `sh -c 'sleep 3; cat'` was stopped before it read any, and the exit code was 125.
- **A crash that the shell hides also removes the kept stream.**
  `seq 5 | repipe --keep job sh -c '(head -2; exit 1) | sort'` printed 2 lines, removed DIR and
  exited with 0.

### Tried, with no fault found
- 1,500 random runs with up to 19 crashes each, on files, pipes, Unix and TCP sockets and a terminal,
  blocking or not. The filters resized their pipes, reopened them, spliced or wrote packets. I
  compared the output, and each report's `read` and `wrote`.
- 1,200 signals to the producer and repipe together, some while both were suspended. No cut input
  was called whole, or ended for the filter. Also Ctrl-Z, `bg`, `fg` and `kill %1` in a real shell.
- Stalls of 700 seconds in the producer, the filter, the reader, a long line and the saving of the rest.
- Node, a Python process pool, strace and gdb as filters. A process that keeps forking away, and
  3,000 orphans among 3,000 bystanders.
- What the filter inherits: signals, limits, descriptors and odd variables. Named pipes whose other
  end had gone, files read from the middle, odd sizes for `-l`, and low limits on memory and descriptors.
- DIR as `.` or `..`, copied by hard links, with links inside it, and with its parent renamed.

Not tried, again: a disk that's really full, a power cut, another user's process, or running as process 1.

## 2027-01-07, after `--lines`
Two bugs. Each needs someone else to change repipe's files or folder during a run. I found none
without that.

### 1. A kept file that's cut short during a run fills with zeros, and passes for the stream
Someone empties `DIR/input` while input is still arriving, as one might to free a full disk:

    (seq 3; sleep 1; : > job/input; seq 4 6) |
      repipe --keep job sh -c 'mkdir once 2>&- && { cat >/dev/null; exit 1; }; cat' | od -c

- **Right answer:** no retry on other bytes, and an exit code that isn't 0. SPEC.md says that every
  attempt receives the same input bytes, and so does rule 1.
- **What it did:** attempt 2 got six zero bytes in place of `1\n2\n3\n`. repipe forwarded
  `\0\0\0\0\0\0` and `4\n5\n6\n`, removed DIR and exited with 0, with no warning.
- With `-n 1` it ends with `input 12 bytes (whole), output 0 bytes: resumable`, and a resume runs on
  the zeros and succeeds. It should say *partial* and refuse the resume (rules 11 and 12), as it
  does if no input follows the cut.
- If `DIR/output` is cut instead, DIR is also called resumable, and resuming with the same `cat`
  gives a false mismatch at offset 0.

README.md says that other edits aren't noticed, but a change of size is the edit that it does promise
to notice.

### 2. `--lines` forwards half a long line once the spool's folder is renamed or removed
    (echo a; sleep 1; mv job job2; head -c 2000000 /dev/zero) |
      repipe --lines --keep job -n 1 sh -c 'cat; exit 7' | wc -c

- **Right answer:** 2 bytes, `a\n`. The run fails, no write failed and the disk is sound, so the
  ticket and rule 13 have it end with a newline.
- **What it did:** warned `can't hold back a long line (no such file or folder)`, and forwarded
  1,114,114 bytes with no newline at the end. A resume that skips that record is then a mismatch.
  The spool itself was unharmed by the move.
- It's the same with `-d sp` if `rmdir sp` runs meanwhile, which works since the folder looks empty.

This is the lesser one: it takes a line of over 1 MiB, and there's a warning.

### For the owner to decide
README.md or NOTES.md names each of these gaps. I saw each happen, and each could hurt a user.

Wrong data, with exit code 0 and no warning:
- **`<(command)` joined to a short option isn't seen as a descriptor.** With `-vf<(echo secret)` for
  a grep that crashed once, the retry had no patterns and let `secret` through. A pipe that's given
  as `3< <(command)` is also empty on a retry.
- **A producer that dies looks finished.** After `printf '1\n2'; kill -9 $$`, `--lines cat` forwards
  the half record `2`. If the filter fails, `--keep` calls that input whole.
- **A filter that leaves its work in the background gets a cut stream.** `repipe setsid -f sort -o got`
  saved only the lines that had come when `setsid` exited.
- **An edit to DIR that keeps the size is resumed as the stream,** and resuming both DIR and a copy
  of it forwards the rest twice.

Half a record, or a cut stream, from a run that fails:
- **A signal with a slow reader leaves half a line, despite `--lines`.** With short lines and a reader
  that takes 20 kB/s, SIGTERM left `…32570\n3257`, which looks like a record. At 100 kB/s it ended on
  a newline. So Ctrl-C or `timeout` in front of a slow loader brings back the ticket's problem.
- **A disk that refuses a long line does too** (the open question in NOTES.md). Under `ulimit -f 100`,
  a failed run ended with 1.1 MB of an unfinished line.
- **After SIGKILL of repipe, a child of the filter sees its input end.** `sort -o` saved a cut stream.

A stream that can't be finished:
- **One look at a resume spoils DIR for good.** After `repipe --resume job cat | head -1`, every resume
  is refused, though `DIR/input` is whole. So it is after a resume that passes the limit and crashes.
- **With `--keep`, output can use up the limit.** 3,893 bytes through `cat` with `-l 5000` left a whole
  input that no larger `-l` could resume. By default that takes a stream of just over 512 MiB.
- **Output with no newlines takes disk without limit under `--lines`.** With `-l 1M`, 300 MB of it
  made a file of 300 MB, and nothing went downstream until the end.
- **A caller that writes until EPIPE and only then reads hangs** if the filter has closed its input.

### Tried, with no fault found
- 2,000 random series of a kept run and up to three resumes, against a model of my own. They mixed
  `--lines` on and off, lines on each side of 64 KiB and 1 MiB, crashes, changed and short outputs,
  and filters that close their input. I compared outputs, inputs, offsets, reports, codes and DIR.
- 4,000 SIGTERMs at random moments of `--lines --keep` runs that wrote to a file. None left half a
  line. Also ignored and blocked signals, stop and continue, and Ctrl-C with a second copy of repipe.
- DIR with odd names, through links, and with its files removed or replaced during a run. Six resumes
  at once. Arguments that look like options, or aren't UTF-8.
- repipe piped into itself and nested in itself. A terminal, one socket for both streams, a reset
  socket, and closed standard streams.
- Thousands of orphans, processes with odd names or whose main thread has exited, 300 attempts with
  40 descriptors, and a line of 1.5 MB written a byte at a time. `--lines` cost nothing that I could
  measure on 259 MB of short lines.

Not tried: a disk that's really full, a power cut, another user's process, or running as process 1.
