# Notes

## Open questions
None.

## Rules that must always hold
1. Every attempt gets the same input bytes in the same order, from the first byte. No attempt or
   resume gets other bytes because a kept file was cut short, and a resume never runs on partial
   input.
2. Over a run and all its resumes, however each ends, no output byte is forwarded twice or skipped.
   Exit code 0 means that an attempt succeeded, and that their outputs joined are exactly its
   output.
3. If an attempt doesn't repeat what was already forwarded, the run ends with the exact offset of
   the first difference, and nothing more is forwarded.
4. repipe never has more of the stream on disk than the limit allows. Passing the limit never
   interrupts the stream, and no retry starts after it.
5. repipe only kills what a crashed or stopped attempt started. No such process that it may kill
   sees repipe end its input early, or runs beside the next attempt.
6. A slow reader, a silent writer or a filter that stops reading never causes a deadlock, or memory
   use that grows with the stream. This assumes a consumer that reads without waiting for the
   producer to finish.
7. A filter with an ARG that names a descriptor never runs twice.
8. Each kept file is always the start of its stream, with no gap, unless someone else changes it.
   repipe never changes or removes a saved byte, except when a `--keep` run exits with 0.
9. With `--lines`, a run that fails has forwarded nothing, or ends what it forwarded with a newline,
   unless a write to standard output failed or was cut short, or a line of over 1 MiB couldn't be
   held, for any reason, or read back. If the first attempt succeeds, the option changes no output.
10. Stopping the filter and saving DIR never depend on anyone reading standard error, unless the
    system won't give repipe a second descriptor for it. Then each message blocks until it's taken.

## Other rules
### Input and output
- Input is read only as fast as the filter takes it, apart from up to 128 KiB that's on its way,
  which counts toward the limit. If the filter succeeds without reading all of the input, the rest
  is left unread. What was on its way isn't put back, even in a file.
- If the input fails, the filter still gets all that had arrived, but never sees its input end. Its
  output is forwarded until it ends or has been silent for 2 seconds, not counting waits for the
  reader. If it succeeds, so does the run. Otherwise the run ends with 125, unless there was a
  mismatch or standard output failed.
- An attempt that crashes may have written less than was forwarded. That's no mismatch.
- The consumer only sees the output end when the run does.

### The spool
- A spool that can't be made ends the run before any input is read. One that can't be written later
  counts as having passed its limit. A warning is printed at the moment when retries are lost.
- Whichever needs room that isn't there is refused, so a held line can cost the retries.
- Once retries are lost, a spool that isn't in DIR leaves its room to held lines, as soon as the
  attempt has replayed it. Kept files keep their room, even if someone cuts them.

### Messages
- A retry starts as soon as the crashed attempt's output has been forwarded, with no delay. But an
  attempt waits until standard error has taken repipe's messages, so that its own come after them.
  In a run with DIR it only waits until they've been stalled for 1 second (rule 10).
- After a stopping signal, the last messages' 5 seconds are counted from when all else is done.
- After a mismatch, the report's `wrote` is the offset. If standard output fails or a signal
  interrupts it, `wrote` includes all of the piece that was being written, which is up to 64 KiB.
- If an ARG names a descriptor, the messages give the first such ARG, and no other reason for
  refusing a retry. With only one attempt allowed, it isn't mentioned.

### The filter
- Its standard error and other descriptors pass straight through, unchecked, and its side effects
  happen again in each attempt.
- It gets repipe's environment, without the variables whose names begin with `STET_`.
- It runs in a session of its own, so it can't open /dev/tty to ask for a password.
- After a crash, its processes are dead before repipe closes an unfinished input, retries or exits.
  If they can't be listed, the run ends with 125.
- After a success, repipe waits until the filter's output is closed. Until then the attempt can
  still be stopped, leftovers and all.
- To stop it, repipe sends all its processes SIGTERM, and SIGKILL once the first one has exited or
  the 2 seconds have passed. They're paused while either is sent, so SIGTERM comes with a SIGCONT.

### `--keep` and `--resume`
- DIR is made before any input is read. If it can't be removed, repipe says so and still exits with
  0. If it can't be synced, repipe says why, and calls it not resumable.
- The saving of the rest doesn't begin, or say so, once the input has ended or anything has happened
  that would end the saving.
- Output is added to `DIR/output` once it has been written.
- After a stopping signal, the filter is only stopped once a write that's under way has finished or
  had its 5 seconds. One that doesn't finish counts as cut short, even if a stalled reader has taken
  none of it. The run then has 10 more minutes to sync DIR.
- A kept file stops at the last piece that fitted the limit, so it may be up to 64 KiB short of it.
  With `--lines`, a piece of output also has up to 1 MiB that was held back, and a held line may
  have taken the room.
- A change in a kept file's size gets its warning at the next write to it, or when the attempt ends.
  Nothing more is added to it, though a piece that's being written just then lands after the cut.
  The other file is still saved, so a cut output doesn't end the saving of the input.
- A resume that passes the limit streams on and may exit with 0, but it can't be repeated.

### `--lines`
- Only new bytes are held back. Those that repeat forwarded ones are compared as they come, so a
  difference in an unfinished line is a mismatch, even if the attempt then crashes.
- After a line has been forwarded unfinished, the rest of it is held back like a new line. The
  warning comes once in each attempt.
- A line of over 1 MiB goes out in several writes. After a signal, the rest of them get 5 seconds,
  with or without DIR, and then it counts as cut short.
- A signal that comes once an attempt has succeeded and its last line has begun to go out doesn't
  change the exit code, unless it cuts that write short. SIGKILL and the other signals that end
  repipe at once still do.
