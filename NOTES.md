# Notes

## Open questions
None.

## Rules that must always hold
1. Every attempt gets the same input bytes in the same order, from the first byte.
2. No output byte is forwarded twice, and none is skipped.
3. If an attempt doesn't repeat what was already forwarded, the run ends with the exact offset of
   the first difference, and nothing more is forwarded.
4. Passing the spool limit never interrupts the stream, and no retry starts after it.
5. Exit code 0 means that one attempt succeeded, and that exactly its output was forwarded, counting
   what a resume's earlier runs forwarded.
6. No process of a crashed or stopped attempt that repipe may kill sees repipe end its input early,
   or runs beside the next attempt.
7. A slow reader, a silent writer or a filter that stops reading never causes a deadlock, or memory
   use that grows with the stream. This assumes a consumer that reads without waiting for the
   producer to finish.
8. A filter with an ARG that names a descriptor never runs twice.
9. repipe only kills what a crashed or stopped attempt started.
10. Over a run and all its resumes, however each ends, no output byte is forwarded twice or skipped.
    If a resume exits with 0, their outputs joined are exactly its last attempt's output.
11. A resume never runs a filter on partial input.
12. Each kept file is always the start of its stream, with no gap, unless someone else changes it.
    repipe never changes or removes a saved byte, except when a `--keep` run exits with 0.
13. With `--lines`, a run that fails has forwarded nothing, or ends what it forwarded with a newline,
    unless a write to standard output failed or was cut short, or a line of over 1 MiB couldn't be
    held, for any reason, or read back.
14. If the first attempt succeeds, the output is the same with `--lines` as without it.
15. No attempt or resume gets other bytes because a kept file was cut short.
16. Stopping the filter and saving DIR never depend on anyone reading standard error, unless the
    system won't give repipe a second descriptor for it. Then each message blocks until it's taken.
17. repipe never has more of the stream on disk than the limit allows.

## Other rules
- The spool limit counts input, output and the part of a held line that's on the disk together.
  Whichever needs room that isn't there is refused, so a held line can cost the retries.
- Any exit code but 0 is a crash, and so is death by a signal.
- The producer is held until the attempt ends, since a retry may need the rest. The consumer only
  sees the output end when the run does.
- If an ARG names a descriptor, the messages give the first such ARG, and no other reason for
  refusing a retry. With only one attempt allowed, it isn't mentioned.
- A spool that can't be made ends the run before any input is read. One that can't be written later
  counts as having passed its limit. A warning is printed at the moment when retries are lost.
- Input is read only as fast as the filter takes it, apart from up to 128 KiB that's on its way.
  Those bytes count toward the limit.
- If the filter succeeds without reading all of the input, the rest is left unread, apart from what
  was on its way. That isn't put back, even in a file.
- A retry starts as soon as the crashed attempt's output has been forwarded, with no delay. But an
  attempt waits until standard error has taken repipe's messages, so that its own come after them. In
  a run with DIR it only waits until they've been stalled for 1 second (rule 16).
- A run ends once its messages have been taken. After a stopping signal it waits 5 seconds for that,
  counted from when all else is done, and the rest are lost.
- An attempt that crashes may have written less than was forwarded. That's no mismatch.
- If the input fails, the filter still gets all that had arrived, but never sees its input end. Its
  output is forwarded until it ends or has been silent for 2 seconds, not counting waits for the
  reader. If it succeeds, so does the run. Otherwise the run ends with 125 and no retry.
- A failed input never hides a mismatch, or a failure of standard output.
- After a mismatch, the report's `wrote` is the offset. If standard output fails or a signal
  interrupts it, `wrote` includes all of the piece that was being written, which is up to 64 KiB.
- Only standard input is replayed, and only standard output is checked. Standard error and other
  descriptors pass straight through, and a filter's side effects happen again.
- The filter gets repipe's environment, without the variables whose names begin with `STET_`.
- The filter runs in a session of its own, so it can't open /dev/tty to ask for a password.
- After a crash, every process that the attempt started is killed at once. They're dead before repipe
  closes an unfinished input, retries or exits. If they can't be listed, the run ends with 125.
- A process that repipe isn't permitted to kill isn't waited for. After a crash the filter's pipe is
  read until it's empty or has given 1 MiB, so that such a process can't keep the attempt going.
- What a successful attempt leaves running is left alone. repipe waits until the output is closed,
  but not for a leftover reader. Until then the attempt can still be stopped, leftovers and all.
- SIGINT, SIGTERM, SIGHUP, SIGQUIT and SIGXCPU stop the filter and then end repipe, with no retry,
  unless they were ignored when it started. To stop a filter, repipe sends all its processes SIGTERM,
  and SIGKILL once the first one has exited or 2 seconds have passed. They're paused while either is
  sent, so SIGTERM comes with a SIGCONT.
- SIGUSR1, SIGALRM and the like aren't caught. After them, as after SIGKILL, nothing is promised of
  the filter's children.
- `--keep DIR` makes DIR before any input is read, and only a run that exits with 0 removes it, with
  all that's in it. If it can't be removed, repipe says so and still exits with 0.
- A `--keep` run that fails saves the rest of the input once the filter is dead. It doesn't begin,
  or say so, once the input has ended or failed, the limit or the disk has refused a byte of the
  spool, `DIR/input` has been cut, or a stopping signal has come. The input is partial unless repipe
  has read its end.
- `--resume DIR` is always refused after SIGKILL, a panic or a power cut that came while a run was
  using DIR, even if that run had forwarded nothing.
- After a stopping signal, a run with DIR has 10 more minutes to sync it. A second Ctrl-C still ends
  it at once.
- Output is added to `DIR/output` once it has been written. In a run with DIR, a write that's under way
  gets 5 seconds after a stopping signal, and the filter is stopped after that. One that doesn't
  finish counts as cut short, even if a stalled reader has taken none of it.
- A kept file stops at the last piece that fitted the limit, so it may be up to 64 KiB short of it.
  With `--lines`, a piece of output also has up to 1 MiB that was held back, and a held line may have
  taken the room.
- A kept file whose size changes during a run gets a warning, at the next write to it or when the
  attempt ends. Nothing more is added to it, though a piece that's being written just then lands
  after the cut. The other file is still saved, so a cut output doesn't end the saving of the input.
- A resume that passes the limit streams on and may exit with 0, but it can't be repeated.
- If DIR can't be synced, repipe says why, and calls it not resumable.
- `--lines` only holds back new bytes. Those that repeat forwarded ones are compared as they come, so
  a difference in an unfinished line is a mismatch, even if the attempt then crashes.
- Once retries are lost, a spool that isn't in DIR leaves its room to held lines, as soon as the
  attempt has replayed it. Kept files keep their room, even if someone cuts them.
- After a line has been forwarded unfinished, the rest of it is held back like a new line. The warning
  comes once in each attempt.
- A line of over 1 MiB goes out in several writes. After a signal, the rest of them get 5 seconds,
  with or without DIR, and then it counts as cut short.
- With `--lines`, a signal that comes once an attempt has succeeded and its last line has begun to go
  out doesn't change the exit code, unless it cuts that write short. SIGKILL and the other signals
  that end repipe at once still do.
