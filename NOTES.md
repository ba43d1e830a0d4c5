# Notes

## Open questions
- **Does the spool limit count output too?** An exact offset needs the forwarded bytes themselves,
  so they are spooled as well. The limit covers input and output together, since its job is to bound
  the disk space that a run takes.
- **What is a crash?** Any exit code but 0, or death by a signal. A filter that uses exit code 1 as
  an answer, as grep does, is therefore run again, and its last exit code is passed on.
- **Should SIGUSR1, SIGALRM and the like stop the filter too?** Today they end repipe as SIGKILL
  does, so rule 6 doesn't protect the filter's children from them. Stet would catch them even where
  the caller had them ignored, as a script that asks dd for its progress does, and that would end a
  healthy run. So they're left alone.
- **Should a process that leaves the filter's group be killed too?** `timeout` leaves it, as in
  `bash -c 'timeout 60 load; …'`, and so does the filter of a second repipe. Today it survives a
  crash or a stop and sees its input end, so it may commit a part of the stream, against rule 6. If
  it keeps writing to a slow reader, it also delays the retry. Killing every descendant would cure
  both, but would also kill a shared daemon that the filter started, such as an ssh master.
- **Should a success wait for a process that's still reading the input?** Today one that the filter
  left running, and that doesn't hold the output open, sees its input end early, and the run exits
  with 0. So `repipe setsid load` may load nothing. Waiting would hang on a daemon that merely
  inherited the input.
- **Should the producer be released when the filter closes its input?** Today it's held up until the
  filter ends, since a retry may need the rest. So a caller that writes until it gets EPIPE, and
  only then reads, deadlocks if the output fills its pipes, against rule 7. Spooling the rest would
  release it, but a long input would then pass the limit and lose its retries. Likewise, the
  consumer only sees the output end when the run does, even if the filter closed it earlier.

## Rules that must always hold
1. Every attempt gets the same input bytes in the same order, from the first byte.
2. No output byte is forwarded twice, and none is skipped.
3. If an attempt doesn't repeat what was already forwarded, the run ends with the exact offset of
   the first difference, and nothing more is forwarded.
4. Passing the spool limit never interrupts the stream, and no retry starts after it.
5. Exit code 0 means that one attempt succeeded, and that exactly its output was forwarded.
6. A filter that has to be stopped is killed before its input is closed, so that it can't take a
   part of the stream for the whole.
7. A slow reader, a silent writer or a filter that stops reading never causes a deadlock, or memory
   use that grows with the stream.
8. A filter with an ARG that names a descriptor never runs twice.

## Other rules
- A spool that can't be made ends the run before any input is read. One that can't be written later
  counts as having passed its limit. A warning is printed at the moment when retries are lost.
- Input is read only as fast as the filter takes it, apart from up to 128 KiB that's on its way.
  Those bytes count toward the limit.
- If the filter succeeds without reading all of the input, the rest is left unread, apart from what
  was on its way. That isn't put back, even in a file.
- A retry starts as soon as the crashed attempt's output has been forwarded, with no delay.
- An attempt that crashes may have written less than was forwarded. That's no mismatch.
- If the input fails, the filter still gets all that had arrived, but never sees its input end. Its
  output is forwarded until it ends or has been silent for 2 seconds, not counting waits for the
  reader. If it succeeds, so does the run. Otherwise the run ends with 125 and no retry.
- A failed input never hides a mismatch, or a failure of standard output.
- After a mismatch, the report's `wrote` is the offset. If standard output fails or a signal
  interrupts it, `wrote` includes all of the piece that was being written, which is up to 64 KiB.
- Only standard input is replayed, and only standard output is checked. Standard error and other
  descriptors pass straight through, and a filter's side effects happen again.
- The filter gets repipe's environment, without the variables whose names begin with `STET_`.
- The filter runs in a session of its own, so it can't open /dev/tty to ask for a password.
- After a crash, the filter's process group is killed. After a success it's left alone, and repipe
  waits until the output is closed.
- SIGINT, SIGTERM, SIGHUP, SIGQUIT and SIGXCPU stop the filter and then end repipe, with no retry,
  unless they were ignored when it started. To stop a filter, repipe sends its group SIGTERM, and
  SIGKILL once it has exited or 2 seconds have passed.
- A process that leaves the filter's group isn't killed. If any other signal ends repipe, only the
  filter's first process is. Those that survive see their input end.
