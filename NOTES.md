# Notes

## Open questions
- **Does the spool limit count output too?** An exact offset needs the forwarded bytes themselves,
  so they are spooled as well. The limit covers input and output together, since its job is to bound
  the disk space that a run takes.
- **What is a crash?** Any exit code but 0, or death by a signal. A filter that uses exit code 1 as
  an answer, as grep does, is therefore run again, and its last exit code is passed on.

## Rules that must always hold
1. Every attempt gets the same input bytes in the same order, from the first byte.
2. No output byte is forwarded twice, and none is skipped.
3. If an attempt doesn't repeat what was already forwarded, the run ends with the exact offset of
   the first difference, and nothing more is forwarded.
4. Passing the spool limit never interrupts the stream, and no retry starts after it.
5. Exit code 0 means that one attempt succeeded, and that exactly its output was forwarded.
6. A filter never sees its input end unless the real input has ended.
7. A slow reader, a silent writer or a filter that stops reading never causes a deadlock, or memory
   use that grows with the stream.
