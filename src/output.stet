// Joins the attempts' outputs into one stream. The spool holds what has gone downstream.
import io
import ./overtime { Policy }
import ./scratch { ScratchFile }
import ./spool { Spool }

// Each offset counts from 0, in the output as a whole.
pub type Mismatch = differs(offset: Int) | ends_early(offset: Int)

pub type OutputError = unreadable_spool(io.Error) | unreadable_line(io.Error) | lost(io.Error)

// Takes an attempt's next piece of output. The part that repeats forwarded bytes is compared with
// them, and the rest is forwarded.
pub fn forward(edit sent: Spool, piece: [u8], policy: Policy) {
  spec start = old sent.position
  spec earlier = old sent.stream
  spec overlap = min(piece.size, earlier.size - start)

  // Only the bytes beyond everything that was forwarded before go out, and all of those do.
  claim before Policy.write(_, bytes) { bytes == piece[overlap..] }
  claim Policy.write.calls.size <= 1
  claim if succeeds { io.printed() == piece[overlap..] }
  claim if succeeds { sent.stream == earlier + piece[overlap..] }
  claim if succeeds { sent.position == start + piece.size }

  // Only what has gone out is saved, and after a failed write the spool never passes for whole.
  claim before ScratchFile.append(_, _, bytes) { Policy.write(_, bytes) returned _ }
  claim if sent.is_whole {
    io.printed() is some(printed) and sent.stream == earlier + printed and old sent.is_whole
  }

  // What's accepted agrees with the forwarded stream, so two different outputs are never joined.
  claim if succeeds and scratch.reads_back() { sent.stream[start..sent.position] == piece }

  // A mismatch names the first byte that differs, and forwards nothing.
  claim if fails Mismatch(_) { Policy.write never called }
  claim if fails Mismatch(mismatch) and scratch.reads_back() {
    mismatch is :differs(offset)
      and start <= offset < start + overlap
      and earlier[start..offset] == piece[..offset - start]
      and earlier[offset] != piece[offset - start]
  }

  // Only a failed write leaves it unknown what went out, and new bytes can fail in no other way.
  claim if fails and not fails OutputError(:lost(_)) {
    overlap > 0 and Policy.write never called and sent.stream == earlier
  }

  // Passing the spool limit is no reason to fail.
  claim if fails OutputError(_) { Policy.write failed _ or Spool.replay failed _ }

  repeated = min(piece.size, sent.backlog())
  if repeated > 0 {
    offset = sent.position
    expected = sent.replay(repeated) catch e { fail OutputError.unreadable_spool(e) }
    if first_difference(expected, piece[..repeated]) is some(at) {
      fail Mismatch.differs(offset + at)
    }
  }

  if repeated < piece.size {
    policy.write(piece[repeated..]) catch e {
      sent.extend_unsaved(piece[repeated..])  // Any part of it may have gone out.
      fail OutputError.lost(e)
    }

    sent.extend(piece[repeated..])
  }
}

// An attempt that succeeds has to have repeated all that was forwarded.
pub fn check_complete(sent: Spool) {
  claim succeeds == (sent.position == sent.stream.size)
  claim if fails Mismatch(mismatch) { mismatch == :ends_early(sent.position) }

  if sent.backlog() > 0 { fail Mismatch.ends_early(sent.position) }
}

fn first_difference(expected: [u8], actual: [u8]) -> Int? {
  proved require expected.size == actual.size
  claim (result is none) == (expected == actual)
  claim if result is some(at) {
    0 <= at < actual.size and expected[..at] == actual[..at] and expected[at] != actual[at]
  }

  // Comparing whole slices is much quicker than the loop, and they're nearly always equal.
  if expected == actual { return none }
  for at, byte in actual {
    if byte != expected[at] { return at }
  }

  none
}
