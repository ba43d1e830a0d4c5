import clock { FakeRandom }
import system { FakeDisk, FakeStdout }
import ./budget { Allowance, Budget }

with Fs, Disk, FileInfo, FileControl = FakeDisk.new(),
  Random = FakeRandom.new(),
  Budget = Allowance.new(100),
  Stdout, Console = FakeStdout.new()

fn pass(edit sent: Spool, piece: [u8]) { forward(edit sent, piece, :long_lines_only) }

// Forwards `text` as a first attempt, and returns the spool as the second attempt finds it.
fn after_crash(text: Str) -> Spool {
  var sent = Spool.create(".")
  pass(edit sent, text)
  sent.rewind()
  sent
}

test "only the continuation is forwarded, wherever the pieces are cut" {
  var sent = after_crash("abcd")
  cut = each(0..=7)
  pass(edit sent, "abcdefg".bytes[..cut])
  pass(edit sent, "abcdefg".bytes[cut..])
  check_complete(sent)
  expect Stdout.out == "abcdefg".bytes
}

test "a mismatch has the offset of the first byte that differs, and forwards nothing" {
  var sent = after_crash("abcdef")
  pass(edit sent, "ab")
  expect pass(edit sent, "cdXYgh") fails Mismatch.differs(4)
  expect Stdout.out == "abcdef".bytes
}

test "an output that's shorter than what was forwarded is a mismatch" {
  var sent = after_crash("abcd")
  pass(edit sent, "abc")
  expect check_complete(sent) fails Mismatch.ends_early(3)
}

test "nothing is forwarded if the spool can't be read" {
  var sent = after_crash("ab")
  Disk.read_at.answer_next(:failed(:other))
  expect pass(edit sent, "abcd") fails OutputError.unreadable_spool(_)
  expect Stdout.out == "ab".bytes
}

test "a piece whose write fails is counted, but not saved" {
  var sent = Spool.create(".")
  pass(edit sent, "ab")
  Stdout.write_unbuffered.answer_next(each(:failed(:closed), :torn(1), :canceled))
  expect pass(edit sent, "cd") fails OutputError.lost(_)
  expect sent.position == 4 and not sent.is_whole and Disk.write_at.calls.size == 1
}
