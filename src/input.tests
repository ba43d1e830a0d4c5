import clock { FakeRandom }
import system { FakeDisk, FakeStdin }
import tasks
import unix { FakeStderr }
import ./budget { Allowance, Budget }

with Fs, Disk, FileInfo, FileControl = FakeDisk.new(),
  Random = FakeRandom.new(),
  Stderr = FakeStderr.new(),
  Budget = Allowance.new(100),
  Stdin = FakeStdin.new("abc")

fn read_to_end(edit input: Input) -> List<u8> {
  var bytes = List<u8>()
  while input.next() is some(piece) { bytes.extend(piece) }
  bytes
}

test "a new attempt gets what was spooled, and then what arrives" {
  Stdin.after(1s, "def")
  var input = Input.create(".")
  expect input.next() == "abc".bytes
  input.rewind()
  expect read_to_end(edit input) == "abcdef".bytes
}

test "an input that has ended stays ended" {
  var input = Input.create(".")
  expect read_to_end(edit input) == "abc".bytes
  Stdin.input = "typed after Ctrl-D".bytes
  input.rewind()
  expect read_to_end(edit input) == "abc".bytes
}

test "a canceled wait for input loses nothing" {
  Stdin.after(10s, "def")
  var input = Input.create(".")
  expect tasks.limit_waits(1s, () => read_to_end(edit input)) fails InputError.canceled
  input.rewind()
  expect read_to_end(edit input) == "abcdef".bytes
}

test "a failed read isn't the end of the input" {
  var input = Input.create(".")
  Stdin.read.answer_next(:failed(:other))
  expect input.next() fails InputError.unreadable(:other)
  expect not input.has_ended
}

test "the rest is saved after what an attempt had yet to replay" {
  Stdin.after(1s, "def")
  var input = Input.create(".")
  expect input.next() == "abc".bytes
  input.rewind()
  input.save_rest()
  expect input.has_ended and input.spool.file.on_disk.read_all() == "abcdef".bytes
}

test "an input that fails is never read on to what looks like its end" {
  var input = Input.create(".")
  Stdin.read.answer_next(each(:failed(:other), :malformed))
  if each(false, true) { expect input.next() fails InputError.unreadable(:other) }
  input.save_rest()
  expect not input.has_ended and Stdin.read.calls.size == 1
}
