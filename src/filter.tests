// The fake hands a child its input as soon as it's written, so the count of unread bytes is left to
// the scripts in test/.
import exec { FakeStreams, Script, Scripts }
import system { FakeDisk }
import ./fakes

with Exec, Scripts = fakes.adopting_exec(),
  Net = FakeStreams.new(),
  Fs, Disk, FileInfo, FileControl = FakeDisk.new()

fn start(script: Script) -> Filter {
  Exec.register("convert", script)
  Filter.start(exec.any_program("convert"))
}

fn read_to_end(filter: Filter) -> List<u8> {
  var bytes = List<u8>(), late_bytes = 0
  while filter.read(edit late_bytes) is some(piece) { bytes.extend(piece) }
  bytes
}

test "a filter gets its input, and its output is read to the end" {
  filter = start(Script { steps: [:read_to_end, :stdout("one"), :sleep(1s), :stdout("two")] })
  expect filter.write("abc") == 3
  filter.close_input()
  expect read_to_end(filter) == "onetwo".bytes
  expect filter.wait() == :exited(0)
  expect filter.finish() == 0
  expect Exec.stdin_of(0) == "abc" and Exec.signals.is_empty()
}

test "what a filter wrote before it crashed can still be read, and its group is killed" {
  filter = start(Script { steps: [:stdout("one")], code: 3 })
  expect filter.kill_after_crash() and filter.wait() == :exited(3)
  expect read_to_end(filter) == "one".bytes
  expect Exec.signals.has(:kill)
}

test "a filter that ignores SIGTERM is killed" {
  filter = start(Script { steps: [:read_to_end], ignores_signals: true })
  id = filter.child.id()
  _ = filter.stop()
  expect Exec.signals.first() == :term and Exec.signals.has(:kill) and Exec.has_ended(id)
}

test "a program that's missing doesn't start" {
  expect Filter.start(exec.any_program("convert")) fails StartError.failed(:missing)
}

test "a wait that's cut short isn't the end of the output" {
  filter = start(Script { steps: [:sleep(1s), :stdout("late")] })
  Exec.wait.answer_next(:timed_out)
  var late_bytes = 0
  expect filter.read(edit late_bytes) fails PipeError.canceled
}

test "a pipe that breaks after a crash isn't the end of the output" {
  filter = start(Script { steps: [:stdout("one")], code: 3 })
  Scripts.take.answer_next(:malformed)
  var late_bytes = 0
  expect filter.read(edit late_bytes) fails PipeError.broken
}
