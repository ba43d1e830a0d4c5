import clock { FakeRandom }
import exec { FakeStreams, Script, ScriptStep, Scripts }
import io
import sim
import system { FakeDisk, FakeStdin, FakeStdout }
import unix { FakeStderr }
import ./budget { Allowance, Budget }
import ./fakes

with Fs, Disk, FileInfo, FileControl = FakeDisk.new(),
  Random = FakeRandom.new(),
  Stderr = FakeStderr.new(),
  Budget = Allowance.new(100),
  Stdin = FakeStdin.new("abc"),
  Stdout, Console = FakeStdout.new(),
  Exec, Scripts = fakes.adopting_exec(),
  Net = FakeStreams.new()

fn Streams.play(edit self, steps: List<ScriptStep>, code: Int = 0) -> Report {
  Exec.register_once("convert", Script { steps, code })
  @attempt(exec.any_program("convert"))
}

test "a second attempt gets the whole input, and only its continuation is forwarded" {
  Stdin.after(1m, "def")
  var streams = Streams.create(".")
  expect streams.play([:read_until("c"), :stdout("ABC")], code: 1)
    == Report { outcome: :ended(:exited(1)), bytes_read: 3, bytes_written: 3, bytes_new: 3 }
  expect streams.play([:read_to_end, :stdout("ABCDEFG")])
    == Report { outcome: :ended(:exited(0)), bytes_read: 6, bytes_written: 7, bytes_new: 4 }
  expect Exec.stdin_of(1) == "abcdef" and Stdout.out == "ABCDEFG".bytes
}

test "a filter that writes something else is stopped" {
  var streams = Streams.create(".")
  _ = streams.play([:stdout("ABC")], code: 1)
  expect streams.play([:stdout("AXCD"), :sleep(1h)]).outcome == :mismatch(:differs(1))
  expect Stdout.out == "ABC".bytes and Exec.signals.has(:term)
}

test "a shorter output is a mismatch after a success, but not after a crash" {
  var streams = Streams.create(".")
  _ = streams.play([:stdout("ABC")], code: 1)
  expect streams.play([:stdout("A")], code: 1).outcome == :ended(:exited(1))
  expect streams.play([:stdout("AB")]).outcome == :mismatch(:ends_early(2))
}

test "a filter can succeed while the input is silent" {
  Stdin.stays_open = true
  var streams = Streams.create(".")
  expect streams.play([:read_until("b"), :stdout("AB")]).outcome == :ended(:exited(0))
}

test "a filter doesn't see the end of an input that failed" {
  Stdin.read.answer_next(:failed(:other))
  var streams = Streams.create(".")
  expect streams.play([:read_to_end, :stdout("done")]).outcome == :input_failed(:unreadable(:other))
  expect Stdout.out.is_empty()
}

test "the input that came before a failure still goes through the filter" {
  Stdin.read.answer_next(:ok(copy "abc".bytes))
  Stdin.read.answer_next(:failed(:other))
  var streams = Streams.create(".")
  report = streams.play([:read_until("c"), :sleep(1ms), :stdout("ABC"), :read_to_end, :stdout("D")])
  expect Stdout.out == "ABC".bytes and report.outcome == :input_failed(:unreadable(:other))
}

test "once the input has failed, a filter that's silent for 2 seconds is stopped" {
  Stdin.read.answer_next(:failed(:other))
  var streams = Streams.create(".")
  report = streams.play([:sleep(1.9s), :stdout("A"), :sleep(2.1s), :stdout("B")])
  expect Stdout.out == "A".bytes and report.outcome == :input_failed(:unreadable(:other))
  expect Exec.signals.has(:term)
}

test "an attempt whose output can't be read is no success, and its filter is stopped" {
  Scripts.take.answer_next(:malformed)
  var streams = Streams.create(".")
  expect streams.play([:stdout("ABC"), :sleep(1s)]).outcome == :pipe_failed(:broken)
  expect Stdout.out.is_empty() and Exec.signals.has(:term)
}

// An input that is silent, and fails just as the wait for it is canceled.
type FailingStdin {}

FailingStdin is Stdin {
  forward read_into, open_file, stat_file

  fn read(self, _max_bytes: Int) -> Stdin.read {
    idle.until_canceled()
    :failed(:other)
  }
}

test "a mismatch keeps its offset if the input fails at the same moment" {
  Stdin.stays_open = true
  var streams = Streams.create(".")
  _ = streams.play([:stdout("ABC")], code: 1)
  with Stdin = FailingStdin {} {
    report = streams.play([:sleep(1s), :stdout("AXC"), :sleep(1h)])
    expect report.outcome == :mismatch(:differs(1)) and report.bytes_written == 1
  }
}

type Millis = Int where 0 <= it <= 10_000
type Pause = Int where 0 <= it <= 1500
type Pauses = List<Pause> where it.size <= 5

// An input that fails at a given time, once it has nothing more to give.
type BreakingStdin { fails_at: MonotonicTime }

BreakingStdin is Stdin {
  forward read_into, open_file, stat_file

  fn read(self, max_bytes: Int) -> Stdin.read {
    answer = Stdin.read(max_bytes)
    if answer is not :closed { return answer }
    if tasks.sleep(@fails_at - Clock.monotonic()) is :woke { :failed(:other) } else { :canceled }
  }
}

// A reader that's slow to take each piece.
type SlowStdout { delay: Duration }

SlowStdout is Stdout {
  forward write, flush

  fn write_unbuffered(self, data: [u8], more_ms: Int) -> Stdout.write_unbuffered {
    if tasks.sleep(@delay) is not :woke { return :canceled }
    Stdout.write_unbuffered(data, more_ms)
  }
}

type LastStep = succeed | crash | wait_for_more

test "whenever the input fails, and however slow the reader, all that the filter writes comes out" (
  fails_after: Millis,
  reader_delay: Millis,
  pauses: Pauses,
  last_step: LastStep,
) {
  var steps: List<ScriptStep> = [:read_until("c")], expected = ""
  for number, pause in pauses {
    steps.extend([:sleep(Duration.from_ms(pause)), :stdout("{number}")])
    expected.add("{number}")
  }

  if last_step is :wait_for_more { steps.extend([:read_to_end, :stdout("saw the end")]) }

  var streams = Streams.create(".")
  fails_at = Clock.monotonic() + Duration.from_ms(fails_after)
  report = with Stdin = BreakingStdin { fails_at },
      Stdout = SlowStdout { delay: Duration.from_ms(reader_delay) } {
    streams.play(steps, code: if last_step is :crash { 1 } else { 0 })
  }

  expect Stdout.out == expected.bytes and report.bytes_new == expected.size
  has_failed = streams.feeder.error is not none
  expect report.outcome == match last_step {
    :succeed => Outcome.ended(:exited(0))
    :crash if not has_failed => :ended(:exited(1))
    :crash | :wait_for_more => :input_failed(:unreadable(:other))
  }
}

type Ticks = Int where 0 <= it <= 1000

test "after a signal, a kept run's write is forwarded if it can finish within 5 seconds" (
  signal_after: Ticks,
  reader_delay: Ticks,
  by_lines: Bool,
) {
  sim.set_max_delay(0ms)
  folder = io.Folder.open_to_edit(".")
  sent = Spool.keep(folder, "output", folder.create_new("output", none))
  var streams = Streams.of(Input.create("."), sent)
  Exec.register("convert", Script { steps: [:stdout("a\n"), :sleep(1h)] })

  // The times are in hundredths of a second, and the signal comes between two of those.
  _ = with Stdout = SlowStdout { delay: Duration.from_ms(reader_delay * 10) } {
    tasks.limit_waits(Duration.from_ms(signal_after * 10 + 5), () => {
      mode: lines.Mode = if by_lines { :by_lines(".") } else { :at_once }
      streams.attempt(exec.any_program("convert"), mode, Policy.of(has_dir: true))
    })
  }

  is_in_time = reader_delay <= signal_after + 500
  expect streams.sent.is_whole == is_in_time and io.read("output") == Stdout.out
  expect Stdout.out == if is_in_time { "a\n".bytes } else { [] }
}

test "an attempt's orphans are killed unless it succeeds" {
  var streams = Streams.create(".")
  _ = streams.play([:stdout("A")], code: 1)
  (text, code, survives) = each(("A", 0, true), ("A", 1, false), ("X", 0, false))
  Exec.orphans = [exec.Orphan { pid: 50, is_running: true, ignores_signals: true }]
  _ = streams.play([:stdout(text), :sleep(1s)], code: code)
  expect Exec.orphans.any(orphan => orphan.is_running) == survives
}

test "a crash whose processes can't be listed isn't one to retry" {
  Exec.adopts_orphans = false
  var streams = Streams.create(".")
  expect streams.play([], code: 1).outcome == :kill_failed(:invalid)
  expect Exec.signals.has(:kill)
}

test "half a line is dropped after a failed input, unless the filter succeeds" {
  Stdin.read.answer_next(:failed(:other))
  (pause, out) = each((1s, "a\nb"), (1h, "a\n"))
  Exec.register("convert", Script { steps: [:stdout("a\nb"), :sleep(pause)] })
  var streams = Streams.create(".")
  report = streams.attempt(exec.any_program("convert"), :by_lines("."))
  expect Stdout.out == out.bytes and report.bytes_written == 3 and report.bytes_new == out.size
}

test "an attempt whose last line can't be written is no success" {
  Stdout.write_unbuffered.answer_next(:failed(:full))
  Exec.register("convert", Script { steps: [:stdout("a")] })
  var streams = Streams.create(".")
  report = streams.attempt(exec.any_program("convert"), :by_lines("."))
  expect report.outcome is :output_failed(:lost(_)) and not streams.can_replay()
}
