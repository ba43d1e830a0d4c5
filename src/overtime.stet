// What a write to standard output gets after a stopping signal.
//
//   The write                                        may go on for
//   any, in a run with DIR                           the overtime
//   those of a line from the disk, with no DIR       the overtime, and then as any other
//   any other                                        2 seconds, if part of it has been written
//
// A write that's cut short leaves DIR not resumable, and a line that takes several would be left in
// half. The 2 seconds are `io.write_stdout`'s own.
import io
import system
import tasks
import ./idle

const overtime = 5s

const signaled = tasks.Notify.new()

// Which of a run's writes get the overtime.
pub type Policy = every_write | long_lines_only

pub fn Policy.of(has_dir: Bool) -> Policy {
  if has_dir { :every_write } else { :long_lines_only }
}

// How long a run that's stopping has to allow for its write. Only with --lines can one get both the
// overtime and the 2 seconds.
pub fn time_to_finish(by_lines: Bool) -> Duration {
  if by_lines { overtime + 5s } else { 5s }
}

// Runs `writes`, which forwards a piece or a line. They share one overtime, if they get any.
pub fn Policy.run<E>(self, is_long_line: Bool, writes: fn() fails E) fails E {
  if self is :every_write or is_long_line { delay_cancel(writes) } else { writes() }
}

// Makes one of the writes inside `run`.
pub fn Policy.write(self, bytes: [u8]) {
  claim if succeeds { io.printed() == bytes }
  claim before Stdout.write_unbuffered(data, _) { data == bytes }
  claim Stdout.write_unbuffered.calls.size <= 1
  claim if fails {
    Stdout.write_unbuffered called and not Stdout.write_unbuffered returned :done
  }

  if self is :long_lines_only { return io.write_stdout(bytes) }

  // A cancel only gets here when the overtime is up, so the write gets no more.
  reason: system.FsError = match Stdout.write_unbuffered(bytes, 0) {
    :done => return
    :failed(cause) => cause
    :torn(_) | :canceled | :timed_out => :canceled
    :malformed => :other
  }

  fail io.Error { path: "standard output", reason }
}

// Runs `writes`, which a cancel only reaches once the overtime has passed. `as_cleanup` would do
// the same, but when its time runs out the runtime prints a message.
fn delay_cancel<E>(writes: fn() fails E) fails E {
  // Nothing behind the shield can see a cancel, so a second task stays outside to announce it.
  tasks.cancel_when(() => run_shielded(writes), announce_cancel)
}

fn announce_cancel() {
  idle.until_canceled()
  signaled.wake_all()
}

// This is `inline` so that proofs can still follow `writes`, which is several closures deep by now.
inline fn run_shielded<E>(writes: fn() fails E) fails E {
  // An earlier cancel has been announced already, with nobody listening.
  was_signaled = tasks.is_canceled()

  // `uncanceled` keeps the signal's cancel out, and `cancel_when` brings ours in its place.
  tasks.uncanceled(forever, () => tasks.cancel_when(writes, () => wait_out_overtime(was_signaled)))
}

fn wait_out_overtime(was_signaled: Bool) {
  if was_signaled or signaled.wait() is :woke { _ = tasks.sleep(overtime) }
}
