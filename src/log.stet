// Our messages on standard error. Its reader may stall, so they wait their turn in an outbox, and
// saying one never holds up the run.
import exec
import io
import net
import tasks
import unix { Stderr }

// How long the last messages may wait for their reader, once a stopping signal has come.
pub const last_chance = 5s

const changed = tasks.Notify.new()
const finished = tasks.Notify.new()

shared port Outbox = Unsent { open, post, first, remove_first, time_stalled }
default Outbox = Unsent {}

// With no `stream`, each line is written at once, however long that takes.
pub type Unsent {
  stream: net.ConnId? = none,
  lines: Deque<List<u8>> = Deque(),
  stalled_at: MonotonicTime? = none,
}

fn Unsent.open(edit self, stream: net.ConnId) { @stream = stream }

pub fn Unsent.post(edit self, line: [u8]) {
  claim if old @stream is not none { Stderr.write never called }

  stream = @stream else {
    _ = Stderr.write(line)
    return
  }

  var sent = 0
  if @lines.is_empty() {
    if Net.write_some(stream, line) is :sent(count) { sent = count }
    if sent == line.size { return }
    @stalled_at = Clock.monotonic()
  }

  @lines.push_back(copy line[sent..])
  changed.wake_all()
}

fn Unsent.first(self) -> List<u8>? { copy @lines.first() }

fn Unsent.remove_first(edit self) {
  _ = @lines.pop_front()
  if @lines.is_empty() { @stalled_at = none }
  changed.wake_all()
}

// How long there have been lines waiting, or none if there aren't any.
fn Unsent.time_stalled(self) -> Duration? { Clock.monotonic() - try @stalled_at }

// The filter shares our standard error, so each of our lines says whose it is.
pub fn say(message: Str) { Outbox.post(as_printed("repipe: {message}")) }

// What `io.print_error` would write, with control characters escaped and a newline at the end.
pub fn as_printed(text: Str) -> List<u8> {
  var capture = Capture {}
  with Stderr = edit capture { io.print_error(text) }
  capture.bytes
}

type Capture { bytes: List<u8> = [] }

Capture is Stderr {
  fn write(edit self, bytes: [u8]) -> Stderr.write {
    @bytes.extend(bytes)
    :done
  }
}

// Waits until the messages so far have been taken, they've waited for `patience` or the task is
// canceled. Returns whether they've been taken.
pub fn catch_up(patience: Duration) -> Bool {
  waited = Outbox.time_stalled() else return true
  changed.wait_until(patience - waited, () => Outbox.time_stalled() is none)
}

// Waits for the last messages, before the program ends.
pub fn flush() {
  if not catch_up(forever) { _ = tasks.uncanceled(last_chance, () => catch_up(forever)) }
}

// Delivers the messages while `work` runs, even after a signal, and then flushes them.
pub fn deliver_during<R: Owned>(work: fn() -> R) -> R {
  :ok(stream) = Exec.standard_stream(:error) else return work()
  Outbox.open(stream)
  tasks.cancel_when(
    () => {
      result = work()
      flush()
      finished.wake_all()
      result
    },
    () => tasks.uncanceled(forever, () => tasks.cancel_on_wake(finished, () => deliver(stream))),
  )
}

// Each line is a write of its own, so that a pipe doesn't mix it with the filter's. One that fails
// is dropped, since there's nowhere left to report it.
fn deliver(stream: net.ConnId) {
  while changed.wait_for_item(() => Outbox.first()) is :ok(line) {
    _ = net.write_counted(stream, line, forever)
    Outbox.remove_first()
  }
}
