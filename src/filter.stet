// One running copy of the user's command, and the pipes that lead to it.
import exec
import net
import system
import tasks
import ./family
import ./idle
import ./log
import ./sizes { max_piece_bytes }

// It takes root to make a pipe hold more than this.
const max_pipe_bytes = 1024 * 1024

// How long a filter has to clean up, between SIGTERM and SIGKILL.
pub const grace = 2s

// `input_reader` is a copy of the filter's own end of its input. What's left in it afterward tells
// exactly how much the filter read. It also means that a filter that closes its input looks like
// one that has paused: writes wait, and never fail.
pub type Filter {
  child: exec.Child,
  input_reader: net.Conn,
  input_writer: net.Conn,
  output: net.ConnId,
}

pub type Ending = exited(Int) | killed(Int)
pub type StartError = not_runnable | failed(system.FsError)
pub type PipeError = canceled | broken

pub fn Filter.start(command: exec.Command) -> Filter {
  (input_reader, input_writer) = match Exec.pipe() {
    :ok(reader, writer) => (reader, writer)
    :failed(reason) => fail StartError.failed(reason)
  }

  options = exec.Start {
    input: :conn(input_reader.id()),
    output: :pipe,
    error: :inherit,
    passes_inherited_fds: true,
    // A group of its own can be signaled all at once. With only a group, it would be suspended for
    // good if it touched the terminal, but in a session it gets an error.
    group: :new_session,
  }

  child = match exec.start(command, options) {
    :started(started) => started
    :not_runnable => fail StartError.not_runnable
    :failed(reason) => fail StartError.failed(reason)
  }

  // This keeps its group's id valid after it ends, and lets several tasks ask how it ended.
  Exec.defer_reaping(child, true)
  output = Exec.stream(child, :output) else panic("the output is a pipe")
  Filter { child, input_reader, input_writer, output }
}

// Returns how many bytes went into the pipe, which is all of them unless the task is canceled.
pub fn Filter.write(self, bytes: [u8]) -> Int {
  claim before net.write_counted(pipe, data, _) { identical(pipe, @input_writer) and data == bytes }
  claim net.write_counted.calls.size == 1
  claim last net.write_counted returned (_, count) and result == count

  net.write_counted(@input_writer, bytes, forever).1
}

pub fn Filter.close_input(self) { Net.close(@input_writer) }

// All the output that has been read so far.
pub spec fn output_so_far() -> [u8] {
  Filter.read.calls.flat_map(call => if call.result is some(some(piece)) { piece } else { [] })
}

// Whether a kill of all its processes has run to its end.
pub spec fn has_been_killed() -> Bool {
  Exec.signal(kind: :kill, group: true) called and (family.kill returned _ or family.kill failed _)
}

pub spec fn has_crashed() -> Bool {
  any Filter.wait(_) returned some(ending) { ending != :exited(0) }
}

// Returns its next output, or none at the end. After a success that's when the pipe closes, as in
// any pipeline. After a crash, a process that we can't kill may hold it open and keep writing. So
// then it's when the pipe is empty, or `late_bytes` has counted all that it could have held.
pub fn Filter.read(self, edit late_bytes: Int) -> List<u8>? {
  // A pause is never taken for the end.
  claim if succeeds and result is none {
    Net.read returned :closed
      or Net.read_some returned :closed
      or has_crashed()
      or old late_bytes > 0
  }

  claim if late_bytes > 0 { old late_bytes > 0 or has_crashed() }

  // What's taken from the pipe is returned, whole and unchanged.
  claim before Net.read(pipe, into, _) { identical(pipe.id(), @output) and into.is_empty() }
  claim every Net.read(_, into, _) returned outcome {
    if outcome is :ok(_) { succeeds and result is some(piece) and piece == into }
  }

  claim every Net.read_some(_, into, _) returned outcome {
    if outcome is :ok(count) and count > 0 { succeeds and result is some(piece) and piece == into }
  }

  claim if succeeds and result is not none {
    Net.read returned :ok(_) or Net.read_some returned :ok(_)
  }

  claim Net.read.calls.size <= 1 and Net.read_some.calls.size <= 1

  if late_bytes >= max_pipe_bytes { return none }

  // After a crash, its other processes are killed first, so that they can't add to the pipe. The
  // race is skipped too, since a writer that can't be killed could win it forever, uncounted.
  var is_killed = false
  if Exec.has_ended(@child) and @wait() != :exited(0) { is_killed = @kill_after_crash() }

  var piece = List<u8>()
  if not is_killed {
    (outcome, crashed) =
      tasks.race(() => Net.read(@output, edit piece, max_piece_bytes), () => @kill_after_crash())
    match outcome {
      :ok(_) => return piece
      :closed => return none
      :malformed => fail PipeError.broken
      :timed_out | :canceled => if not crashed or tasks.is_canceled() { fail PipeError.canceled }
    }
  }

  // It has crashed, so only what's in the pipe already is read.
  match Net.read_some(@output, edit piece, max_piece_bytes) {
    :ok(0) | :closed => none
    :ok(count) => {
      late_bytes += count
      piece
    }
    :broken => fail PipeError.broken
  }
}

// Waits for it to end, or returns none if the task is canceled.
pub fn Filter.wait(self) -> Ending? {
  claim if result is some(:exited(code)) {
    last exec.wait_for_end returned :exited(seen) and code == seen
  }

  claim if result is some(:killed(signal)) {
    last exec.wait_for_end returned :killed(seen) and signal == seen
  }

  claim Exec.signal never called

  match exec.wait_for_end(@child) {
    :exited(code) => Ending.exited(code)
    :killed(signal) => Ending.killed(signal)
    :timed_out => none
    :gone => panic("the filter is only reaped by finish or stop")
  }
}

// Kills every process that it started, even if the task is canceled.
pub fn Filter.kill(self) {
  claim has_been_killed()

  tasks.uncanceled(forever, () => family.kill(@child))
}

// Waits for it to crash, kills every process that it started, and returns true. If it succeeds
// instead, this waits on. Returns false if the task is canceled first.
pub fn Filter.kill_after_crash(self) -> Bool {
  claim before Filter.kill(_) { has_crashed() }
  claim if not result { Exec.signal never called }

  ending = @wait() else return false
  if ending == :exited(0) {
    idle.until_canceled()
    return false
  }

  @kill() catch _ {}  // The relay tries again before the attempt ends, and reports a failure.
  true
}

// Releases a filter that has ended, and returns how many bytes it left unread.
pub fn Filter.finish(take self) -> Int {
  Exec.defer_reaping(@child, false)
  _ = tasks.uncanceled(forever, () => exec.wait_for_end(@child))
  @count_unread()
}

// Ends a filter that may still be running, and returns how many bytes it left unread.
pub fn Filter.stop(take self) -> Int {
  // Its input stays open until it's dead, or it could take a part of the stream for the whole.
  claim before Filter.close_input(_) { has_been_killed() }
  claim has_been_killed()

  tasks.uncanceled(grace, () => {
    family.terminate(@child)
    _ = @wait()
  })

  @kill() catch reason {
    log.say("some of the filter's processes may still be running: {reason}")
  }

  @count_unread()
}

// With no writer left, these reads don't wait.
fn Filter.count_unread(self) -> Int {
  @close_input()
  Net.close(@output)
  var unread = List<u8>()
  while Net.read_some(@input_reader, edit unread, max_piece_bytes) is :ok(count) and count > 0 {}
  unread.size
}
