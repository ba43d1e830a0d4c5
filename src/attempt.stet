// One attempt: a filter is fed its input while its output is checked and forwarded. The two
// directions run in separate tasks, so that neither can hold up the other.
import exec
import io
import system
import tasks
import ./filter { Ending, Filter, PipeError }
import ./idle
import ./input { Input, InputError }
import ./lines { Gate }
import ./log
import ./outage { Outage, OutageState }
import ./output { Mismatch, OutputError }
import ./overtime { Policy }
import ./scratch
import ./spool { Spool }

// What outlasts an attempt: the input so far, and the output that has been forwarded.
pub type Streams { feeder: Feeder, pub readonly sent: Spool }
  claim every method {
    @feeder.input.spool.stream.starts_with(old @feeder.input.spool.stream)
  }

// The feeding task's state. `bytes_fed` and `error` are about the current attempt.
type Feeder { input: Input, bytes_fed: Int = 0, error: InputError? = none }
  // What one attempt was fed is still there for the next.
  claim every method { @input.spool.stream.starts_with(old @input.spool.stream) }

pub type Outcome =
  | ended(Ending)
  | mismatch(Mismatch)
  | input_failed(InputError)
  | output_failed(OutputError)
  | pipe_failed(PipeError)
  | kill_failed(system.FsError)

// Where an attempt stopped: how much the filter read, how much of its output was accepted, and how
// much of that was new.
pub data Report { outcome: Outcome, bytes_read: Int, bytes_written: Int, bytes_new: Int }

pub fn Streams.create(spool_folder: Path) -> Streams {
  Streams { feeder: Feeder { input: Input.create(spool_folder) }, sent: Spool.create(spool_folder) }
}

pub fn Streams.of(take input: Input, take sent: Spool) -> Streams {
  Streams { feeder: Feeder { input }, sent }
}

pub fn Streams.input(self) -> read Input { @feeder.input }

pub fn Streams.size(self) -> Int { @feeder.input.spool.size + @sent.size }

pub fn Streams.save_rest_of_input(edit self) { @feeder.input.save_rest() }

// Whether every byte so far has been kept, both to feed and to check another attempt.
pub fn Streams.can_replay(self) -> Bool { @feeder.input.spool.is_whole and @sent.is_whole }

pub spec fn Streams.forwarded(self) -> [u8] { @sent.stream }

spec fn has_input_failed() -> Bool {
  any Feeder.feed(_, _) failed e { e is not :canceled }
}

// With --lines, only a success, a failed write or a line that can't be read back leaves a line
// unfinished.
pub spec fn may_end_in_a_line(outcome: Outcome) -> Bool {
  outcome is :ended(:exited(0)) | :output_failed(:lost(_) | :unreadable_line(_))
}

// Fails only if the filter can't be started.
pub fn Streams.attempt(
  edit self,
  command: exec.Command,
  mode: lines.Mode = :at_once,
  policy: Policy = :long_lines_only,
) -> Report {
  proved require @can_replay()

  // A filter only starts once both the input and the output are back at their first byte.
  claim before Filter.start(_) { Input.rewind called and Spool.rewind.calls.size == 2 }

  // The outcome is the relay's own, except that a failed input is blamed for a filter that didn't
  // finish. So it never hides a success, a mismatch or lost output.
  claim if succeeds {
    last relay returned relayed
      and (result.outcome == relayed
        or result.outcome is :input_failed(_)
          and relayed is not :ended(:exited(0)) | :mismatch(_) | :output_failed(_))
  }

  // The input is only blamed if it failed, so that can't cost a crash its retry.
  claim if succeeds and result.outcome is :input_failed(_) { has_input_failed() }

  // A failed input is never retried, since a socket that was reset looks next time as if it ended.
  claim if succeeds and result.outcome is :ended(ending) and ending != :exited(0) {
    not has_input_failed()
  }

  // What goes downstream only ever continues what went before, and all of it is written unless the
  // output fails.
  claim if fails or result.outcome is not :output_failed(:lost(_)) or @sent.is_whole {
    io.printed() is some(printed) and @sent.stream == old @sent.stream + printed
  }

  // After a success, all that has gone downstream is exactly this attempt's output.
  claim if succeeds and result.outcome is :ended(:exited(0)) and scratch.reads_back() {
    @sent.stream == filter.output_so_far()
  }

  claim if lines.are_held_back(mode) and (fails or not may_end_in_a_line(result.outcome)) {
    lines.adds_whole_lines(old @sent.stream, @sent.stream)
  }

  // The filter's input stays open until all of ours was fed, or it has succeeded or been killed.
  claim before Net.close(_) {
    Input.next returned none or relay returned :ended(:exited(0)) or filter.has_been_killed()
  }

  claim if succeeds and result.outcome is not :ended(:exited(0)) { filter.has_been_killed() }

  // Another attempt can only follow if each kept file was still as long as its stream at the end.
  claim if succeeds and @can_replay() {
    Filter.count_unread returned _
      and after Filter.count_unread(_) returned _ {
        @feeder.input.spool.is_measured() and @sent.is_measured()
      }
  }

  // An input that has ended is only replayed.
  claim if old @feeder.input.has_ended { @feeder.input.has_ended and Stdin.read never called }

  // There's one filter, and nothing else uses its pipes.
  claim Filter.start.calls.size <= 1
  claim never uses Filter.write except [Feeder.feed]
  claim never uses Net except [Filter.read, Filter.write, Net.close, Filter.count_unread, log.say]

  @feeder.rewind()
  @sent.rewind()
  already_sent = @sent.size

  var gate = Gate.new(mode, policy)
  running = Filter.start(command)
  relayed = with Outage = OutageState.new() {
    tasks.cancel_when_with(
      edit @feeder,
      () => relay(running, edit gate, edit @sent),
      (edit feeder) => feeder.run(running),
    )
  }

  gate.drop_line()
  outcome: Outcome = match relayed {
    :ended(:exited(0)) | :mismatch(_) | :output_failed(_) => relayed
    else => if @feeder.error is some(e) { :input_failed(e) } else { relayed }
  }

  unread = if outcome is :ended(_) { running.finish() } else { running.stop() }
  report = Report {
    outcome,
    bytes_read: @feeder.bytes_fed - unread,
    bytes_written: match outcome {
      :mismatch(:differs(offset)) => offset
      :output_failed(:unreadable_spool(_)) => @sent.position
      else => gate.bytes_taken
    },
    bytes_new: @sent.size - already_sent,
  }

  @feeder.input.check_size()
  @sent.check_size()
  report
}

// Forwards the filter's output, and then waits for it to end.
fn relay(running: Filter, edit gate: Gate, edit sent: Spool) -> Outcome {
  proved require sent.position == 0 and gate.held().is_empty()
  claim result is not :input_failed(_)

  // Each piece that's read is handed on once, before the next is read.
  claim before Gate.pass(_, _, bytes) { last Filter.read returned some(piece) and bytes == piece }
  claim before Gate.pass(_, _, _) { Filter.read.calls.size == Gate.pass.calls.size + 1 }
  claim before Filter.read(_, _) { Filter.read.calls.size == Gate.pass.calls.size }

  // Only a crash cuts the output short, and a crash is only reported once the kill has worked.
  claim before Filter.read(_, counted) { counted <= 0 or filter.has_crashed() }
  claim if result is :ended(ending) and ending != :exited(0) {
    filter.has_been_killed() and Filter.kill returned _
  }

  // A success means that the attempt's output was read to its end, and covers all that went out.
  claim if result is :ended(:exited(0)) {
    last Filter.read returned none and sent.position == sent.stream.size
  }

  // A mismatch ends the relay with the offset that was found, and nothing is forwarded after it.
  claim before output.forward(_, _, _) { output.forward never failed }
  claim every output.forward(_, _, _) failed e {
    if e is Mismatch(mismatch) { result == :mismatch(mismatch) }
  }

  claim if result is :mismatch(mismatch) {
    output.forward failed Mismatch(_)
      or mismatch == :ends_early(sent.position) and sent.position < sent.stream.size
  }

  // The ending is the filter's own, and what's printed is what the stream has grown by.
  claim if result is :ended(ending) { last Filter.wait returned some(seen) and ending == seen }
  claim if result is not :output_failed(:lost(_)) or sent.is_whole {
    io.printed() is some(printed) and sent.stream == old sent.stream + printed
  }

  claim if result is :ended(:exited(0)) and scratch.reads_back() {
    sent.stream == filter.output_so_far()
  }

  claim if lines.are_held_back(gate.mode) and not may_end_in_a_line(result) {
    lines.adds_whole_lines(old sent.stream, sent.stream)
  }

  // No complete line waits for more output, and a crash only drops the unfinished one.
  claim if result is :ended(_) and scratch.reads_back() {
    sent.stream[..sent.position] + gate.held() == filter.output_so_far()
      and not gate.held().has('\n')
  }

  claim before Filter.read(_, _) {
    every Gate.pass(left, _, _) returned _ { not left.held().has('\n') }
  }

  {
    var late_bytes = 0
    while outage.limit_wait(() => running.read(edit late_bytes)) is some(piece) {
      invariant io.printed() is some(printed) and sent.stream == old sent.stream + printed
      invariant gate.follows(sent)
        and not gate.held().has('\n')
        and identical(gate.mode, old gate.mode)
      invariant if scratch.reads_back() {
        sent.stream[..sent.position] + gate.held() == filter.output_so_far()
      }

      // A crash can come after any piece, so each has to leave the output at a line's end.
      invariant if lines.are_held_back(gate.mode) {
        lines.adds_whole_lines(old sent.stream, sent.stream)
      }

      // A write that began now would count as cut short, and a kept run couldn't be resumed.
      if tasks.is_canceled() { fail PipeError.canceled }
      gate.pass(edit sent, piece)
    }

    ending = outage.limit_wait(() => running.wait()) else fail PipeError.canceled
    if ending == :exited(0) and gate.is_holding() {
      if tasks.is_canceled() { fail PipeError.canceled }
      gate.release(edit sent, [])
    }

    if ending == :exited(0) { output.check_complete(sent) } else { running.kill() }
    Outcome.ended(ending)
  } catch e {
    match e {
      Mismatch(mismatch) => :mismatch(mismatch)
      OutputError(error) => :output_failed(error)
      PipeError(error) => :pipe_failed(error)
      system.FsError(reason) => :kill_failed(reason)
    }
  }
}

fn Feeder.rewind(edit self) {
  proved require @input.spool.is_whole

  @input.rewind()
  @bytes_fed = 0
  @error = none
}

// Runs beside the relay until that's done, and kills the filter's processes as soon as it crashes.
// If the input fails, the filter is left to finish with what it was given, and its own input stays
// open.
fn Feeder.run(edit self, running: Filter) {
  proved require @input.spool.position == 0
  claim if has_input_failed() { @error is not none } else { @error == old @error }
  claim if old @input.has_ended { @input.has_ended and Stdin.read never called }

  // A slow reader may keep the relay going long after a crash, and input can wait until then.
  tasks.cancel_when(() => @feed(running), () => { _ = running.kill_after_crash() }) catch e {
    if e is not :canceled {
      @error = e
      Outage.begin()
    }
  }

  @input.empty_spool_if_unneeded_during(() => {
    _ = running.kill_after_crash()
    idle.until_canceled()
  })
}

// Input is read only as fast as the filter takes it.
fn Feeder.feed(edit self, running: Filter) {
  proved require @input.spool.position == 0

  // Each piece goes to the filter in order, and the filter's input only ends when ours has.
  claim before Filter.write(_, bytes) { last Input.next returned some(piece) and bytes == piece }
  claim before Input.next(_) { Input.next.calls.size == Filter.write.calls.size }
  claim before Input.next(_) {
    every Filter.write(_, bytes) returned count { count >= bytes.size }
  }

  claim before Filter.close_input(_) { last Input.next returned none }
  claim every Input.next(_) failed e { fails InputError(passed) and passed == e }
  claim if old @input.has_ended { @input.has_ended and Stdin.read never called }

  // Together the pieces are the start of the stream, and all of it unless feeding is cut short.
  claim if scratch.reads_back() { @input.spool.stream.starts_with(input.given_so_far()) }
  claim if succeeds and scratch.reads_back() { @input.spool.stream == input.given_so_far() }

  while @input.next() is some(piece) {
    invariant if scratch.reads_back() {
      @input.spool.stream[..@input.spool.position] == input.given_so_far()
    }

    count = @input.empty_spool_if_unneeded_during(() => running.write(piece))
    @bytes_fed += count
    if count < piece.size { fail InputError.canceled }
  }

  running.close_input()
}
