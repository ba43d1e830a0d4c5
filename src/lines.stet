// Decides when an attempt's output goes on: at once, or with --lines, when its line is complete.
import io
import ./log
import ./output { Mismatch, OutputError }
import ./overtime { Policy }
import ./scratch { AppendError, ScratchFile }
import ./sizes { max_piece_bytes }
import ./spool { Spool }

// A line that's too long for memory waits in a file in `folder`.
pub type Mode = at_once | by_lines(folder: Path)

// One attempt's output passes through a gate. What it still holds at the end is dropped.
pub type Gate {
  pub readonly mode: Mode,
  policy: Policy,
  max_in_memory: Size,
  // The unfinished line is the first `bytes_on_disk` bytes of `file`, followed by `in_memory`.
  file: ScratchFile? = none,
  bytes_on_disk: Size = 0,
  in_memory: List<u8> = [],
  has_warned: Bool = false,
  pub readonly bytes_taken: Int = 0,
}
  claim @bytes_on_disk == if @file is some(file) { file.contents.size } else { 0 }
  claim if @file is some(file) { not file.is_kept }
  claim every method { identical(@mode, old @mode) }

pub spec fn Gate.held(self) -> [u8] {
  if @file is some(file) { file.contents + @in_memory } else { @in_memory }
}

// Only --lines holds bytes back, and only those beyond all that has been forwarded.
pub spec fn Gate.follows(self, sent: Spool) -> Bool {
  @held().is_empty() or @mode is :by_lines(_) and sent.position == sent.size
}

// Whether `later` has gained nothing on `earlier`, or ends with a newline.
pub spec fn adds_whole_lines(earlier: [u8], later: [u8]) -> Bool {
  later.size == earlier.size or later.size > 0 and later[later.size - 1] == '\n'
}

// Whether --lines is on, and neither the limit nor the disk has refused a long line.
pub spec fn are_held_back(mode: Mode) -> Bool {
  mode is :by_lines(_) and Gate.move_to_disk never failed
}

pub fn Gate.new(mode: Mode, policy: Policy, max_in_memory: Size = 1024 * 1024) -> Gate {
  Gate { mode, policy, max_in_memory }
}

pub fn Gate.is_holding(self) -> Bool {
  claim result == not @held().is_empty()

  @bytes_on_disk > 0 or not @in_memory.is_empty()
}

// Takes the attempt's next piece of output.
pub fn Gate.pass(edit self, edit sent: Spool, piece: [u8]) {
  proved require @follows(sent)
  claim if succeeds { @follows(sent) }

  // Each byte has been accepted or is held, in order, and what's printed is what was added.
  claim if succeeds and scratch.reads_back() {
    sent.stream[..sent.position] + @held()
      == (old sent).stream[..old sent.position] + (old self).held() + piece
  }

  claim if not fails OutputError(:lost(_)) or sent.is_whole {
    io.printed() is some(printed) and sent.stream == old sent.stream + printed
  }

  // Without --lines, each piece goes on as it is.
  claim if @mode is :at_once { output.forward.calls.size == 1 }
  claim before output.forward(_, bytes, _) { (old self).mode is :by_lines(_) or bytes == piece }

  // The disk is only needed for a line that's too long for memory.
  claim before Gate.move_to_disk(gate, _) { gate.in_memory.size > gate.max_in_memory }

  // A complete line is never held, and an unfinished one is never forwarded.
  claim if succeeds and not (old self).held().has('\n') { not @held().has('\n') }
  claim if are_held_back(@mode) {
    fails OutputError(:lost(_) | :unreadable_line(_))
      or adds_whole_lines(old sent.stream, sent.stream)
  }

  // A mismatch is one that `forward` found, and it's the last thing that happens.
  claim before output.forward(_, _, _) { output.forward never failed }
  claim if succeeds { output.forward never failed }
  claim every output.forward(_, _, _) failed e {
    if e is Mismatch(found) { fails Mismatch(passed) and passed == found }
  }

  claim if fails Mismatch(_) { output.forward failed Mismatch(_) }

  @bytes_taken += piece.size
  match copy @mode {
    :at_once => @policy.run(is_long_line: false, () => output.forward(edit sent, piece, @policy))
    :by_lines(folder) => @pass_lines(edit sent, piece, folder)
  }
}

// Forwards the lines that `piece` completes, and holds the rest.
fn Gate.pass_lines(edit self, edit sent: Spool, piece: [u8], folder: Path) {
  proved require @follows(sent) and @mode is :by_lines(_)

  // Bytes that have already gone out are never held, so a mismatch is found even in half a line.
  repeated = min(piece.size, sent.backlog())
  ready = if piece.find_last('\n') is some(at) { max(at + 1, repeated) } else { repeated }
  if ready > 0 { @release(edit sent, piece[..ready]) }

  @in_memory.extend(piece[ready..])
  if @in_memory.size <= @max_in_memory { return }

  // Neither the limit nor a full disk may end the stream, or make memory grow with it.
  sent.empty_if_unneeded()
  @move_to_disk(folder) catch e {
    reason = match e {
      :over_limit => "it doesn't fit the spool limit"
      :failed(error) => "{error.reason}"
    }

    if not @has_warned {
      log.say("can't hold back a long line ({reason}): forwarding it unfinished")
    }

    @has_warned = true
    @release(edit sent, [])
  }
}

fn Gate.move_to_disk(edit self, folder: Path) {
  claim @held() == (old self).held()
  claim if fails { ScratchFile.create failed _ or ScratchFile.append failed _ }

  if @file is none {
    @file = ScratchFile.create(folder) catch e { fail AppendError.failed(e) }
  }

  edit file = @file else panic("the file has been made")
  file.append(@bytes_on_disk, @in_memory)
  @bytes_on_disk += @in_memory.size
  @in_memory.clear()
}

// Forwards what's held, followed by `ending`. A line that's all in memory takes a single write.
pub fn Gate.release(edit self, edit sent: Spool, ending: [u8]) {
  proved require @follows(sent)
  claim if succeeds { @held().is_empty() }
  claim if succeeds {
    sent.position == old sent.position + (old self).held().size + ending.size
  }

  claim if succeeds { sent.size == max(old sent.size, sent.position) }
  claim if succeeds and scratch.reads_back() {
    sent.stream[..sent.position]
      == (old sent).stream[..old sent.position] + (old self).held() + ending
  }

  claim if not fails OutputError(:lost(_)) or sent.is_whole {
    io.printed() is some(printed) and sent.stream == old sent.stream + printed
  }

  claim if succeeds and ending.ends_with("\n") { adds_whole_lines(old sent.stream, sent.stream) }
  claim if fails and not fails OutputError(:lost(_) | :unreadable_line(_)) {
    sent.size == old sent.size and (old self).held().is_empty()
  }

  claim if succeeds { output.forward never failed }
  claim every output.forward(_, _, _) failed e {
    if e is Mismatch(found) { fails Mismatch(passed) and passed == found }
  }

  claim if fails Mismatch(_) { output.forward failed Mismatch(_) }

  @in_memory.extend(ending)
  @policy.run(is_long_line: @file is not none, () => {
    if @file is some(file) { forward_file(edit sent, file, @bytes_on_disk, @policy) }
    output.forward(edit sent, @in_memory, @policy)
  })

  @drop_line()
}

// Forgets what's held, and gives back its room on the disk.
pub fn Gate.drop_line(edit self) {
  claim @held().is_empty()

  if edit @file is some(file) { file.clear() }
  @file = none
  @bytes_on_disk = 0
  @in_memory.clear()
}

fn forward_file(edit sent: Spool, file: ScratchFile, size: Size, policy: Policy) {
  proved require size == file.contents.size and (size == 0 or sent.position == sent.size)
  claim succeeds or fails OutputError(:lost(_) | :unreadable_line(_))
  claim output.forward never failed Mismatch(_)
  claim if succeeds { output.forward never failed }
  claim if succeeds {
    sent.position == old sent.position + size and sent.size == old sent.size + size
  }

  claim if succeeds and scratch.reads_back() { sent.stream == old sent.stream + file.contents }
  claim if not fails OutputError(:lost(_)) or sent.is_whole {
    io.printed() is some(printed) and sent.stream == old sent.stream + printed
  }

  var at = 0
  while at < size {
    invariant 0 <= at <= size
      and sent.position == old sent.position + at
      and sent.size == old sent.size + at
    invariant io.printed() is some(printed) and sent.stream == old sent.stream + printed
    invariant if scratch.reads_back() { sent.stream == old sent.stream + file.contents[..at] }

    count = min(size - at, max_piece_bytes)
    piece = file.read(at, count) catch e { fail OutputError.unreadable_line(e) }
    output.forward(edit sent, piece, policy)
    at += count
  }
}
