// Decides when an attempt's output goes on: at once, or with --lines, when its line is complete.
import ./log
import ./output { OutputError }
import ./scratch { ScratchFile }
import ./spool { Spool }

const max_piece_bytes = 64 * 1024

// How long a line that has begun to go out may go on after a signal, as `as_cleanup` allows.
pub const time_to_finish = 5s

// A line has no limit, so one that's too long for memory waits in a file in `folder`.
pub type Mode = at_once | by_lines(folder: Path)

// One attempt's output passes through a gate. What it still holds at the end is dropped with it.
pub type Gate {
  mode: Mode,
  max_in_memory: Size,
  // The unfinished line is the first `bytes_on_disk` bytes of `file`, followed by `in_memory`.
  file: ScratchFile? = none,
  bytes_on_disk: Size = 0,
  in_memory: List<u8> = [],
  has_warned: Bool = false,
  pub readonly bytes_taken: Int = 0,
}

pub fn Gate.new(mode: Mode, max_in_memory: Size = 1024 * 1024) -> Gate {
  Gate { mode, max_in_memory }
}

pub fn Gate.is_holding(self) -> Bool { @bytes_on_disk > 0 or not @in_memory.is_empty() }

// Takes the attempt's next piece of output.
pub fn Gate.pass(edit self, edit sent: Spool, piece: [u8]) {
  @bytes_taken += piece.size
  :by_lines(folder) = copy @mode else return output.forward(edit sent, piece)

  // Bytes that have already gone out are never held, so a mismatch is found even in half a line.
  repeated = min(piece.size, sent.backlog())
  ready = if piece.find_last('\n') is some(at) { max(at + 1, repeated) } else { repeated }
  if ready > 0 { @release(edit sent, piece[..ready]) }

  @in_memory.extend(piece[ready..])
  if @in_memory.size <= @max_in_memory { return }

  // A full disk mustn't end the stream, or make memory grow with it.
  @move_to_disk(folder) catch e {
    if not @has_warned {
      log.say("can't hold back a long line ({e.reason}): forwarding it unfinished")
    }

    @has_warned = true
    @release(edit sent, [])
  }
}

// The file is no part of the spool, so the limit neither counts nor refuses it.
fn Gate.move_to_disk(edit self, folder: Path) {
  if @file is none { @file = ScratchFile.create(folder) }
  edit file = @file else panic("the file has been made")
  file.append(@bytes_on_disk, @in_memory)
  @bytes_on_disk += @in_memory.size
  @in_memory.clear()
}

// Forwards what's held, followed by `ending`. A line that's all in memory takes a single write.
pub fn Gate.release(edit self, edit sent: Spool, ending: [u8]) {
  @in_memory.extend(ending)
  if @file is some(file) {
    // A signal among these writes would leave half a line, so they get time to finish.
    as_cleanup(() => {
      forward_file(edit sent, file, @bytes_on_disk)
      output.forward(edit sent, @in_memory)
    })
  } else {
    output.forward(edit sent, @in_memory)
  }

  @file = none
  @bytes_on_disk = 0
  @in_memory.clear()
}

fn forward_file(edit sent: Spool, file: ScratchFile, size: Size) {
  var at = 0
  while at < size {
    count = min(size - at, max_piece_bytes)
    piece = file.read(at, count) catch e { fail OutputError.unreadable_line(e) }
    output.forward(edit sent, piece)
    at += count
  }
}
