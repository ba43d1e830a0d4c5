// Decides when an attempt's output goes on: at once, or with --lines, when its line is complete.
import ./output
import ./spool { Spool }

// One attempt's output passes through a gate. What it still holds at the end is dropped with it.
pub type Gate { by_lines: Bool, held: List<u8> = [], pub readonly bytes_taken: Int = 0 }

pub fn Gate.new(by_lines: Bool) -> Gate { Gate { by_lines } }

pub fn Gate.is_holding(self) -> Bool { not @held.is_empty() }

// Takes the attempt's next piece of output.
pub fn Gate.pass(edit self, edit sent: Spool, piece: [u8]) {
  @bytes_taken += piece.size
  if not @by_lines { return output.forward(edit sent, piece) }

  // Bytes that have already gone out are never held, so a mismatch is found even in half a line.
  repeated = min(piece.size, sent.backlog())
  ready = if piece.find_last('\n') is some(at) { max(at + 1, repeated) } else { repeated }
  if ready > 0 { @release(edit sent, piece[..ready]) }
  @held.extend(piece[ready..])
}

// Forwards what's held, followed by `ending`. They share a write, so nothing comes between them.
pub fn Gate.release(edit self, edit sent: Spool, ending: [u8]) {
  @held.extend(ending)
  output.forward(edit sent, @held)
  @held.clear()
}
