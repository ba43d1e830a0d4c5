// Filters that act on what they read, for `with_repipe`.
import io
import server/scenarios

with scenarios

// A filter that streams, so that input and output are spooled at the same time. It doubles each
// byte as it comes, and crashes once it has doubled `count` of them.
fn double(count: Int = Int.max_value()) -> u8 {
  for _ in 0..count {
    match Stdin.read(1) {
      :ok(byte) => io.write_stdout(byte + byte) catch _ { return 1 }
      :closed => return 0
      else => return 1
    }
  }

  1
}

// Plays "crash3" and the like, which crash after that many bytes, "flaky", whose first attempt
// crashes after five, and "fixed".
pub fn doublers(program: Str) -> u8 {
  if program.trim_prefix("crash").to_int() is some(count) { return double(count) }
  if program == "flaky" and Exec.calls.size == 1 { double(5) } else { double() }
}

// Two filters that turn their input to capitals: "fixed", and "crash", which writes only the first.
pub fn capitals(program: Str) -> u8 {
  text = io.read_stdin().upper_ascii() catch _ { return 1 }
  io.write_stdout(if program == "fixed" { text } else { text.first_items(1) }) catch _ { return 1 }
  if program == "fixed" { 0 } else { 7 }
}

// Copies its input as it comes, and "crash" then fails.
pub fn copier(program: Str) -> u8 {
  while (io.read_stdin_chunk() catch _ { return 1 }) is some(piece) {
    io.write_stdout(piece) catch _ { return 1 }
  }

  if program == "crash" { 7 } else { 0 }
}
