// A stream's bytes so far, kept in a file so that the next attempt can go through them again.
import file_changes
import io
import ./budget { Budget }

// `size` counts the stream's bytes, and `position` is how far the current attempt has got in them.
// `is_whole` says that the file has all of them. `stream` is those bytes, for proofs.
pub type Spool {
  pub readonly file: io.File,
  pub readonly size: Size = 0,
  pub readonly position: Size = 0,
  pub readonly is_whole: Bool = true,
  pub readonly stream: ProofOnly<List<u8>> = proof_only([]),
}
  claim @position <= @size and @size == @stream.size
  claim @is_whole or @position == @size

// The file has no name, so the system frees it however this program ends.
pub fn Spool.create(folder: Path) -> Spool {
  claim if succeeds { result.size == 0 and result.is_whole }

  Spool { file: file_changes.create_unnamed(folder) }
}

// How many bytes the current attempt has yet to go through again.
pub fn Spool.backlog(self) -> Int { @size - @position }

// Goes back to the first byte, for a new attempt.
pub fn Spool.rewind(edit self) {
  proved require @is_whole
  claim @position == 0 and @stream == old @stream

  @position = 0
}

// Returns the next `count` bytes of the backlog.
pub fn Spool.replay(edit self, count: Int) -> List<u8> {
  proved require 0 < count <= @backlog()
  claim @stream == old @stream
  claim @position == old @position + if succeeds { count } else { 0 }
  claim if succeeds { result.size == count }
  claim if succeeds and io.holds(@file.name, @stream) {
    result == @stream[old @position..@position]
  }

  bytes = @file.read_exact(@position, count) else fail @file.error(:changed)
  @position += count
  bytes
}

// Adds bytes that no attempt has seen before. If they can't be kept, the stream goes on, and the
// spool is never whole again.
pub fn Spool.extend(edit self, bytes: [u8]) {
  proved require @backlog() == 0
  claim @stream == old @stream + bytes and @backlog() == 0
  claim @is_whole == (old @is_whole and io.File.write_at returned _)
  claim before io.File.write_at(_, at, data) {
    at == old @size and data == bytes and Budget.reserve(count: bytes.size) returned true
  }

  if @is_whole and not @save(bytes) {
    @is_whole = false

    // The attempt has no backlog, so nothing needs the file. At worst its space is freed at exit.
    @file.resize(0) catch _ {}
  }

  @size += bytes.size
  @position = @size
  @stream = proof_only(@stream + bytes)
}

fn Spool.save(self, bytes: [u8]) -> Bool {
  if not Budget.reserve(bytes.size) { return false }
  @file.write_at(@size, bytes) catch e {
    Budget.close("can't write the spool ({e.reason})")
    return false
  }

  true
}
