// The file of a spool or a held line, with a record for proofs of what has been written to it. Each
// method claims the calls that it makes on the real file, so the record can't say more than was
// done.
import file_changes
import io
import system
import unix { FileControl }
import ./budget { Budget }

// The file begins with `contents`. A write that failed may have left more after that, but no
// more than it has `reserved` of the budget.
//
// Others can cut a kept file short, so that's written through `appender`, which only adds to its
// end. A cut then shows in its size for good, and never turns into zeros.
pub type ScratchFile {
  pub readonly on_disk: io.File,
  pub readonly is_kept: Bool = false,
  appender: system.OpenFile? = none,
  pub readonly reserved: Size = 0,
  pub readonly contents: ProofOnly<List<u8>> = proof_only([]),
}
  claim @is_kept == (@appender is not none)
  claim @contents.size <= @reserved
  claim every method except [append] { (old @contents).starts_with(@contents) }
  claim every method {
    identical(@on_disk, old @on_disk) and @is_kept == old @is_kept
  }

pub type AppendError = over_limit | failed(io.Error)

// What the proofs assume of the disk: each read so far returned the bytes that were written there.
pub spec fn reads_back() -> Bool {
  every ScratchFile.read(scratch, at, count) returned bytes {
    0 <= at <= at + count <= scratch.contents.size and bytes == scratch.contents[at..at + count]
  }
}

// The file has no name, so the system frees it however this program ends.
pub fn ScratchFile.create(folder: Path) -> ScratchFile {
  claim if succeeds { result.contents.is_empty() }
  claim never uses files except [file_changes.create_unnamed]

  ScratchFile { on_disk: file_changes.create_unnamed(folder) }
}

// Takes a file that is to outlast this program, and in which earlier runs left `size` bytes. The
// record has zeros in their place, so a claim about a resume has to be proved for any contents.
pub fn ScratchFile.keep(
  folder: io.Folder,
  name: Str,
  take on_disk: io.File,
  size: Size,
) -> ScratchFile {
  claim if succeeds { result.is_kept and result.contents.size == size }
  claim never uses files except [FileControl.open_append]

  appender = match FileControl.open_append(folder.handle.entry(name), 0o600) {
    :ok(opened) => opened
    :failed(reason) => fail on_disk.error(reason)
  }

  spec zeros = range_list(0, size).map(_ => u8(0))
  ScratchFile { on_disk, is_kept: true, appender, reserved: size, contents: proof_only(zeros) }
}

pub fn ScratchFile.read(self, at: Int, count: Int) -> List<u8> {
  proved require 0 <= at <= at + count <= @contents.size
  claim if succeeds { result.size == count }
  claim if succeeds {
    last io.File.read_exact returned some(bytes) and result == bytes
  }

  claim before io.File.read_exact(file, offset, size) {
    identical(file, @on_disk) and offset == at and size == count
  }

  claim never uses files except [io.File.read_exact]

  @on_disk.read_exact(at, count) else fail @on_disk.error(:changed)
}

// The caller knows where the end is, which saves asking the system.
pub fn ScratchFile.append(edit self, end: Size, bytes: [u8]) {
  proved require end == @contents.size
  claim @contents == if succeeds { old @contents + bytes } else { old @contents }
  claim if succeeds {
    io.File.write_at returned _ or FileControl.append returned :done
  } else {
    Budget.reserve returned false
      or io.File.write_at failed _
      or FileControl.append returned :failed(_)
  }

  claim before io.File.write_at(file, at, data) {
    identical(file, old @on_disk) and at == end and data == bytes
  }

  claim before FileControl.append(file, data) {
    (old self).appender is some(appender) and identical(file, appender) and data == bytes
  }

  claim FileControl.append.calls.size <= 1

  // Every byte that goes to the disk has been counted toward the limit, just once.
  claim before Budget.reserve(count) { count == bytes.size and Budget.reserve never called }
  claim @reserved == old @reserved + if Budget.reserve returned true { bytes.size } else { 0 }
  claim before io.File.write_at(_, _, data) { Budget.reserve(count: data.size) returned true }
  claim before FileControl.append(_, data) { Budget.reserve(count: data.size) returned true }

  // A write at an offset would fill a cut with zeros, and give the file the right size again.
  claim if @is_kept { io.File.write_at never called }
  claim never uses files except [io.File.write_at, FileControl.append]

  if not Budget.reserve(bytes.size) { fail AppendError.over_limit }
  @reserved += bytes.size

  if @appender is some(appender) {
    if FileControl.append(appender, bytes) is :failed(reason) {
      fail AppendError.failed(@on_disk.error(reason))
    }
  } else {
    @on_disk.write_at(end, bytes) catch e { fail AppendError.failed(e) }
  }

  @contents = proof_only(@contents + bytes)
}

// Gives the file's space back. At worst, that happens at exit.
pub fn ScratchFile.clear(edit self) {
  proved require not @is_kept
  claim @contents.is_empty()

  // The budget gets back just what this file took, and only once that has left the disk.
  claim before Budget.release(count) {
    count == old @reserved and Budget.release never called and io.File.resize(size: 0) returned _
  }

  claim after io.File.resize(_, _) returned _ { Budget.release called }
  claim @reserved == if Budget.release called { 0 } else { old @reserved }

  @contents = proof_only([])
  @on_disk.resize(0) catch _ { return }
  Budget.release(@reserved)
  @reserved = 0
}
