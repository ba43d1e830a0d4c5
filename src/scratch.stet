// A spool's file, with a record for proofs of what has been written to it. Each method claims the
// calls that it makes on the real file, so the record can't say more than was done.
import file_changes
import io

// The file begins with `contents`. A write that failed may have left more after that.
pub type ScratchFile {
  pub readonly on_disk: io.File,
  pub readonly is_kept: Bool = false,
  pub readonly contents: ProofOnly<List<u8>> = proof_only([]),
}
  claim every method except [append] { (old @contents).starts_with(@contents) }
  claim every method {
    identical(@on_disk, old @on_disk) and @is_kept == old @is_kept
  }

// What the proofs assume of the disk: each read so far returned the bytes that were written there.
pub spec fn reads_back() -> Bool {
  every ScratchFile.read(scratch, at, count) returned bytes {
    0 <= at <= at + count <= scratch.contents.size and bytes == scratch.contents[at..at + count]
  }
}

// The file has no name, so the system frees it however this program ends.
pub fn ScratchFile.create(folder: Path) -> ScratchFile {
  claim if succeeds { result.contents.is_empty() }
  claim never uses files except [file_changes.create_unnamed]

  ScratchFile { on_disk: file_changes.create_unnamed(folder) }
}

// Takes a file that is to outlast this program, and in which earlier runs left `size` bytes. The
// record has zeros in their place, so a claim about a resume has to be proved for any contents.
pub fn ScratchFile.keep(take on_disk: io.File, size: Size) -> ScratchFile {
  claim result.is_kept and result.contents.size == size

  ScratchFile { on_disk, is_kept: true, contents: proof_only(range_list(0, size).map(_ => u8(0))) }
}

pub fn ScratchFile.read(self, at: Int, count: Int) -> List<u8> {
  proved require 0 <= at <= at + count <= @contents.size
  claim if succeeds { result.size == count }
  claim if succeeds {
    last io.File.read_exact returned some(bytes) and result == bytes
  }

  claim before io.File.read_exact(file, offset, size) {
    identical(file, @on_disk) and offset == at and size == count
  }

  claim never uses files except [io.File.read_exact]

  @on_disk.read_exact(at, count) else fail @on_disk.error(:changed)
}

// The caller knows where the end is, which saves asking the system.
pub fn ScratchFile.append(edit self, end: Size, bytes: [u8]) {
  proved require end == @contents.size
  claim @contents == if succeeds { old @contents + bytes } else { old @contents }
  claim if succeeds { io.File.write_at returned _ } else { io.File.write_at failed _ }
  claim before io.File.write_at(file, at, data) {
    identical(file, old @on_disk) and at == end and data == bytes
  }

  // Others can cut a kept file at any moment. A write at an offset would then fill the gap with
  // zeros, and give the file the right size again.
  claim if @is_kept { io.File.write_at never called }
  claim never uses files except [io.File.write_at]

  @on_disk.write_at(end, bytes)
  @contents = proof_only(@contents + bytes)
}

// Gives the file's space back. At worst, that happens at exit.
pub fn ScratchFile.clear(edit self) {
  proved require not @is_kept
  claim @contents.is_empty()

  @on_disk.resize(0) catch _ {}
  @contents = proof_only([])
}
