// A stream's bytes so far, kept in a file so that the next attempt can go through them again.
import io
import tasks
import ./budget { Budget }
import ./idle
import ./log
import ./scratch { ScratchFile }

// `size` counts the stream's bytes, and `position` is how far the current attempt has got in them.
// `stream` is those bytes, for proofs, and `is_whole` says that the file has all of them.
pub type Spool {
  pub readonly file: ScratchFile,
  pub readonly size: Size = 0,
  pub readonly position: Size = 0,
  pub readonly is_whole: Bool = true,
  pub readonly stream: ProofOnly<List<u8>> = proof_only([]),
}
  claim @position <= @size and @size == @stream.size
  claim @is_whole or @position == @size
  claim if @is_whole { @file.contents == @stream }
  claim @stream.starts_with(@file.contents)
  claim every method {
    if old @file.is_kept {
      @file.is_kept and @file.contents.starts_with(old @file.contents)
    }
  }

pub fn Spool.create(folder: Path) -> Spool {
  claim if succeeds { result.size == 0 and result.is_whole }

  Spool { file: ScratchFile.create(folder) }
}

// A spool in a kept file, which is `name` in `folder` and has the stream's first `size` bytes.
pub fn Spool.keep(folder: io.Folder, name: Str, take on_disk: io.File, size: Size = 0) -> Spool {
  file = ScratchFile.keep(folder, name, on_disk, size)
  Spool { stream: proof_only(file.contents), file, size }
}

// Whether the file is out of others' reach, or has been found to be as long as the stream.
pub spec fn Spool.is_measured(self) -> Bool {
  not @file.is_kept
    or any io.File.size(file) returned found { identical(file, @file.on_disk) and found == @size }
}

type Cause =
  | spooling_ended  // The limit or the disk has refused a byte, of this spool or the other.
  | size_in_doubt   // Someone else may have changed the kept file.
  | write_failed    // It isn't known how much of the last piece went out.

// The only way in which a spool stops being whole, and the only place where its file is emptied.
// That's done when spooling has ended, to leave the room to a held line. A kept file is never
// emptied, and after a failed write the run is ending anyway.
fn Spool.give_up(edit self, cause: Cause) {
  @skip_backlog()
  @is_whole = false
  if cause is :spooling_ended and not @file.is_kept { @file.clear() }
}

// Stops trusting a kept file that someone else has cut short or added to, and adds no more to it.
pub fn Spool.check_size(edit self) {
  claim @stream == old @stream
  claim if @is_whole {
    old @is_whole and @position == old @position and @is_measured()
  }

  claim if old @is_whole and not @is_whole { has_doubted_a_size(@size) }

  if not @is_whole or not @file.is_kept { return }

  problem = {
    found = @file.on_disk.size()
    if found == @size { return }
    "has changed from {@size} to {found} bytes"
  } catch e {
    "can't be read ({e.reason})"
  }

  log.say("the size of {@file.on_disk.name} {problem}: it can't be replayed")
  @give_up(:size_in_doubt)
}

spec fn has_doubted_a_size(expected: Int) -> Bool {
  io.File.size failed _ or any io.File.size(_) returned found { found != expected }
}

// How many bytes the current attempt has yet to go through again.
pub fn Spool.backlog(self) -> Int { @size - @position }

// Goes back to the first byte, for a new attempt.
pub fn Spool.rewind(edit self) {
  proved require @is_whole
  claim @position == 0 and @stream == old @stream

  @position = 0
}

// Passes over the backlog, when no attempt needs it.
pub fn Spool.skip_backlog(edit self) { @position = @size }

// Returns the next `count` bytes of the backlog.
pub fn Spool.replay(edit self, count: Int) -> List<u8> {
  proved require 0 < count <= @backlog()
  claim @stream == old @stream
  claim @position == old @position + if succeeds { count } else { 0 }
  claim if succeeds { result.size == count }
  claim if succeeds and scratch.reads_back() { result == @stream[old @position..@position] }

  bytes = @file.read(@position, count)
  @position += count
  bytes
}

// Adds bytes that no attempt has seen before. If they can't be kept, the stream goes on, and the
// spool is never whole again.
pub fn Spool.extend(edit self, bytes: [u8]) {
  proved require @backlog() == 0
  claim succeeds and @stream == old @stream + bytes and @backlog() == 0
  claim @is_whole == (old @is_whole and ScratchFile.append returned _)
  claim before ScratchFile.append(_, at, data) {
    at == old @size and data == bytes and Budget.is_spooling returned true
  }

  // It only gives up if the budget or the disk refuses, or the file has changed, and it charges for
  // the bytes just once.
  claim if old @is_whole and not @is_whole {
    Budget.is_spooling returned false
      or ScratchFile.append failed _
      or has_doubted_a_size(old @size)
  }

  claim ScratchFile.append.calls.size <= 1
  claim before Budget.end_spooling(_) { ScratchFile.append failed _ }
  claim after ScratchFile.append(_, _, _) failed _ { Budget.end_spooling called }

  @check_size()
  if @is_whole and not save(edit @file, @size, bytes) { @give_up(:spooling_ended) }

  @size += bytes.size
  @position = @size
  @stream = proof_only(@stream + bytes)
}

// Counts bytes whose write has failed. They mustn't be saved, so the spool is never whole again.
pub fn Spool.extend_unsaved(edit self, bytes: [u8]) {
  proved require @backlog() == 0
  claim @stream == old @stream + bytes and not @is_whole

  @give_up(:write_failed)
  @extend(bytes)
}

// Once spooling has ended there's no retry, so an unnamed file isn't needed after this attempt has
// replayed it. `extend` finds that out too, but no more bytes may come.
pub fn Spool.empty_if_unneeded(edit self) {
  claim @stream == old @stream and @position == old @position
  claim @is_whole == old @is_whole or old @is_whole and Budget.is_spooling returned false

  if @is_whole and not @file.is_kept and @backlog() == 0 and not Budget.is_spooling() {
    @give_up(:spooling_ended)
  }
}

// Runs a wait that may be long, and calls `empty_if_unneeded` if spooling ends meanwhile. That
// takes a task, so it's only done if a line could use the room.
pub fn Spool.empty_if_unneeded_during<R: Owned>(edit self, wait: fn() -> R) -> R {
  claim @stream == old @stream and @position == old @position

  if not Budget.may_hold_lines() or @file.is_kept or not @is_whole { return wait() }
  tasks.cancel_when_with(edit self, wait, (edit spool) => {
    budget.wait_until_spooling_ends()
    spool.empty_if_unneeded()
    idle.until_canceled()
  })
}

fn save(edit file: ScratchFile, end: Size, bytes: [u8]) -> Bool {
  proved require end == file.contents.size

  // After one refusal nothing more is spooled, since a spool with a gap is no use.
  if not Budget.is_spooling() { return false }
  file.append(end, bytes) catch e {
    Budget.end_spooling(match e {
      :over_limit => "the spool limit of {Budget.limit()} bytes was passed"
      :failed(error) => "can't write the spool ({error.reason})"
    })

    return false
  }

  true
}
