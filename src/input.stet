// Standard input, which each attempt reads from its first byte: out of the spool at first, and then
// as it arrives.
import io
import system
import tasks
import ./budget { Budget }
import ./log
import ./scratch
import ./sizes { max_piece_bytes }
import ./spool { Spool }

// The end is remembered, because a terminal or a growing file may have more to read after it. So
// is a failure, because a socket that was reset looks next time as if it ended.
pub type Input {
  pub readonly spool: Spool,
  pub readonly has_ended: Bool = false,
  has_failed: Bool = false,
}

pub type InputError = unreadable_spool(io.Error) | unreadable(system.FsError) | canceled

pub fn Input.create(spool_folder: Path) -> Input { Input { spool: Spool.create(spool_folder) } }

pub fn Input.of(take spool: Spool, has_ended: Bool) -> Input { Input { spool, has_ended } }

pub fn Input.rewind(edit self) {
  proved require @spool.is_whole
  claim @spool.position == 0 and @spool.stream == old @spool.stream
  claim @has_ended == old @has_ended

  @spool.rewind()
}

pub fn Input.check_size(edit self) { @spool.check_size() }

pub fn Input.empty_spool_if_unneeded_during<R: Owned>(edit self, wait: fn() -> R) -> R {
  @spool.empty_if_unneeded_during(wait)
}

// All the input that has been handed out so far.
pub spec fn given_so_far() -> [u8] {
  Input.next.calls.flat_map(call => if call.result is some(some(piece)) { piece } else { [] })
}

// Returns the current attempt's next bytes, or none at the end of the input. A cancel loses
// nothing.
pub fn Input.next(edit self) -> List<u8>? {
  spec start = old @spool.position
  spec earlier = old @spool.stream

  // An attempt gets the stream's bytes in order, with no gap.
  claim if succeeds and result is some(piece) and scratch.reads_back() {
    piece == @spool.stream[start..@spool.position]
  }

  // The stream only grows, by exactly what was read, and not after its end.
  claim Stdin.read.calls.size <= if old @has_ended { 0 } else { 1 }
  claim if succeeds and last Stdin.read returned :ok(piece) { @spool.stream == earlier + piece }
  claim if not Stdin.read returned :ok(_) { @spool.stream == earlier }

  // An attempt is only told of the end once it has had every byte of an input that really ended.
  claim if succeeds and result is none { @has_ended and start == @spool.stream.size }
  claim @has_ended == (old @has_ended or Stdin.read returned :closed)
  claim @has_failed == (old @has_failed or Stdin.read returned :failed(_) | :malformed)

  // Passing the spool limit is no reason to fail.
  claim if fails {
    Spool.replay failed _ or Stdin.read returned :failed(_) | :malformed | :timed_out | :canceled
  }

  if @spool.backlog() > 0 {
    count = min(@spool.backlog(), max_piece_bytes)
    return @spool.replay(count) catch e { fail InputError.unreadable_spool(e) }
  }

  if @has_ended { return none }
  match @spool.empty_if_unneeded_during(() => Stdin.read(max_piece_bytes)) {
    :ok(piece) => {
      @spool.extend(piece)
      piece
    }
    :closed => {
      @has_ended = true
      none
    }
    :failed(reason) => {
      @has_failed = true
      fail InputError.unreadable(reason)
    }
    :malformed => {
      @has_failed = true
      fail InputError.unreadable(:other)
    }
    :timed_out | :canceled => fail InputError.canceled
  }
}

// Reads on after the last attempt, for as long as what arrives can be saved.
pub fn Input.save_rest(edit self) {
  // Reading on after a failure could find an end that isn't the stream's.
  claim if old @has_failed { Stdin.read never called }
  claim before Input.next(input) { not input.has_failed }

  can_save = @spool.is_whole and Budget.is_spooling()
  if @has_ended or @has_failed or not can_save or tasks.is_canceled() { return }

  log.say("saving the rest of the input")
  Budget.end_streaming()
  @spool.skip_backlog()
  {
    while @spool.is_whole and @next() is not none {}
  } catch e {
    if e is :unreadable(reason) { log.say("can't read standard input: {reason}") }
  }
}
